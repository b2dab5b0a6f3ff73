import shlex

test "an ordinary name is shown as it is" {
  name = each("Ana Ruiz", "O'Brien", "'t Hooft", "Nicolo'", "Inés", "Ελένη", "زيتون", "2027\\01")
  expect show_name(name) == name
}

test "a name that could pass for another is quoted" {
  expect show_name("") == "''"
  expect show_name(" T1") == "' T1'"
  expect show_name("'T1'") == `$'\'T1\''`
  expect show_name("Ine\u{301}s") == `$'Ine\u0301s'`
  expect show_name("Inés\u{a0}Ruiz\u{e0001}") == `$'Inés\u00a0Ruiz\U000e0001'`
}

// A shell's word can't hold a NUL, though it's shown like any other hidden character.
test "a quoted name reads back as the name" (name: Text) {
  shown = show_name(name)
  if shown != name and not name.has('\0') { expect shlex.split(shown) == [name] }
}
