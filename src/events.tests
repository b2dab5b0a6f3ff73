import unicode

const pressed = """
  deliver 600 from "Ana Ruiz" into hopper ticket D1
  press 500 from hopper into T1 oil 100 pulp 400
  """

// Returns what's wrong with a line that follows `pressed`.
fn complaint(line: Str) -> Text {
  _ = replay("{pressed}\n{line}") catch bad { return "{bad.number}: {bad.mistake.text()}" }
  "accepted"
}

test "each kind of event is read" {
  books = replay("""
    {pressed}
    rack 60 from T1 into T2 oil 57.5 sediment 2.5
    blend 10 from T1 and 57.5 from T2 into T3 oil 67.5
    bottle 50 from T3 into 2027-01 oil 49.999 spillage 0.001
    """)
  expect ["hopper", "T1", "T2", "T3"].map(vessel => books.held_in(vessel)) == [100, 30, 0, 17.5]
  expect books.bottled() == 49.999 and books.lost(:sediment) == 2.5
}

test "comments, blank lines, CR LF and a byte-order mark are skipped" {
  file =
    "\u{feff}# Monday's fruit\r\n\r\n\tdeliver 5 from \"O'Brien\" into bin#1 ticket D1 # wet\r\n"
  expect replay(file).held_in("bin#1") == 5
  expect replay("").delivered == 0
}

test "apostrophes and backslashes are part of a name only if it's quoted" {
  books = replay(`deliver 1 from Ca'D'Oro into bin\1 ticket D1`)
  expect books.shares_of_vessel("bin1")?.growers() == ["CaDOro"]

  quoted = replay(`deliver 1 from "Ca'D'Oro" into "bin\1" ticket D1`)
  expect quoted.shares_of_vessel(`bin\1`)?.growers() == ["Ca'D'Oro"]
}

test "a comment can't hide the events after a lone carriage return" {
  before = each("# Tuesday", "rack 1 from T1 into T2 oil 1 # cloudy")
  expect complaint("{before}\rbottle 1 from T1 into L1 oil 1\r")
    == "3: the line has U+000D in it (end each line with LF or CR LF)"
}

test "a comment can't hide the bottling after a line separator" {
  expect complaint("# Tuesday\u{2028}bottle 1 from T1 into L1 oil 1")
    == "3: the line has U+2028 in it (end each line with LF or CR LF)"
}

// All of Unicode's white space that isn't a gap between words.
fn line_endings() -> List<Char> {
  List
    .filled_by(0x11_0000, code => Char.of(u32(code)))
    .filter_map(c => c)
    .filter(c => c.is_space() and c != '\t' and unicode.category(c) != :space_separator)
}

test "however its lines end, a file is replayed in full or refused" {
  comment = each("", " # wet", "\n# wet")
  lines = "{pressed}\nbottle 1 from T1 into L1 oil 1".lines().map(line => "{line}{comment}")
  for ending in line_endings() {
    books = replay(lines.join("{ending}")) catch _ { continue }
    expect books == replay(lines.join("\n"))
  }
}

test "a weight is never rounded or guessed" {
  word = each("1.0005", "-1", "1,5", "1,000", "5kg", "NaN", "99999999999999999999")
  expect complaint("deliver {word} from Ana into hopper ticket D2")
    == "3: {word} isn't a weight in kg, such as 12 or 12.345"
}

test "a mistake is reported with its line" {
  expect complaint("pour 1") == "3: pour isn't deliver, press, blend, rack or bottle"
  expect complaint("deliver 1 from Ana")
    == "3: expected: deliver KG from GROWER into VESSEL ticket TICKET"
  expect complaint("deliver 1 from '' into hopper ticket D2") == "3: a name is blank"
  expect complaint("deliver 1 from O'Brien into hopper ticket D2")
    .starts_with("3: a quote isn't closed")
  expect complaint("rack 0 from T1 into T2 oil 0")
    == "3: what's delivered or drawn has to be more than 0 kg"
  expect complaint("blend 1 from T1 and 1 from T1 into T2 oil 2")
    == "3: the step draws from T1 twice"
  expect complaint("\nrack 101 from T1 into T2 oil 101")
    == "4: can't draw 101.000 kg from T1, which holds 100.000 kg"
  expect complaint("rack 2 from T1 into T2 oil 1")
    == "3: 2.000 kg was drawn, which isn't 1.000 kg of oil plus 0.000 kg lost"
  expect replay([0xff]) fails BadLine { number: 1, mistake: :not_utf8 }
}

test "each refusal is put in words" {
  bottling = "bottle 1 from T1 into L1 oil 1"
  expect complaint("deliver 1 from Ben into bin ticket D1")
    == "3: there's already a delivery with ticket D1"
  expect complaint("{bottling}\n{bottling}") == "4: lot L1 is already bottled"
  expect complaint("bottle 1 from T1 into L1 oil 0 spillage 1")
    == "3: lot L1 would have no oil in it"
  expect complaint("press 1 from T1 into T2 oil 1") == "3: T1 holds oil, not fruit"
  expect complaint("blend 1 from hopper into T2 oil 1") == "3: hopper holds fruit, not oil"
  expect complaint("rack 1 from hopper into T2 oil 1") == "3: hopper holds fruit, not oil"
  expect complaint("deliver 9223372036854775.807 from Ben into bin ticket D2")
    == "3: the deliveries would add up to more than the books can count"
}

test "a message shows what's odd about a name" {
  expect complaint("rack 1 from 'T1 ' into T2 oil 1")
    == "3: can't draw 1.000 kg from 'T1 ', which holds 0.000 kg"
  expect complaint("\u{feff}rack 1 from T1 into T2 oil 1")
    == `3: $'\ufeffrack' isn't deliver, press, blend, rack or bottle`
}

test "a step has to have its operation's form" {
  line = each(
    "rack",
    "rack 2 from T1 and into T2 oil 2",
    "rack 2 from T1 to T2 oil 2",
    "rack 2 from T1 into T2 oil 1 pulp 1",
    "rack 2 from T1 into T2 oil 2 more",
  )
  expect complaint(line)
    == "3: expected: rack KG from VESSEL [and KG from VESSEL]... into VESSEL oil KG [sediment KG]"
}

test "a damaged file is read or refused, without a panic" (position: u16, new_byte: u8?) {
  var file = copy "{pressed}\nblend 1.5 from T1 and 2 from T2 into T3 oil 3 spillage 0.5".bytes
  index = Int(position) % file.size
  if new_byte is some(byte) { file[index] = byte } else { file.truncate(index) }
  _ = replay(file) catch bad { expect 1 <= bad.number <= 4 }
}
