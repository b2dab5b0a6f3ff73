// Reads an event file, which has one delivery or step on each line. README.md describes it.
import shlex
import ./mill { Delivery, Mill, Operation, Refusal, Step }
import ./names { show_name }
import ./weight { Kg, PositiveWeight, Weight }

type Event = delivery(Delivery) | step(Step)

pub type Mistake =
  | not_utf8
  | stray_line_break(Char)
  | open_quote
  | blank_word
  | unknown_event(word: Text)
  | malformed(usage: Text)
  | not_a_weight(word: Text)
  | zero_weight
  | drawn_twice(vessel: Text)
  | refused(Refusal)

pub Mistake is Shown {
  fn text(self) -> Text {
    match self {
      :not_utf8 => "the line isn't UTF-8"
      :stray_line_break(c) =>
        "the line has U+{Int(c).hex(4).upper_ascii()} in it (end each line with LF or CR LF)"
      :open_quote => "a quote isn't closed (write a name such as O'Brien in double quotes)"
      :blank_word => "a name is blank"
      :unknown_event(word) => "{show_name(word)} isn't deliver, press, blend, rack or bottle"
      :malformed(usage) => "expected: {usage}"
      :not_a_weight(word) => "{show_name(word)} isn't a weight in kg, such as 12 or 12.345"
      :zero_weight => "what's delivered or drawn has to be more than 0 kg"
      :drawn_twice(vessel) => "the step draws from {show_name(vessel)} twice"
      :refused(refusal) => refusal.text()
    }
  }
}

pub data BadLine { number: Int, mistake: Mistake }

// Returns the books after all of the file's events. It stops at the first bad line, since books
// that skipped an event would give wrong shares and miss lots.
pub fn replay(file: [u8]) -> Mill fails BadLine {
  // Every line is replayed once, in order, and none is passed over if it's bad.
  spec lines = (file.strip_prefix("\u{feff}") else file).parts('\n')
  claim before replay_line(_, line) {
    lines.get(replay_line.calls.size) is some(next) and line == next.trim()
  }

  claim if succeeds {
    replay_line.calls.size == lines.size and replay_line never failed
  }

  // The books start empty, and nothing but those lines changes them.
  claim before replay_line(given, _) { are_as_last_left(given) }
  claim if succeeds { are_as_last_left(result) }

  claim if fails bad { bad.number == replay_line.calls.size }

  var books = Mill.new(), number = 0
  for line in (file.strip_prefix("\u{feff}") else file).split('\n') {
    invariant number <= lines.size, _rest.remaining() == lines[number..]

    number += 1
    replay_line(edit books, line.trim()) catch mistake { fail BadLine { number, mistake } }
  }

  books
}

spec fn are_as_last_left(books: Mill) -> Bool {
  (replay_line never called and identical(books, Mill.new()))
    or (last replay_line(left, _) returned _ and identical(books, left))
}

fn replay_line(edit books: Mill, line: [u8]) fails Mistake {
  // The line's event is recorded just as it was read, and nothing else is.
  claim Mill.deliver.calls.size + Mill.apply.calls.size <= 1
  claim before Mill.deliver(given, _) { identical(given, old books) }
  claim before Mill.apply(given, _) { identical(given, old books) }
  claim if succeeds {
    any parse(given) returned event {
      given == line and match event {
        some(:delivery(delivery)) => any Mill.deliver(left, delivered) returned _ {
          delivered == delivery and identical(books, left)
        }
        some(:step(step)) => any Mill.apply(left, applied) returned _ {
          identical(applied, step) and identical(books, left)
        }
        none => identical(books, old books)
      }
    }
  }

  event = parse(line) else return
  match event {
    :delivery(delivery) => books.deliver(delivery)
    :step(step) => books.apply(step)
  } catch refusal {
    fail :refused(refusal)
  }
}

// Returns none for a line that's blank or only a comment.
fn parse(line: [u8]) -> Event? fails Mistake {
  claim if succeeds {
    any shlex.split(text, _) returned some(words) {
      text.bytes == line and match result {
        some(:delivery(delivery)) =>
          words.first() == "deliver" and spells_delivery(words[1..], delivery)
        some(:step(step)) => words.first() == step.operation.name and spells_step(words[1..], step)
        none => words.is_empty()
      }
    }
  }

  text = line.utf8() else fail :not_utf8

  // A comment runs to the next LF, so it would hide the events after any other line break.
  for c in text.chars {
    if breaks_line(c) { fail :stray_line_break(c) }
  }

  words = shlex.split(text, skip_comments: true) else fail :open_quote
  if words.any(word => word.is_blank()) { fail :blank_word }

  verb = try words.first()
  if verb == "deliver" { return :delivery(parse_delivery(words[1..])) }
  operation = Operation.from_name(verb) else fail :unknown_event(verb)
  :step(parse_step(operation, words[1..]))
}

fn breaks_line(c: Char) -> Bool { c is '\n'..='\r' | '\u{85}' | '\u{2028}' | '\u{2029}' }

// Whether the words give just these names, exactly as they're written, and just this weight.
spec fn spells_delivery(words: [Text], delivery: Delivery) -> Bool {
  words.size == 7
    and Kg.read(words[0]) == delivery.weight
    and words[2] == delivery.grower
    and words[4] == delivery.into
    and words[6] == delivery.ticket
}

// The same for a step, which has four words for each draw.
spec fn spells_step(words: [Text], step: Step) -> Bool {
  end = 4 * step.draws.size
  (words.size == end + 3 or words.size == end + 5)
    and spells_draws(words, step.draws)
    and words[end] == step.into
    and Kg.read(words[end + 2]) == step.oil
    and if words.size == end + 3 { step.loss == 0 } else { Kg.read(words[end + 4]) == step.loss }
}

spec fn spells_draws(words: [Text], draws: Map<Text, PositiveWeight>) -> Bool {
  4 * draws.size <= words.size and every at, draw in draws.entry_list() {
    Kg.read(words[4 * at]) == draw.value and words[4 * at + 2] == draw.key
  }
}

fn parse_delivery(words: [Text]) -> Delivery fails Mistake {
  [weight, "from", grower, "into", into, "ticket", ticket] =
    words else fail :malformed("deliver KG from GROWER into VESSEL ticket TICKET")
  Delivery { ticket, grower, weight: parse_positive_weight(weight), into }
}

fn parse_step(operation: Operation, words: [Text]) -> Step fails Mistake {
  claim if succeeds { result.operation == operation and spells_step(words, result) }

  var draws = Map<Text, PositiveWeight>(), rest = words
  loop {
    invariant spells_draws(words, draws), rest == words[4 * draws.size..]

    [weight, "from", vessel, next, ..] = rest else fail malformed_step(operation)
    if draws.has(vessel) { fail :drawn_twice(vessel) }
    draws[vessel] = parse_positive_weight(weight)
    rest = rest[4..]
    if next == "into" { break }
    if next != "and" { fail malformed_step(operation) }
  }

  match rest {
    [into, "oil", oil] => Step { operation, draws, into, oil: parse_weight(oil) }
    [into, "oil", oil, kind, loss] if kind == operation.loss.name => Step {
      operation,
      draws,
      into,
      oil: parse_weight(oil),
      loss: parse_weight(loss),
    }
    else => fail malformed_step(operation)
  }
}

fn malformed_step(operation: Operation) -> Mistake {
  into = if operation is :bottle { "LOT" } else { "VESSEL" }
  draws = "KG from VESSEL [and KG from VESSEL]..."
  :malformed("{operation.name} {draws} into {into} oil KG [{operation.loss.name} KG]")
}

fn parse_weight(word: Str) -> Weight fails Mistake {
  weight = Kg.read(word) else fail :not_a_weight(word)
  Weight.of(weight) else fail :not_a_weight(word)
}

fn parse_positive_weight(word: Str) -> PositiveWeight fails Mistake {
  PositiveWeight.of(parse_weight(word)) else fail :zero_weight
}
