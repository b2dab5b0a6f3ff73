import oil { Delivery, Operation, PositiveWeight, Step }

// Letters, the tables' own words, quotes, and things that are hard or impossible to see.
const pieces: List<Text> = [
  "e",
  "é",
  "\u{301}",
  "total",
  "kg",
  "'",
  "$'",
  "\\",
  "\\u0009",
  " ",
  "\u{a0}",
  "\t",
  "\u{1b}",
  "\u{fffd}",
  "\u{200b}",
  "\u{200e}",
  "\u{fe0f}",
]

// Every name of up to three pieces.
fn odd_names() -> List<Text> {
  choices = [Text("")] + pieces
  Set.of(choices.flat_map(a => choices.flat_map(b => choices.map(c => "{a}{b}{c}")))).keys()
}

// Each name is a grower, a vessel and a lot, and the tank has oil from all of the growers.
fn mill_with(names: [Text]) -> Mill {
  var books = Mill.new()
  for name in names {
    books.deliver(Delivery { ticket: name, grower: name, weight: 2, into: "hopper" })
  }

  all = books.held()
  books.apply(Step { operation: :press, draws: draw("hopper", all), into: "tank", oil: all })
  for name in names {
    for operation in [Operation.rack, Operation.bottle] {
      books.apply(Step { operation, draws: draw("tank", 1), into: name, oil: 1 })
    }
  }

  books
}

fn draw(vessel: Str, weight: PositiveWeight) -> Map<Text, PositiveWeight> {
  Map.of_pairs([(Text(vessel), weight)])
}

// What a reader sees of a row, to the left of its last few words.
fn seen_label(row: Str, figures: Int) -> Text {
  var label = row
  for _ in 0..figures { label = label.cut_last(' ').0.trim_end() }

  var seen = ""
  for c in label.chars {
    if not unicode.is_default_ignorable(c) {
      seen.push_char(if c.is_space() { ' ' } else { c })
    }
  }

  unicode.nfc(seen.trim())
}

fn expect_distinct_labels(table: Str, figures: Int, row_count: Int) {
  expect table.lines().size == row_count
  var labels = Set<Text>()
  for row in table.lines() { expect labels.add(seen_label(row, figures)) }
}

test "no two rows of a table look as if they had the same name" {
  names = odd_names()
  books = mill_with(names)
  lot = books.shares_of_lot("e") else panic("it was bottled")
  found = books.trace("e") else panic("it was delivered")

  expect_distinct_labels(accounts(books), 6, names.size + 2)
  expect_distinct_labels(rounded_shares(lot), 3, names.size + 1)
  expect_distinct_labels(exact_shares(lot), 1, names.size)
  expect_distinct_labels(trace(found), 2, 2 * names.size)
}
