// Lays out the answers for people to read. Each claim says what's in the table that's returned.
import oil { Holding, Kg, LossKind, Mill, Percent, Shares, Trace, show_name }
import unicode

// Where the delivered mass is now.
pub fn balance(books: Mill) -> Text {
  claim any unicode.format_table(rows, _) returned table {
    result == table
      and rows.size == 6
      and is_row(rows[0], "delivered", "{books.delivered} kg")
      and is_row(rows[1], "in vessels", "{books.held()} kg")
      and is_row(rows[2], "bottled", "{books.bottled()} kg")
      and every at, kind in LossKind.all {
        is_row(rows[3 + at], kind.name, "{books.lost(kind)} kg")
      }
  }

  var rows: List<List<Text>> = [
    ["delivered", "{books.delivered} kg"],
    ["in vessels", "{books.held()} kg"],
    ["bottled", "{books.bottled()} kg"],
  ]
  for kind in LossKind.all { rows.push([kind.name, "{books.lost(kind)} kg"]) }
  unicode.format_table(rows, [:left, :right])
}

spec fn is_row(row: [Text], first: [u8], second: [u8]) -> Bool {
  row.size == 2 and row[0].bytes == first and row[1].bytes == second
}

pub fn trace(found: Trace) -> Text {
  claim if found.lots.size > 0 {
    any unicode.format_table(rows, _) returned table {
      result.starts_with(table) and lists_all(rows, "lot", found.lots)
    }
  }

  claim if found.vessels.size > 0 {
    any unicode.format_table(rows, _) returned table {
      result.ends_with(table) and lists_all(rows, "vessel", found.vessels)
    }
  }

  holdings("lot", found.lots) + holdings("vessel", found.vessels)
}

fn holdings(kind: Str, held: [Holding]) -> Text {
  claim if held.size > 0 {
    any unicode.format_table(rows, _) returned table {
      result == table and lists_all(rows, kind, held)
    }
  }

  if held.is_empty() { return "no {kind} has any of it\n" }
  rows: List<List<Text>> =
    held.map(holding => ["{kind} {show_name(holding.name)}", "{holding.weight} kg"])
  unicode.format_table(rows, [:left, :right])
}

spec fn lists_all(rows: [List<Text>], kind: Str, held: [Holding]) -> Bool {
  rows.size == held.size and every at, holding in held {
    is_row(rows[at], "{kind} {show_name(holding.name)}", "{holding.weight} kg")
  }
}

// Each grower's share of a lot, rounded. A trace of oil is never shown as none.
pub fn rounded_shares(lot: Shares) -> Text {
  claim any unicode.format_table(rows, _) returned table {
    growers = lot.growers()
    result == table
      and rows.size == growers.size + 1
      and rows[growers.size] == ["total", "{lot.weight} kg", "100.00%"]
      and every at, grower in growers {
        rows[at] == [
          grower_label(grower),
          "{grower_weight(lot.rounded_weights(), grower)} kg",
          grower_percent(lot.rounded_percents(), grower),
        ]
      }
  }

  weights = lot.rounded_weights()
  percents = lot.rounded_percents()
  var rows = List<List<Text>>()
  for grower in lot.growers() {
    rows.push([
      grower_label(grower),
      "{grower_weight(weights, grower)} kg",
      grower_percent(percents, grower),
    ])
  }

  rows.push(["total", "{lot.weight} kg", "100.00%"])
  unicode.format_table(rows, [:left, :right, :right])
}

pub fn exact_shares(lot: Shares) -> Text {
  claim any unicode.format_table(rows, _) returned table {
    result == table and rows.size == lot.growers().size and every at, grower in lot.growers() {
      is_row(rows[at], grower_label(grower), "{lot.fraction(grower)}")
    }
  }

  rows: List<List<Text>> =
    lot.growers().map(grower => [grower_label(grower), "{lot.fraction(grower)}"])
  unicode.format_table(rows, [])
}

// The tables have these two words in the growers' column.
fn grower_label(grower: Str) -> Text {
  if grower == "total" or grower == "kg" { "'{grower}'" } else { show_name(grower) }
}

// A grower who's listed has a share, even if it was rounded to nothing.
fn grower_weight(rounded: Map<Text, Kg>, grower: Str) -> Text {
  claim if not rounded.has(grower) { result == "0.000" }
  claim if rounded.get(grower) == 0 { result == "<0.001" }
  claim if rounded.get(grower) is some(weight) and weight > 0 { Kg.read(result) == weight }

  weight = rounded.get(grower) else return "0.000"
  if weight == 0 { "<0.001" } else { "{weight}" }
}

fn grower_percent(rounded: Map<Text, Percent>, grower: Str) -> Text {
  claim if rounded.get(grower) == 0 { result == "<0.01%" }
  claim if rounded.get(grower) is some(percent) and percent > 0 { result == "{percent}%" }

  if rounded[grower] == 0 { "<0.01%" } else { "{rounded[grower]}%" }
}

// Where each grower's fruit is now. Each column is rounded so that it adds up to its total.
pub fn accounts(books: Mill) -> Text {
  claim any unicode.format_table(rows, _) returned table {
    growers = books.shares_delivered().growers()
    result == table
      and has_a_row_for_each(rows, growers)
      and is_column(rows, 1, "delivered", books.shares_delivered(), growers)
      and is_column(rows, 2, "in vessels", books.shares_held(), growers)
      and is_column(rows, 3, "bottled", books.shares_bottled(), growers)
      and is_column(rows, 4, "pulp", books.shares_lost(:pulp), growers)
      and is_column(rows, 5, "sediment", books.shares_lost(:sediment), growers)
      and is_column(rows, 6, "spillage", books.shares_lost(:spillage), growers)
  }

  delivered = books.shares_delivered()
  var headings: List<Text> = ["kg", "delivered", "in vessels", "bottled"]
  var columns: List<Shares> = [delivered, books.shares_held(), books.shares_bottled()]
  for kind in LossKind.all {
    headings.push(kind.name)
    columns.push(books.shares_lost(kind))
  }

  rows = account_rows(delivered.growers(), headings, columns)
  unicode.format_table(rows, [unicode.Align.left] + List.filled(columns.size, unicode.Align.right))
}

fn account_rows(growers: [Text], headings: List<Text>, columns: [Shares]) -> List<List<Text>> {
  require headings.size == columns.size + 1
  claim has_a_row_for_each(result, growers)
  claim every at, column in columns { is_column(result, at + 1, headings[at + 1], column, growers) }

  rounded = columns.map(column => column.rounded_weights())
  var rows: List<List<Text>> = [headings]
  for done, grower in growers {
    invariant every row in 0..done {
      rows[row + 1].get(0) == grower_label(growers[row]) and every at, weights in rounded {
        rows[row + 1].get(at + 1) == grower_weight(weights, growers[row])
      }
    }

    rows.push([grower_label(grower)] + rounded.map(weights => grower_weight(weights, grower)))
  }

  rows.push([Text("total")] + columns.map(column => "{column.weight}"))
  rows
}

spec fn has_a_row_for_each(rows: [List<Text>], growers: [Text]) -> Bool {
  rows.size == growers.size + 2
    and every at, grower in growers { rows[at + 1].get(0) == grower_label(grower) }
}

spec fn is_column(
  rows: [List<Text>],
  column: Int,
  heading: Str,
  shares: Shares,
  growers: [Text],
) -> Bool {
  rows.size == growers.size + 2
    and rows[0].get(column) == heading
    and rows[growers.size + 1].get(column) == "{shares.weight}"
    and every at, grower in growers {
      rows[1 + at].get(column) == grower_weight(shares.rounded_weights(), grower)
    }
}
