// Lays out the answers for people to read.
import unicode
import ./mill { Holding, LossKind, Mill, Trace }
import ./shares { Shares }
import ./weight { Kg }

// Where the delivered mass is now.
pub fn balance(books: Mill) -> Text {
  var rows: List<List<Text>> = [
    ["delivered", "{books.delivered} kg"],
    ["in vessels", "{books.held()} kg"],
    ["bottled", "{books.bottled()} kg"],
  ]
  for kind in LossKind.all { rows.push([kind.name, "{books.lost(kind)} kg"]) }
  unicode.format_table(rows, [:left, :right])
}

pub fn trace(found: Trace) -> Text {
  holdings("lot", found.lots) + holdings("vessel", found.vessels)
}

fn holdings(kind: Str, held: [Holding]) -> Text {
  if held.is_empty() { return "no {kind} has any of it\n" }
  rows: List<List<Text>> = held.map(holding => ["{kind} {holding.name}", "{holding.weight} kg"])
  unicode.format_table(rows, [:left, :right])
}

// Each grower's share of a lot, rounded. A trace of oil is never shown as none.
pub fn rounded_shares(lot: Shares) -> Text {
  weights = lot.rounded_weights()
  percents = lot.rounded_percents()
  var rows = List<List<Text>>()
  for grower in lot.growers() {
    percent: Text = if percents[grower] == 0 { "<0.01%" } else { "{percents[grower]}%" }
    rows.push([grower, "{grower_weight(weights, grower)} kg", percent])
  }

  rows.push(["total", "{lot.weight} kg", "100.00%"])
  unicode.format_table(rows, [:left, :right, :right])
}

pub fn exact_shares(lot: Shares) -> Text {
  rows: List<List<Text>> = lot.growers().map(grower => [grower, "{lot.fraction(grower)}"])
  unicode.format_table(rows, [])
}

// A grower who's listed has a share, even if it was rounded to nothing.
fn grower_weight(rounded: Map<Text, Kg>, grower: Str) -> Text {
  weight = rounded.get(grower) else return "0.000"
  if weight == 0 { "<0.001" } else { "{weight}" }
}

// Where each grower's fruit is now. Each column is rounded so that it adds up to its total.
pub fn accounts(books: Mill) -> Text {
  delivered = books.shares_delivered()
  var headings: List<Text> = ["kg", "delivered", "in vessels", "bottled"]
  var columns: List<Shares> = [delivered, books.shares_held(), books.shares_bottled()]
  for kind in LossKind.all {
    headings.push(kind.name)
    columns.push(books.shares_lost(kind))
  }

  rounded = columns.map(column => column.rounded_weights())
  var rows: List<List<Text>> = [headings]
  for grower in delivered.growers() {
    rows.push([grower] + rounded.map(weights => grower_weight(weights, grower)))
  }

  rows.push([Text("total")] + columns.map(column => "{column.weight}"))
  unicode.format_table(rows, [unicode.Align.left] + List.filled(columns.size, unicode.Align.right))
}
