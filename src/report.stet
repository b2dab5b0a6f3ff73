// Lays out the answers for people to read.
import unicode
import ./mill { Holding, LossKind, Mill, Trace }

// Where the delivered mass is now.
pub fn balance(books: Mill) -> Text {
  var rows: List<List<Text>> = [
    ["delivered", "{books.delivered} kg"],
    ["in vessels", "{books.held()} kg"],
    ["bottled", "{books.bottled()} kg"],
  ]
  for kind in LossKind.all { rows.push([kind.name, "{books.lost(kind)} kg"]) }
  unicode.format_table(rows, [:left, :right])
}

pub fn trace(found: Trace) -> Text {
  holdings("lot", found.lots) + holdings("vessel", found.vessels)
}

fn holdings(kind: Str, held: [Holding]) -> Text {
  if held.is_empty() { return "no {kind} has any of it\n" }
  rows: List<List<Text>> = held.map(holding => ["{kind} {holding.name}", "{holding.weight} kg"])
  unicode.format_table(rows, [:left, :right])
}
