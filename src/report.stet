// Lays out the answers for people to read.
import unicode
import ./mill { LossKind, Mill }

// Where the delivered mass is now.
pub fn balance(books: Mill) -> Text {
  var rows: List<List<Text>> = [
    ["delivered", "{books.delivered} kg"],
    ["in vessels", "{books.held()} kg"],
    ["bottled", "{books.bottled()} kg"],
  ]
  for kind in LossKind.all { rows.push([kind.name, "{books.lost(kind)} kg"]) }
  unicode.format_table(rows, [:left, :right])
}
