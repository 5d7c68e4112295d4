// The table of leaf counts.
import unicode
import ./book { LeafCount }

pub fn report(counts: [LeafCount]) -> Text {
  total = LeafCount {
    signature: "all",
    original: counts.sum(count => count.original),
    inserted: counts.sum(count => count.inserted),
    lost: counts.sum(count => count.lost),
    surviving: counts.sum(count => count.surviving),
  }

  var rows: List<List<Text>> = [["gathering", "original", "inserted", "lost", "surviving"]]
  for count in counts { rows.push(row(count)) }
  rows.push(row(total))
  unicode.format_table(rows, [:left, :right, :right, :right, :right])
}

fn row(count: LeafCount) -> List<Text> {
  [count.signature, "{count.original}", "{count.inserted}", "{count.lost}", "{count.surviving}"]
}
