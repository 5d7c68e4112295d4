// Draws each gathering as it looks from above, with the spine on the left and a row for each leaf.
import unicode
import ./book { Book, Page, Side }
import ./gathering { Gathering, Leaf }
import ./page_status
import ./scans { Scans }

// If there are scans, each surviving leaf is shown with those of its front and its back.
pub fn draw(volume: Book, scanned: Scans?) -> Text {
  volume.gatherings
    .map((signature, bundle) => draw_gathering(signature, bundle, scanned))
    .join("\n")
}

fn draw_gathering(signature: Str, bundle: Gathering, scanned: Scans?) -> Text {
  leaves = bundle.in_order()
  var rows = List<List<Text>>()
  for at, stroke in strokes(bundle, leaves) {
    leaf = leaves[at]
    var row: List<Text> = ["{stroke} {leaf.name(signature)}", remark(signature, bundle, leaf)]
    if scanned is some(known) and not bundle.lost.has(leaf) {
      for side in Side.all {
        row.push("{side.name}: {page_status.describe(Page { signature, leaf, side }, known)}")
      }
    }

    rows.push(row)
  }

  "Gathering {signature}\n{unicode.format_table(rows, [])}"
}

// A line of one width for each leaf. Those of partners are joined by a fold.
fn strokes(bundle: Gathering, leaves: [Leaf]) -> List<Text> {
  var starts = List<(Int, Str)>(), open_folds = 0, deepest = 0
  for leaf in leaves {
    match bundle.partners.get(leaf) {
      none => starts.push((open_folds, " "))
      some(partner) if leaf < partner => {
        starts.push((open_folds, "┌"))
        open_folds += 1
      }
      some(_) => {
        open_folds -= 1
        starts.push((open_folds, "└"))
      }
    }

    deepest = max(deepest, open_folds)
  }

  List.filled_by(leaves.size, at => {
    (depth, corner) = starts[at]
    paper = if bundle.lost.has(leaves[at]) { "·" } else { "─" }
    "{"│ ".repeat(depth)}{corner}{paper.repeat(2 * (deepest - depth) + 3)}"
  })
}

fn remark(signature: Str, bundle: Gathering, leaf: Leaf) -> Text {
  sheet = match bundle.partners.get(leaf) {
    none => "single"
    some(partner) if bundle.lost.has(partner) => "with lost {partner.name(signature)}"
    some(partner) => "with {partner.name(signature)}"
  }

  if bundle.lost.has(leaf) { "lost, was {sheet}" } else { sheet }
}
