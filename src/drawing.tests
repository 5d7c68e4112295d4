import ./gathering { Description, Insertion }
import ./helpers { add_leaves }

type Few = Int where 0 <= it <= 3
type Additions = List<(Few, Few)> where it.size <= 82  // More could pass 500 leaves.

// Reads the folds off the drawing as if they were brackets, and returns each leaf's partner by
// name.
fn drawn_partners(rows: [Str]) -> Map<Text, Text> {
  var open = List<Text>(), partners = Map<Text, Text>()
  for row in rows {
    name = name_in(row)
    if row.contains("└") {
      first = open.pop() else panic("a fold ends that never began")
      partners[first] = name
      partners[name] = first
    }

    expect row.count("│") == open.size
    if row.contains("┌") { open.push(name) }
  }

  expect open.is_empty()
  partners
}

fn name_in(row: Str) -> Text { "A" + (row.cut('A').1 else "").cut(' ').0 }

test "the drawing shows each leaf once, on its own sheet" (
  sheets: Few,
  additions: Additions,
  losses: List<Bool>,
) {
  size = max(2 * sheets, 1)
  var description = Description { signature: "A", size }
  for (place, folds) in additions {
    add_leaves(edit description.insertions, Insertion {
      after: 2 * place % (size + 1),
      leaves: max(2 * folds, 1),
      is_folded: folds > 0,
    })
  }

  leaves = Gathering.of(description).in_order()
  for at, leaf in leaves {
    if losses.get(at) == true { description.lost.push(leaf) }
  }

  volume = Book.of([description])
  bundle = volume.gatherings["A"]
  drawn = draw(volume, none)
  rows = drawn.lines()[1..]
  expect rows.map(name_in) == leaves.map(leaf => leaf.name("A"))

  partners = drawn_partners(rows)
  for at, leaf in leaves {
    partner = bundle.partners.get(leaf).map(other => other.name("A"))
    expect partners.get(leaf.name("A")) == partner
    expect rows[at].ends_with(" {partner else "single"}")
    expect rows[at].contains("·") == description.lost.has(leaf)
    expect rows[at].contains("lost, was") == description.lost.has(leaf)
  }
}
