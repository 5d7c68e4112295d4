import ./helpers { Plan }

// Reads the folds off the drawing as if they were brackets, and returns each leaf's partner by
// name.
fn drawn_partners(rows: [Str]) -> Map<Text, Text> {
  var open = List<Text>(), partners = Map<Text, Text>()
  for row in rows {
    name = name_in(row)
    if row.contains("└") {
      first = open.pop() else panic("a fold ends that never began")
      partners[first] = name
      partners[name] = first
    }

    expect row.count("│") == open.size
    if row.contains("┌") { open.push(name) }
  }

  expect open.is_empty()
  partners
}

fn name_in(row: Str) -> Text { "A" + (row.cut('A').1 else "").cut(' ').0 }

test "the drawing shows each leaf once, on its own sheet" (plan: Plan) {
  description = plan.description("A")
  volume = Book.of([description])
  bundle = volume.gatherings["A"]
  leaves = bundle.in_order()
  drawn = draw(volume, none)
  rows = drawn.lines()[1..]
  expect rows.map(name_in) == leaves.map(leaf => leaf.name("A"))

  partners = drawn_partners(rows)
  for at, leaf in leaves {
    partner = bundle.partners.get(leaf).map(other => other.name("A"))
    expect partners.get(leaf.name("A")) == partner
    expect rows[at].ends_with(" {partner else "single"}")
    expect rows[at].contains("·") == description.lost.has(leaf)
    expect rows[at].contains("lost, was") == description.lost.has(leaf)
  }
}
