import server/scenarios { CommandResult, run_command }
import ./helpers { Plan }
import ./main { with_book }

// Reads the folds off the drawing as if they were brackets, and returns each leaf's partner by
// name.
fn drawn_partners(rows: [Str]) -> Map<Text, Text> {
  var open = List<Text>(), partners = Map<Text, Text>()
  for row in rows {
    name = name_in(row)
    if row.contains("└") {
      first = open.pop() else panic("a fold ends that never began")
      partners[first] = name
      partners[name] = first
    }

    expect row.count("│") == open.size
    if row.contains("┌") { open.push(name) }
  }

  expect open.is_empty()
  partners
}

fn name_in(row: Str) -> Text { "A" + (row.cut('A').1 else "").cut(' ').0 }

test "the drawing shows each leaf once, on its own sheet" (plan: Plan) {
  description = plan.description("A")
  volume = Book.of([description])
  bundle = volume.gatherings["A"]
  leaves = bundle.in_order()
  drawn = draw(volume, none)
  rows = drawn.lines()[1..]
  expect rows.map(name_in) == leaves.map(leaf => leaf.name("A"))

  partners = drawn_partners(rows)
  for at, leaf in leaves {
    partner = bundle.partners.get(leaf).map(other => other.name("A"))
    expect partners.get(leaf.name("A")) == partner
    expect rows[at].ends_with(" {partner else "single"}")
    expect rows[at].contains("·") == description.lost.has(leaf)
    expect rows[at].contains("lost, was") == description.lost.has(leaf)
  }
}

test "draw shows folds, single leaves and losses" with scenarios {
  with_book("pi^1 A^6(-A2, A3+1, A4+^2, A0+1)", () => {
    expect run_command("draw book") == CommandResult {
      stdout: """
        Gathering pi
         ─── pi1  single

        Gathering A
         ───────── A0+1  single
        ┌───────── A1    with A6
        │ ┌······· A2    lost, was with A5
        │ │ ┌───── A3    with A4
        │ │ │  ─── A3+1  single
        │ │ └───── A4    with A3
        │ │ ┌───── A4+1  with A4+2
        │ │ └───── A4+2  with A4+1
        │ └─────── A5    with lost A2
        └───────── A6    with A1

        """,
    }
  })
}

test "draw shows a loss in nested inserted sheets" with scenarios {
  with_book("A^2(A1+^4, A1+1, -A1+1)\n", () => {
    expect run_command("draw book") == CommandResult {
      stdout: """
        Gathering A
        ┌───────── A1    with A2
        │ ┌······· A1+1  lost, was with A1+4
        │ │ ┌───── A1+2  with A1+3
        │ │ └───── A1+3  with A1+2
        │ └─────── A1+4  with lost A1+1
        │  ─────── A1+5  single
        └───────── A2    with A1

        """,
    }
  })
}

test "draw matches each surviving leaf to its scans" with scenarios {
  with_book("A^2(-A2, A1+1)", () => {
    expect run_command("draw book -", input: "A1v\nA1r\nA1+1r\nA1+1r\nA2r\n") == CommandResult {
      stdout: """
        Gathering A
        ┌───── A1    with lost A2       front: line 2                back: line 1
        │  ─── A1+1  single             front: 2 scans (lines 3, 4)  back: no scan
        └····· A2    lost, was with A1

        """,
      stderr: "gatherings: line 5: A2r is on a leaf recorded as lost\n",
    }
  })
}

test "draw warns when it can't read the scans" with scenarios {
  with_book("A^1", () => {
    expect run_command("draw book -", input: "A1r.tif\nA1v.tif\n") == CommandResult {
      stdout: "Gathering A\n ─── A1  single  front: no scan  back: no scan\n",
      stderr: """
        gatherings: line 1: A1r.tif isn't a label, such as A1r or A1+1v
        gatherings: line 2: A1v.tif isn't a label, such as A1r or A1+1v

        """,
    }
  })
}
