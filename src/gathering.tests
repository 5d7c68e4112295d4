import ./helpers { Plan, fitted }

fn described(
  size: Size,
  take insertions: List<Insertion>,
  take lost: List<Leaf> = [],
) -> Gathering {
  Gathering.of(Description { signature: "A", size, insertions, lost })
}

// Lists the leaves in order, each with its partner after a colon.
fn Gathering.sketch(self) -> Text {
  @in_order()
    .map(leaf => leaf.name("") + (@partners.get(leaf).map(other => other.name(":")) else ""))
    .join(" ")
}

expect described(1, []).sketch() == "1"
expect described(6, []).sketch() == "1:6 2:5 3:4 4:3 5:2 6:1"
expect described(2, [], [Leaf { number: 1 }]).sketch() == "1:2 2:1"

test "leaves inserted in one place are numbered in the order given" {
  insertions: List<Insertion> = [
    Insertion { after: 1, leaves: 1 },
    Insertion { after: 0, leaves: 2 },
    Insertion { after: 1, leaves: 4, is_folded: true },
  ]
  expect described(2, insertions).sketch() == "0+1 0+2 1:2 1+1 1+2:1+5 1+3:1+4 1+4:1+3 1+5:1+2 2:1"
}

test "a single leaf on either side of an inserted sheet leaves it joined" {
  single = Insertion { after: 2, leaves: 1 }
  sheet = Insertion { after: 2, leaves: 2, is_folded: true }
  expect described(4, [sheet]).sketch() == "1:4 2:3 2+1:2+2 2+2:2+1 3:2 4:1"
  expect described(4, [sheet, single]).sketch() == "1:4 2:3 2+1:2+2 2+2:2+1 2+3 3:2 4:1"
  expect described(4, [single, sheet]).sketch() == "1:4 2:3 2+1 2+2:2+3 2+3:2+2 3:2 4:1"
}

test "one more leaf in a note of single leaves keeps the sheet behind it joined" {
  sheet = Insertion { after: 1, leaves: 2, is_folded: true }
  expect described(2, [Insertion { after: 1, leaves: 2 }, sheet]).sketch()
    == "1:2 1+1 1+2 1+3:1+4 1+4:1+3 2:1"
}

test "an impossible gathering is refused" {
  expect described(each(0, 3), []) fails :unfoldable(_)
  expect described(4, [Insertion { after: 1, leaves: 3, is_folded: true }]) fails :unfoldable(3)
  expect described(4, [Insertion { after: 5, leaves: 1 }]) fails :no_such_leaf(_)
  expect described(4, [], [Leaf { number: each(0, 5) }]) fails :no_such_leaf(_)
  expect described(4, [], [Leaf { number: 1, suffix: 1 }]) fails :no_such_leaf(_)
  expect described(4, [], [Leaf { number: 1 }, Leaf { number: 1 }]) fails :lost_twice(_)
}

test "notes that add up to more than an Int holds are just too large" {
  huge = Insertion { after: 1, leaves: 1 << 55, is_folded: true }
  expect described(2, List.filled(512, huge)) fails :too_large
}

type Paper = single | fold(Int)

// Stacks paper as a binder would, where two leaves are partners if they're halves of one fold.
test "partners match a stack of real paper" (plan: Plan) {
  // There's a slot for the front, and then one for each original leaf and what follows it.
  var slots: List<List<Paper>> = if plan.sheets == 0 { [[], [:single]] } else { [[]] }
  for sheet in 0..plan.sheets {
    slots.insert(1, [:fold(sheet)])
    slots.push([:fold(sheet)])
  }

  var folds: Int = plan.sheets
  for added in fitted(plan.additions, plan.size()) {
    var bundle = List<Paper>()
    while bundle.size < added.leaves {
      if added.is_folded {
        folds += 1
        bundle.insert(0, :fold(folds))
        bundle.push(:fold(folds))
      } else {
        bundle.push(:single)
      }
    }

    slots[added.after].append(bundle)
  }

  stack = slots.flat_map(slot => slot)
  gathering = Gathering.of(plan.description("A"))
  leaves = gathering.in_order()
  expect leaves.size == stack.size
  for i, paper in stack {
    for j, other in stack {
      expect (gathering.partners.get(leaves[i]) == leaves[j])
        == (i != j and paper != :single and paper == other)
    }
  }
}
