// A plain model of inserting a leaf, as a stack of paper that knows nothing of notes or numbers.
import server/scenarios { run_command }
import ./helpers { Addition, as_noted, fitted }
import ./main { with_book }

// The leaves of one bundle of inserted sheets have the same id.
type Paper = original | single | folded(id: Int)
data StackedLeaf { paper: Paper, is_lost: Bool = false }

// The name of the leaf that has just been passed, or A0 if that's none.
fn last_name(passed: [StackedLeaf]) -> Text {
  number = passed.count(leaf => leaf.paper == :original)
  suffix = passed.size - 1 - (passed.find_last_where(leaf => leaf.paper == :original) else -1)
  if suffix == 0 { "A{number}" } else { "A{number}+{suffix}" }
}

fn losses_in(stack: [StackedLeaf]) -> List<Text> {
  var losses = List<Text>()
  for at, leaf in stack {
    if leaf.is_lost { losses.push("-{last_name(stack[..=at])}") }
  }

  losses
}

fn standard_formula(stack: [StackedLeaf]) -> Text {
  var notes = List<Text>(), number = 0
  for alike in stack.chunks_by(leaf => leaf.paper) {
    match alike[0].paper {
      :original => number += alike.size
      :single => notes.push("A{number}+{alike.size}")
      :folded(_) => notes.push("A{number}+^{alike.size}")
    }
  }

  "A^{number}({(notes + losses_in(stack)).join(", ")}) B^4(B1+1, -B1+1)\n"
}

type Additions = List<Addition> where it.size <= 8
type Gap = Int where 0 <= it <= 66  // The stack has at most that many leaves.

test "insert matches a stack of paper" (additions: Additions, lost: List<Bool>, gap: Gap)
    with scenarios {
  original = StackedLeaf { paper: :original }
  insertions = fitted(additions, 2)
  var slots: List<List<StackedLeaf>> = [[], [original], [original]]
  for id, added in insertions {
    paper: Paper = if added.is_folded { :folded(id) } else { :single }
    slots[added.after].grow_by(added.leaves, StackedLeaf { paper })
  }

  var stack = slots.flat_map(slot => slot)
  for at, edit leaf in stack { leaf.is_lost = lost.get(at) == true }

  // The given formula isn't tidy, and mixes the notes for different places.
  notes = as_noted(insertions)
  written = losses_in(stack).reversed()
    + notes.map(note => "A{note.after}+{if note.is_folded { "^" } else { "" }}{note.leaves}")
  text = "A^2{if written.is_empty() { "" } else { "({written.join(",")})" }}\nB^4(-B1+1, B1+1)"

  at = gap % (stack.size + 1)
  ahead = stack.get(at - 1)?.paper
  behind = stack.get(at)?.paper
  grown = stack[..at] + [StackedLeaf { paper: :single }] + stack[at..]
  with_book(text, () => {
    outcome = run_command("insert book {last_name(stack[..at])}")
    if ahead is some(:folded(_)) and ahead == behind {
      expect (outcome.exit_code, outcome.stdout) == (2, "")
      expect outcome.stderr.contains("inside an inserted sheet")
    } else {
      expect (outcome.exit_code, outcome.stdout) == (0, standard_formula(grown))
      expect outcome.stderr.starts_with("gatherings: the new leaf is {last_name(grown[..=at])}\n")
      expect outcome.stderr.contains("relabel") == (behind is some(:single | :folded(_)))
    }
  })
}
