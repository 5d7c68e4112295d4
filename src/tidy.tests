import ./gathering { Insertion }
import ./helpers { add_leaves }

fn tidied(text: Str) -> Text {
  descriptions = formula.read(text)
  rewrite(descriptions, Book.of(descriptions))
}

test "a rewrite that changes the book is refused" {
  OldReader.write_formula.answer_next(
    each("", "B^4 A^4(A1+2, -A1)", "A-B^4(A1+^2, -A1)", "A-B^4(A1+2, -A2)", "A-B^4(A2+2, -A1)")
  )
  expect tidied("A-B^4(A1+2, -A1)") fails Disagreement { .. }
}

type Few = Int where 0 <= it <= 3
type Additions = List<(Few, Few, Bool)> where it.size <= 61  // More could pass 500 leaves.
data Plan { sheets: Few, additions: Additions, losses: List<Bool> }

fn Plan.description(self, signature: Str) -> Description {
  size = max(2 * @sheets, 1)
  var description = Description { signature, size }
  for (place, more, is_folded) in @additions {
    leaves = if is_folded { 2 * (more + 1) } else { more + 1 }
    add_leaves(edit description.insertions, Insertion {
      after: place % (size + 1),
      leaves,
      is_folded,
    })
  }

  for at, leaf in reverse Book.of([description]).gatherings[signature].in_order() {
    if @losses.get(at) == true { description.lost.push(leaf) }
  }

  description
}

test "any book that Python writes is read back, and counted alike" (plans: [Plan; 6]) {
  var descriptions = List<Description>()
  for at, signature in ["*", "X", "Y", "Z", "2A", "2b"] {
    descriptions.push(plans[at].description(signature))
  }

  volume = Book.of(descriptions)
  written = rewrite(descriptions, volume)
  counts.check(volume, written)
  expect tidied(written) == written
}
