import ./helpers { Plan }

fn tidied(text: Str) -> Text {
  descriptions = formula.read(text)
  rewrite(descriptions, Book.of(descriptions))
}

test "a rewrite that changes the book is refused" {
  OldReader.write_formula.answer_next(
    each("", "B^4 A^4(A1+2, -A1)", "A-B^4(A1+^2, -A1)", "A-B^4(A1+2, -A2)", "A-B^4(A2+2, -A1)")
  )
  expect tidied("A-B^4(A1+2, -A1)") fails Disagreement { .. }
}

test "any book that Python writes is read back, and counted alike" (plans: [Plan; 6]) {
  var descriptions = List<Description>()
  for at, signature in ["*", "X", "Y", "Z", "2A", "2b"] {
    descriptions.push(plans[at].description(signature))
  }

  // The losses are given out of order, for Python to sort.
  for edit description in descriptions { description.lost.reverse() }

  volume = Book.of(descriptions)
  written = rewrite(descriptions, volume)
  counts.check(volume, written)
  expect tidied(written) == written
}
