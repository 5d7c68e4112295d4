import server/scenarios { CommandResult, run_command }
import ./helpers { Plan }
import ./main { with_book }

fn tidied(text: Str) -> Text {
  descriptions = formula.read(text)
  rewrite(descriptions, Book.of(descriptions))
}

test "a rewrite that changes the book is refused" {
  OldReader.write_formula.answer_next(
    each("", "B^4 A^4(A1+2, -A1)", "A-B^4(A1+^2, -A1)", "A-B^4(A1+2, -A2)", "A-B^4(A2+2, -A1)")
  )
  expect tidied("A-B^4(A1+2, -A1)") fails Disagreement { .. }
}

test "any book that Python writes is read back, and counted alike" (plans: [Plan; 6]) {
  var descriptions = List<Description>()
  for at, signature in ["*", "X", "Y", "Z", "2A", "2b"] {
    descriptions.push(plans[at].description(signature))
  }

  // The losses are given out of order, for Python to sort.
  for edit description in descriptions { description.lost.reverse() }

  volume = Book.of(descriptions)
  written = rewrite(descriptions, volume)
  counts.check(volume, written)
  expect tidied(written) == written
}

test "tidy joins runs and sorts notes" with scenarios {
  with_book("H^8\nI^8 (-I7,I2+1,-I1)\nK^8(K8+^2) L^4", () => {
    expect run_command("tidy book")
      == CommandResult { stdout: "H-K^8(I2+1, -I1, -I7, K8+^2) L^4\n" }

    OldReader.write_formula.answer_next("H^8")
    expect run_command("tidy book") == CommandResult {
      exit_code: 3,
      stderr: "gatherings: book: the old module's formula isn't the same book: H^8\n",
    }
  })
}

test "tidy doesn't move a note that follows the wrong gathering" with scenarios {
  with_book("A^8\nB-C^8(-A1)\n", () => {
    expect run_command("tidy book") == CommandResult {
      exit_code: 2,
      stderr: "gatherings: book:2:8: a note about A has to follow that gathering\n",
    }
  })
}
