import server/scenarios { CommandResult, read_file, run_command }
import ./book { LeafCount }
import ./formula
import ./main { with_book }
import ./old_reader { OldReader }

fn inserted(text: Str, name: Str) -> Text {
  write(formula.read(text), formula.read_leaf_name(name) else panic("not a leaf's name"))
}

test "a leaf with no single leaves beside it gets a note of its own" {
  expect inserted("pi^1 A^2", "pi1") == "pi^1(pi1+1) A^2"
  expect inserted("A-B^2(A2+1)", "B0") == "A-B^2(A2+1, B0+1)"
  expect inserted("A^2(A1+^2)", "A1") == "A^2(A1+1, A1+^2)"
  expect inserted("A^2(A1+^2, A0+1, A1+^4)", "A1+2") == "A^2(A0+1, A1+^2, A1+1, A1+^4)"
  expect inserted("A^2(A1+1, A1+^2)", "A1+3") == "A^2(A1+1, A1+^2, A1+1)"
}

test "a leaf beside single leaves joins their note" {
  text = "A^2(A1+2, A1+^2, A0+1, A1+2)"
  expect inserted(text, each("A1", "A1+1", "A1+2")) == "A^2(A0+1, A1+3, A1+^2, A1+2)"
  expect inserted(text, each("A1+4", "A1+5", "A1+6")) == "A^2(A0+1, A1+2, A1+^2, A1+3)"
}

test "a loss follows its leaf to the new number" {
  expect inserted("A^2(A1+1, -A1+1)", "A1") == "A^2(A1+2, -A1+2)"
  expect inserted("A^2(A1+1, -A1+1)", "A1+1") == "A^2(A1+2, -A1+1)"
  expect inserted("A^2(A1+2, A1+^2, -A1+1, -A1+2, -A1+4)", "A1+1")
    == "A^2(A1+3, A1+^2, -A1+1, -A1+3, -A1+5)"
}

test "losses in other places keep their numbers" {
  expect inserted("A-B^2(A2+1, B1+1, -A1, -A2, -A2+1, -B1+1)", "A1")
    == "A-B^2(A1+1, A2+1, -A1, -A2, -A2+1, B1+1, -B1+1)"
}

expect inserted("A^2(A1+1)", each("B0", "a1", "A3", "A0+1", "A1+2", "A2+1")) fails :not_in_book
expect inserted("A^2(A1+1, A1+^4, -A1+3)", each("A1+2", "A1+3", "A1+4")) fails :inside_sheet

test "the last leaf that a gathering has room for is added" {
  expect inserted("A^498(A1+1)", "A1") == "A^498(A1+2)"
  expect inserted("A^498(A1+2, -A3)", "A1") fails :no_room(:in_gathering(_, :too_large))
}

test "insert prints the new formula, names the new leaf and changes no file" with scenarios {
  (text, leaf, printed, added) = each(
    ("A-C^8\n", "B4", "A-C^8(B4+1)\n", "B4+1"),
    ("pi^1 A^4(-A2, A3+1)\nB^4\n", "A02", "pi^1 A-B^4(A2+1, A3+1, -A2)\n", "A2+1"),
    ("A^4(A2+1, A2+^2)\n", "A2+3", "A^4(A2+1, A2+^2, A2+1)\n", "A2+4"),
    ("A^4(A4+^2, A4+1)\n", "A4+3", "A^4(A4+^2, A4+2)\n", "A4+4"),
  )
  with_book(text, () => {
    expect run_command("insert book {leaf}")
      == CommandResult { stdout: printed, stderr: "gatherings: the new leaf is {added}\n" }
    expect read_file("book") == text
  })
}

test "insert says when the new leaf takes another's name" with scenarios {
  (text, leaf, printed, added, moved, original) = each(
    ("A^4(A0+2)\n", "A0", "A^4(A0+3)\n", "A0+1", "A0+2", "A0"),
    ("A^4(A4+^2, A4+1)\n", "A4+2", "A^4(A4+^2, A4+2)\n", "A4+3", "A4+4", "A4"),
    (
      "A^2(A1+^2, A2+1, -A1+2, -A2+1)\n",
      "A1",
      "A^2(A1+1, A1+^2, A2+1, -A1+3, -A2+1)\n",
      "A1+1",
      "A1+2",
      "A1",
    ),
  )
  with_book(text, () => {
    expect run_command("insert book {leaf}") == CommandResult {
      stdout: printed,
      stderr: "gatherings: the new leaf is {added}\n"
        + "gatherings: the old {added} is now {moved}, and so on for any later leaves "
        + "inserted after {original}, so relabel their scans\n",
    }
  })
}

test "insert refuses what isn't a leaf's name" with scenarios {
  leaf = each("B4r", "B4+0", "B", "-B4", "B99999999999999999999")
  with_book("A-B^4(-B4)\n", () => {
    expect run_command("insert book {leaf}") == CommandResult {
      exit_code: 2,
      stderr: "gatherings: {leaf} isn't a leaf, such as B4 or B4+2\n",
    }
  })
}

test "insert refuses a leaf that can't go there" with scenarios {
  no_room = "there's no room for another leaf"
  too_thick = "{no_room}: A is too large, since a gathering may have at most 500 leaves"
  (text, leaf, message) = each(
    ("A^4(A2+1)\n", "A2+2", "A2+2 isn't in the book"),
    ("A^4(A2+1)\n", "B0", "B0 isn't in the book"),
    ("A^4(A2+^4)\n", "A2+3", "a leaf after A2+3 would be inside an inserted sheet"),
    ("A^498(A1+2) B^2\n", "A7", too_thick),
    ("A-2R^500", "A7", too_thick),
    ("*^2 A-2Q^500 2R^498", "*0", "{no_room}: a book may have at most 20000 leaves"),
  )
  with_book(text, () => {
    expect run_command("insert book {leaf}")
      == CommandResult { exit_code: 2, stderr: "gatherings: {message}\n" }
  })
}

test "insert prints nothing if the old module writes another book" with scenarios {
  with_book("A^2", () => {
    OldReader.write_formula.answer_next("A^2(A2+1)")
    expect run_command("insert book A1") == CommandResult {
      exit_code: 3,
      stderr: "gatherings: book: the old module's formula isn't the same book: A^2(A2+1)\n",
    }
  })
}

test "insert prints nothing if the readers disagree about the new formula" with scenarios {
  given = LeafCount { signature: "A", original: 2, inserted: 0, lost: 0, surviving: 2 }
  with_book("A^2", () => {
    OldReader.leaf_counts.answer_next([given])
    OldReader.leaf_counts.answer_next([given])
    expect run_command("insert book A1") == CommandResult {
      exit_code: 3,
      stderr: "gatherings: book: the old reader counts A as 2 + 0 inserted - 0 lost = 2, "
        + "but the new one counts A as 2 + 1 inserted - 0 lost = 3\n",
    }
  })
}
