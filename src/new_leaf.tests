import ./formula

fn inserted(text: Str, name: Str) -> Text {
  write(formula.read(text), formula.read_leaf_name(name) else panic("not a leaf's name"))
}

test "a leaf with no single leaves beside it gets a note of its own" {
  expect inserted("pi^1 A^2", "pi1") == "pi^1(pi1+1) A^2"
  expect inserted("A-B^2(A2+1)", "B0") == "A-B^2(A2+1, B0+1)"
  expect inserted("A^2(A1+^2)", "A1") == "A^2(A1+1, A1+^2)"
  expect inserted("A^2(A1+^2, A0+1, A1+^4)", "A1+2") == "A^2(A0+1, A1+^2, A1+1, A1+^4)"
  expect inserted("A^2(A1+1, A1+^2)", "A1+3") == "A^2(A1+1, A1+^2, A1+1)"
}

test "a leaf beside single leaves joins their note" {
  text = "A^2(A1+2, A1+^2, A0+1, A1+2)"
  expect inserted(text, each("A1", "A1+1", "A1+2")) == "A^2(A0+1, A1+3, A1+^2, A1+2)"
  expect inserted(text, each("A1+4", "A1+5", "A1+6")) == "A^2(A0+1, A1+2, A1+^2, A1+3)"
}

test "a loss follows its leaf to the new number" {
  expect inserted("A^2(A1+1, -A1+1)", "A1") == "A^2(A1+2, -A1+2)"
  expect inserted("A^2(A1+1, -A1+1)", "A1+1") == "A^2(A1+2, -A1+1)"
  expect inserted("A^2(A1+2, A1+^2, -A1+1, -A1+2, -A1+4)", "A1+1")
    == "A^2(A1+3, A1+^2, -A1+1, -A1+3, -A1+5)"
}

test "losses in other places keep their numbers" {
  expect inserted("A-B^2(A2+1, B1+1, -A1, -A2, -A2+1, -B1+1)", "A1")
    == "A-B^2(A1+1, A2+1, -A1, -A2, -A2+1, B1+1, -B1+1)"
}

expect inserted("A^2(A1+1)", each("B0", "a1", "A3", "A0+1", "A1+2", "A2+1")) fails :not_in_book
expect inserted("A^2(A1+1, A1+^4, -A1+3)", each("A1+2", "A1+3", "A1+4")) fails :inside_sheet

test "the last leaf that a gathering has room for is added" {
  expect inserted("A^498(A1+1)", "A1") == "A^498(A1+2)"
  expect inserted("A^498(A1+2, -A3)", "A1") fails :no_room(:in_gathering(_, :too_large))
}
