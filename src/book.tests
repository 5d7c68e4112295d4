import ./formula

fn labels(text: Str) -> Text {
  Book.of(formula.read(text)).pages().map(page => page.label()).join(" ")
}

expect labels("b^1 A^2") == "b1r b1v A1r A1v A2r A2v"
expect labels("A^2(A1+2, A0+1, -A1, -A1+1)") == "A0+1r A0+1v A1+2r A1+2v A2r A2v"
expect labels("A^2(-A1, -A2)") == ""
