import server/scenarios { CommandResult, run_command, write_file }
import ./formula
import ./main { commands, run_each_command, with_book }

fn labels(text: Str) -> Text {
  Book.of(formula.read(text)).pages().map(page => page.label()).join(" ")
}

expect labels("b^1 A^2") == "b1r b1v A1r A1v A2r A2v"
expect labels("A^2(A1+2, A0+1, -A1, -A1+1)") == "A0+1r A0+1v A1+2r A1+2v A2r A2v"
expect labels("A^2(-A1, -A2)") == ""

test "a wrong formula is refused" with scenarios {
  (text, message) = each(
    ("A^8\nB8", "book:2:2: expected ^ and the number of leaves"),
    ("A-C^8 B^4", "book: two gatherings are signed B"),
    ("A^7", "book: in A, folded sheets can't make 7 leaves"),
    ("A^8(-A9)", "book: there's no leaf A9"),
    ("A^8(A2+1, -A2+1, -A2+1)", "book: A2+1 is recorded as lost twice"),
  )
  with_book(text, () => {
    expect run_command("count book")
      == CommandResult { exit_code: 2, stderr: "gatherings: {message}\n" }
  })
}

test "two leaves that are noted by their names don't make a third" with scenarios {
  with_book("A^2(A1+1, A1+2)\n", () => {
    write_file("scans", "A1r\nA1v\nA1+1r\nA1+1v\nA1+2r\nA1+2v\nA2r\nA2v\n")
    expect run_command("rescan book scans") == CommandResult {
      exit_code: 2,
      stderr: "gatherings: book: two notes insert single leaves at A1, "
        + "so write one note for those leaves\n",
    }
  })
}

test "every command refuses a note of single leaves that's typed twice" with scenarios {
  with_book("A^4(A1+1, A3+^2, -A2, A1+1)\n", () => {
    outcome = run_each_command()
    expect (outcome.exit_code, outcome.stdout) == (2, "")
    expect outcome.stderr.contains("at A1, so write one note")
  })
}

test "a folded note keeps two notes of single leaves apart" with scenarios {
  with_book("A-B^2(B1+1, A1+1, A1+^2, A1+^2, A1+2, -A1+2)\n", () => {
    expect run_command("tidy book")
      == CommandResult { stdout: "A-B^2(A1+1, A1+^2, A1+^2, A1+2, -A1+2, B1+1)\n" }
  })
}

// The small books come first, so that a missing limit fails this test before it fills the memory.
test "every command refuses a book that's too large" with scenarios {
  with_book("", () => {
    write_file("scans", "A1r\n")
    for (text, limit) in [
      ("A^500(A4+1, -A3)\n", 500),
      ("A^501", 500),
      ("A-2R^500 *^1(-*1)", 20000),
      ("A^8888888888", 500),
      ("A^8(A4+8888888888)", 500),
      ("A^8(A4+^8888888888)", 500),
      ("A-8888888B^8\n", 20000),
    ] {
      write_file("book", text)
      for command in commands {
        outcome = run_command(command)
        expect (outcome.exit_code, outcome.stdout) == (2, "")
        expect outcome.stderr.contains("at most {limit} leaves")
      }
    }
  })
}

test "a book may be just at both limits" with scenarios {
  with_book("A-Z^500 2A-2Q^500 2R^498(2R1+^2)\n", () => {
    expect run_command("tidy book") == CommandResult { stdout: "A-2Q^500 2R^498(2R1+^2)\n" }
  })
}
