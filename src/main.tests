// These tests run the real main on a simulated machine.
import server/scenarios { CommandResult, run_command, start_command }
import ./old_reader { OldReader }

// Runs a test's commands with this formula in the file "book".
fn with_book(text: Str, scene: fn()) {
  scenarios.run(main, autostart: false, files: [("book", text)], scene)
}

test "count prints a row for each gathering" with scenarios {
  with_book("\u{feff}pi^1 A-B^8(-A3, B4+2, B8+^2, -B4+1)\r\n", () => {
    expect run_command("count book") == CommandResult {
      stdout: """
        gathering  original  inserted  lost  surviving
        pi                1         0     0          1
        A                 8         0     1          7
        B                 8         4     1         11
        all              17         4     2         19

        """,
    }
  })
}

test "a wrong formula is refused" with scenarios {
  (text, message) = each(
    ("A^8\nB8", "book:2:2: expected ^ and the number of leaves"),
    ("A-C^8 B^4", "book: two gatherings are signed B"),
    ("A^7", "book: in A, folded sheets can't make 7 leaves"),
    ("A^8(-A9)", "book: there's no leaf A9"),
    ("A^8(A2+1, -A2+1, -A2+1)", "book: A2+1 is recorded as lost twice"),
  )
  with_book(text, () => {
    expect run_command("count book")
      == CommandResult { exit_code: 2, stderr: "gatherings: {message}\n" }
  })
}

test "nothing is reported when the readers disagree" with scenarios {
  with_book("A^2", () => {
    OldReader.leaf_counts.answer_next([])
    expect run_command("count book") == CommandResult {
      exit_code: 3,
      stderr: "gatherings: book: the old reader counts no more gatherings, "
        + "but the new one counts A as 2 + 0 inserted - 0 lost = 2\n",
    }
  })
}

test "a missing file is named" with scenarios {
  with_book("A^2", () => {
    expect run_command("count x")
      == CommandResult { exit_code: 2, stderr: "gatherings: x: no such file or folder\n" }
  })
}

test "output that's lost isn't a success" with scenarios {
  with_book("A^2", () => {
    process = start_command("count book")
    process.close_output()
    expect process.wait_for_exit(1m) == 4
  })
}
