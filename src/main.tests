// The command line and the files. Each other subject's tests have their own file, and use
// `with_book` from here to run the real main on a simulated machine.
import server/scenarios { CommandResult, run_command, start_command, write_file }

// Runs a test's commands with this formula in the file "book".
pub fn with_book(text: Str, scene: fn()) {
  scenarios.run(main, autostart: false, files: [("book", text)], scene)
}

pub const commands: List<Text> = [
  "count book", "draw book", "draw book scans", "insert book A1", "pages book scans",
  "rescan book scans", "tidy book",
]

// With these labels, rescan would have both a page and a stray to report.
pub fn run_each_command() -> CommandResult {
  write_file("scans", "A1r\nB1r\n")
  run_command(each(commands))
}

test "a missing file is named" with scenarios {
  with_book("A^2", () => {
    expect run_command(
      each("count x", "draw book x", "insert x A1", "pages book x", "rescan book x")
    ) == CommandResult { exit_code: 2, stderr: "gatherings: x: no such file or folder\n" }
  })
}

test "a wrong command line is refused" with scenarios {
  with_book("A^2", () => {
    outcome = run_command(each("weigh book", "count", "insert book", "pages book", "rescan book"))
    expect (outcome.exit_code, outcome.stdout) == (2, "")
  })
}

test "output that's lost isn't a success" with scenarios {
  with_book("A^2", () => {
    process = start_command("count book")
    process.close_output()
    expect process.wait_for_exit(1m) == 4
  })
}
