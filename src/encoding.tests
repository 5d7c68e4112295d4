import server/scenarios { CommandResult, run_command, write_file }
import ./main { with_book }
import ./scan_helpers { Padding, PlainLine }

const not_utf8 = CommandResult {
  exit_code: 2,
  stderr: "gatherings: the list of scans is in UTF-16 or has a zero byte, so save it as UTF-8\n",
}

test "spaces of any kind around a label are ignored" with scenarios {
  space = each(" ", "\t", "\u{b}", "\u{a0}", "\u{2009}", "\u{202f}", "\u{3000}")
  with_book("A^1", () => {
    expect run_command("rescan book -", input: "A1r{space}\n{space}\n{space}A1v\n")
      == CommandResult {}
  })
}

test "two lists that each begin with a byte-order mark can be joined" with scenarios {
  with_book("A^2", () => {
    expect run_command("rescan book -", input: "\u{feff}A1r\r\nA1v\r\n\u{feff}A2r\r\nA2v\r\n")
      == CommandResult {}
  })
}

test "a CR by itself ends a line of the scans" with scenarios {
  with_book("A^2\n", () => {
    expect run_command("rescan book -", input: "A1r\rA1v\rA2r\rA2v\r") == CommandResult {}
    expect run_command("rescan book -", input: "A1r\rA1v\r\nA2r\n\rA1v\r")
      == CommandResult { exit_code: 1, stdout: "A1v  2 scans (lines 2, 5)\nA2v  no scan\n" }
  })
}

test "a CR and an LF with a byte-order mark between them end two lines" with scenarios {
  with_book("A^1", () => {
    expect run_command("rescan book -", input: "A1r\rA1v\r\u{feff}\nA1v\n")
      == CommandResult { exit_code: 1, stdout: "A1v  2 scans (lines 2, 4)\n" }
  })
}

table Ending | written: Str {
  lf         | "\n"
  cr_lf      | "\r\n"
  cr         | "\r"
}

data SavedList { has_mark: Bool, lines: List<(Padding, PlainLine, Padding, Ending)> }

test "how lists were saved and joined makes no difference" (lists: [SavedList; 3]) with scenarios {
  var joined = "", plain = ""
  for list in lists {
    if list.has_mark { joined.add(byte_order_mark) }
    for (ahead, line, behind, ending) in list.lines {
      joined.add("{ahead.written}{line.written()}{behind.written}")

      // An LF straight after a CR wouldn't end a line of its own.
      joined.add(if ending == :lf and joined.ends_with("\r") { "\r\n" } else { ending.written })
      plain.add("{line.written()}\n")
    }
  }

  with_book("A^2(-A2)", () => {
    for command in ["rescan book -", "draw book -", "pages book -"] {
      expect run_command(command, input: joined) == run_command(command, input: plain)
    }
  })
}

test "a list of scans in UTF-16 is refused" with scenarios {
  with_book("A^1\n", () => {
    write_file("scans", "A\u{0}1\u{0}r\u{0}\r\u{0}\n\u{0}A\u{0}1\u{0}v\u{0}\r\u{0}\n\u{0}")
    expect run_command("draw book scans") == not_utf8
  })
}

table Piece          | bytes: [u8] {
  label              | "A1r"
  line_end           | "\n"
  latin_1            | [0xe9]
  utf8_mark          | [0xef, 0xbb, 0xbf]
  little_endian_mark | [0xff, 0xfe]
  big_endian_mark    | [0xfe, 0xff]
  zero               | [0]
}

test "a list is refused just when it has the signs of UTF-16" (pieces: List<Piece>) with scenarios {
  list = pieces.flat_map(piece => piece.bytes)
  is_marked = pieces.first() is some(:little_endian_mark | :big_endian_mark)
  with_book("A^1", () => {
    write_file("scans", list)
    for (command, usual_code) in [("draw", 0), ("pages", 1), ("rescan", 1)] {
      outcome = run_command("{command} book scans")
      expect run_command("{command} book -", input: list) == outcome
      if is_marked or pieces.has(:zero) {
        expect outcome == not_utf8
      } else {
        expect outcome.exit_code == usual_code
        if list.utf8() is none { expect outcome.stderr.contains("isn't a label") }
      }
    }
  })
}
