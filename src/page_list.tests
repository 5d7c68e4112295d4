import server/scenarios { CommandResult, run_command, write_file }
import ./main { with_book }
import ./scan_helpers { retake_message }

test "pages lists each surviving page's image, and then the extras" with scenarios {
  with_book("pi^1 A^2(A1+1, -A1)\n", () => {
    write_file(
      "scans",
      """
        [ front  cover ] = 00.tif
        [target] = t1.tif
        pi1r = 01.tif
        pi1v = 02.tif
        A1+1r = 03.tif
        A1+1v = 04.tif
        A2r = 05.tif
        A2v = 06.tif
        reject 03.tif cropped
        [target] = t2.tif
        A1+1r = retakes/03.tif
        [target] = t1.tif

        """,
    )
    expect run_command("pages book scans") == CommandResult {
      stdout: """
        1\tpi1r\t01.tif
        2\tpi1v\t02.tif
        3\tA1+1r\tretakes/03.tif
        4\tA1+1v\t04.tif
        5\tA2r\t05.tif
        6\tA2v\t06.tif
        extra\t[front cover]\t00.tif
        extra\t[target]\tt1.tif
        extra\t[target]\tt2.tif

        """,
    }
  })
}

test "pages prints the whole list when some need rescanning" with scenarios {
  with_book("A^2\n", () => {
    input = "A2v = d.tif\n\nA1r\nA1v = b.tif\nA1v\nA02v = d.tif\n[spine] = s.tif\nreject s.tif\n"
    expect run_command("pages book -", input: input) == CommandResult {
      exit_code: 1,
      stdout: """
        1\tA1r\tline 3
        2\tA1v\tneeds rescanning
        3\tA2r\tneeds rescanning
        4\tA2v\td.tif

        """,
      stderr: retake_message("[spine]"),
    }
  })
}

test "pages gives no image that has two labels" with scenarios {
  with_book("A^2\n", () => {
    write_file(
      "scans",
      """
        A1r = 1.tif
        A1v = 1.tif
        A2r = 3.tif
        [cover] = 3.tif
        A2v = 4.tif
        A1v = 1.TIF
        B1r = 4.tif

        """,
    )
    outcome = run_command("pages book scans")
    expect outcome.exit_code == 1
    expect outcome.stdout == """
      1\tA1r\tneeds rescanning
      2\tA1v\t1.TIF
      3\tA2r\tneeds rescanning
      4\tA2v\tneeds rescanning

      """
    expect outcome.stderr.count("two labels") == 6
  })
}

test "pages prints a name exactly, and a label without its control characters" with scenarios {
  with_book("A^1(-A1)", () => {
    expect run_command("pages book -", input: "[a\u{1b}\tb] = \u{200f}7.tif\n")
      == CommandResult { stdout: "extra\t[a\u{fffd} b]\t\u{200f}7.tif\n" }
  })
}

test "pages prints no byte-order mark or odd space from the list" with scenarios {
  with_book("A^1\n", () => {
    input = "\u{feff}A1r\r\n\u{feff}[scale  = 1:1]=s.tif\r\nA1v\u{a0}=\u{a0}v.tif"
    expect run_command("pages book -", input: input)
      == CommandResult { stdout: "1\tA1r\tline 1\n2\tA1v\tv.tif\nextra\t[scale = 1:1]\ts.tif\n" }
  })
}
