// The strays among scans. Other warnings are in rejections.tests and extras.tests.
import server/scenarios { CommandResult, run_command, write_file }
import ./main { with_book }
import ./scan_helpers { PlainLine }

test "a line of no known kind is a stray as a whole" with scenarios {
  with_book("A^2\n", () => {
    write_file(
      "scans",
      "A1r blurred\nA1v = my scan.tif\nA2r =\nA2v = 4.tif\ncover = 4.tif\n[] = 4.tif\n",
    )
    expect run_command("rescan book scans") == CommandResult {
      exit_code: 1,
      stdout: "A1r  no scan\nA1v  no scan\nA2r  no scan\n",
      stderr: """
        gatherings: line 1: A1r blurred isn't a label, such as A1r or A1+1v
        gatherings: line 2: A1v = my scan.tif isn't a label, such as A1r or A1+1v
        gatherings: line 3: A2r = isn't a label, such as A1r or A1+1v
        gatherings: line 5: cover = 4.tif isn't a label, such as A1r or A1+1v
        gatherings: line 6: [] = 4.tif isn't a label, such as A1r or A1+1v

        """,
    }
  })
}

test "each command that reads scans names just the strays" (lines: List<PlainLine>) with scenarios {
  var strays = List<Text>()
  for at, line in lines {
    if line is :blank | :label(:front | :back) { continue }
    strays.push("line {at + 1}: {line.written()}")
  }

  with_book("A^2(-A2)", () => {
    for command in ["rescan book -", "draw book -", "pages book -"] {
      outcome = run_command(command, input: lines.map(line => line.written()).join("\n"))
      named = outcome.stderr.lines().map(line => "{line.cut_text(" is").0}")
      expect named == strays.map(stray => "gatherings: {stray}")
    }
  })
}
