// When an extra is a stray, and when its label needs retaking.
import server/scenarios { CommandResult, run_command, write_file }
import ./main { with_book }
import ./scan_helpers { retake_message }

test "an extra is a stray only if its image has two labels" with scenarios {
  with_book("A^1", () => {
    input = "A1r\nA1v\n[a b] = 1\n[a  b] = 1\n[a b] = 2\n[c] = 3\nreject 3\n"
    expect run_command("rescan book -", input: input)
      == CommandResult { exit_code: 1, stderr: retake_message("[c]") }
    expect run_command("rescan book -", input: input + "[c] = 4\n") == CommandResult {}
    expect run_command("rescan book -", input: input + "[A b] = 2\n") == CommandResult {
      exit_code: 1,
      stderr: """
        gatherings: line 5: [a b] = 2 doesn't count, since 2 has two labels or more
        gatherings: line 8: [A b] = 2 doesn't count, since 2 has two labels or more

        """
        + retake_message("[c]"),
    }
  })
}

test "extras that share an image are strays, and don't need retaking" with scenarios {
  with_book("A^1\n", () => {
    write_file("scans", "A1r = 1\nA1v = 2\n[spine] = 3\n[edge] = 3\n[edge] = 4\n")
    expect run_command("pages book scans") == CommandResult {
      exit_code: 1,
      stdout: "1\tA1r\t1\n2\tA1v\t2\nextra\t[edge]\t4\n",
      stderr: """
        gatherings: line 3: [spine] = 3 doesn't count, since 3 has two labels or more
        gatherings: line 4: [edge] = 3 doesn't count, since 3 has two labels or more

        """,
    }
  })
}

test "rescan asks for a rejected cover" with scenarios {
  with_book("A^1\n", () => {
    write_file("scans", "[front cover] = 1.tif\nA1r = 2.tif\nA1v = 3.tif\nreject 1.tif glare\n")
    expect run_command("rescan book scans")
      == CommandResult { exit_code: 1, stderr: retake_message("[front cover]") }
  })
}

test "pages asks for an extra whose new image reuses a rejected name" with scenarios {
  with_book("A^1\n", () => {
    write_file(
      "scans",
      """
        A1r = 1.tif
        A1v = 2.tif
        reject 1.tif blurred
        A1r = 3.tif
        [ back  cover ] = 1.tif
        [spine] = 4.tif

        """,
    )
    expect run_command("pages book scans") == CommandResult {
      exit_code: 1,
      stdout: "1\tA1r\t3.tif\n2\tA1v\t2.tif\nextra\t[spine]\t4.tif\n",
      stderr: retake_message("[back cover]"),
    }
  })
}

test "draw asks for a rejected extra, but exits with 0" with scenarios {
  with_book("A^1\n", () => {
    write_file("scans", "reject 1.tif\n[spine] = 1.tif\nA1r = 2.tif\nA1v = 3.tif\n")
    expect run_command("draw book scans") == CommandResult {
      stdout: "Gathering A\n ─── A1  single  front: line 3  back: line 4\n",
      stderr: retake_message("[spine]"),
    }
  })
}

test "labels to retake follow the strays, once each, by their first lines" with scenarios {
  with_book("A^1(-A1)", () => {
    input =
      "[z] = 1\n[a\u{1b}] = 2\n[z] = 3\n[a\u{1b}] = 4\nreject 2\nreject 3\nreject 4\n[y] = 1\n"
    expect run_command("rescan book -", input: input) == CommandResult {
      exit_code: 1,
      stderr: "gatherings: line 1: [z] = 1 doesn't count, since 1 has two labels or more\n"
        + "gatherings: line 8: [y] = 1 doesn't count, since 1 has two labels or more\n"
        + retake_message("[z]")
        + retake_message("[a\u{fffd}]"),
    }
  })
}
