// These are about repeats, and images with two labels. The other rules of which scans count are
// tested in rejections.tests, extras.tests and scans_model.tests.
import server/scenarios { CommandResult, run_command }
import ./main { with_book }

test "a named scan that's repeated is ignored, but a bare label isn't" with scenarios {
  with_book("A^2", () => {
    input = "A1r = 1.tif\nA01r=1.tif\nA1v\nA1v\nA2r = 3.tif\nA2r = 3.TIF\nB1r = 4\nB1r = 4\n"
    expect run_command("rescan book -", input: input) == CommandResult {
      exit_code: 1,
      stdout: "A1v  2 scans (lines 3, 4)\nA2r  2 scans (lines 5, 6)\nA2v  no scan\n",
      stderr: "gatherings: line 7: B1r = 4 isn't in the book\n",
    }
  })
}

test "no line of an image with two labels counts, and each is named once" with scenarios {
  with_book("A^2(-A2)", () => {
    input = "A1r = 1\nB1r = 1\nA1r = 1\nA1v = 2\nA2r = 1\nA1v = 3\nA2v = 3\n"
    expect run_command("rescan book -", input: input) == CommandResult {
      exit_code: 1,
      stdout: "A1r  no scan\n",
      stderr: """
        gatherings: line 1: A1r = 1 doesn't count, since 1 has two labels or more
        gatherings: line 2: B1r = 1 doesn't count, since 1 has two labels or more
        gatherings: line 5: A2r = 1 doesn't count, since 1 has two labels or more
        gatherings: line 6: A1v = 3 doesn't count, since 3 has two labels or more
        gatherings: line 7: A2v = 3 doesn't count, since 3 has two labels or more

        """,
    }
  })
}
