// What a rejection does, and what's said about one that doesn't do what it was meant to.
import server/scenarios { CommandResult, run_command, write_file }
import ./encoding { byte_order_mark }
import ./entries
import ./main { with_book }
import ./scan_helpers { Padding, nameless_advice }

const rejection_form = "since a rejection is \"reject\" in lower case and then a name, in UTF-8"

test "a retake counts in place of a rejected image" with scenarios {
  with_book("A^2\n", () => {
    write_file(
      "scans",
      """
        A1r = 1.tif
        A1v = 2.tif
        A1r = 1.tif
        A2r = 3.tif
        reject 2.tif glare
        reject 3.tif
        A2r = 7.tif
        A2v = 4.tif
        A2v = 8.tif
        A2v = 9.tif
        reject 8.tif

        """,
    )
    expect run_command("draw book scans") == CommandResult {
      stdout: """
        Gathering A
        ┌───── A1  with A2  front: line 1  back: rejected (2.tif: glare)
        └───── A2  with A1  front: line 7  back: 2 scans (lines 8, 10)

        """,
    }
  })
}

test "the scans of a rejected image are never strays" with scenarios {
  with_book("A^2(-A2)\n", () => {
    write_file(
      "scans",
      """
        A1r = 1.tif
        A1v = 2.tif
        A2r = 3.tif
        B1r = 4.tif
        A1v = 3.tif
        reject 3.tif only a stub
        reject 4.tif another book

        """,
    )
    expect run_command("rescan book scans") == CommandResult {}
  })
}

test "rescan gives a page's rejected images in the order of their scans" with scenarios {
  with_book("A^2\n", () => {
    write_file(
      "scans",
      """
        [front cover] = 00.tif
        A1r = 01.tif
        A1v = 02.tif
        A2r=03.tif
        reject 13.tif thumb \t in view
        reject 02.tif out of focus
        reject 03.tif
        A2r = 13.tif
        reject 02.tif too dark

        """,
    )
    expect run_command("rescan book scans") == CommandResult {
      exit_code: 1,
      stdout: """
        A1v  rejected (02.tif: out of focus)
        A2r  rejected (03.tif; 13.tif: thumb in view)
        A2v  no scan

        """,
    }
  })
}

test "a rejected image with two labels is given as rejected for both pages" with scenarios {
  with_book("A^1\n", () => {
    input = "A1r = 1\nA1v = 1\n[cover] = 2\nreject 1 glare\nreject 9\nreject 9 2\n"
    expect run_command("rescan book -", input: input) == CommandResult {
      exit_code: 1,
      stdout: "A1r  rejected (1: glare)\nA1v  rejected (1: glare)\n",
      stderr: """
        gatherings: line 5: reject 9 rejects nothing, since no scan has 9 as its name
        gatherings: line 6: reject 9 2 doesn't reject 2, so write one rejection to a line

        """,
    }
  })
}

test "a control character in a reason rejects the image, but isn't printed" with scenarios {
  with_book("A^1", () => {
    expect run_command("rescan book -", input: "A1r = 1\nA1v\nreject 1 \u{1b}[2J\n")
      == CommandResult { exit_code: 1, stdout: "A1r  rejected (1: \u{fffd}[2J)\n" }
  })
}

test "rejecting a name that no scan has is one stray" with scenarios {
  with_book("A^1\n", () => {
    write_file(
      "scans",
      "A1r = 1.tif\nA1v = 2.tif\nreject 02.tif blurred\n" + each("", "reject 02.tif"),
    )
    expect run_command("rescan book scans") == CommandResult {
      exit_code: 1,
      stderr: "gatherings: line 3: reject 02.tif blurred rejects nothing, "
        + "since no scan has 02.tif as its name\n",
    }
  })
}

test "trying to reject a scan with no name tells the way out" with scenarios {
  (attempt, name) = each(("reject A1v", "A1v"), ("reject line 2", "line"))
  with_book("A^1\n", () => {
    write_file("scans", "A1r\nA1v\nA1v = 9.tif\n{attempt}\n")
    expect run_command("rescan book scans") == CommandResult {
      exit_code: 1,
      stdout: "A1v  2 scans (lines 2, 3)\n",
      stderr: "gatherings: line 4: {attempt} rejects nothing, "
        + "since no scan has {name} as its name{nameless_advice}\n",
    }

    write_file("scans", "A1r\nA1v = 9.tif\n")
    expect run_command("rescan book scans") == CommandResult {}
  })
}

test "a rejection that ran into the line before it is noticed" with scenarios {
  with_book("A^1\n", () => {
    write_file(
      "scans",
      "A1r = 1.tif\nA1v = 2.tif\nreject 1.tif blurredreject 2.tif cropped\nA1r = 3.tif\n",
    )
    expect run_command("pages book scans") == CommandResult {
      exit_code: 1,
      stdout: "1\tA1r\t3.tif\n2\tA1v\t2.tif\n",
      stderr: "gatherings: line 3: reject 1.tif blurredreject 2.tif cropped doesn't reject 2.tif, "
        + "so write one rejection to a line\n",
    }
  })
}

test "a second name is noticed, even in a second rejection of the first" with scenarios {
  with_book("A^1\n", () => {
    write_file("scans", "A1r = 1.tif\nA1v = 2.tif\nreject 1.tif\nA1r = 3.tif\nreject 1.tif 2.tif\n")
    expect run_command("rescan book scans") == CommandResult {
      exit_code: 1,
      stderr: "gatherings: line 5: reject 1.tif 2.tif doesn't reject 2.tif, "
        + "so write one rejection to a line\n",
    }
  })
}

test "a rejection that's already a stray is named once, but its repeat may be too" with scenarios {
  with_book("A^1", () => {
    input = "A1r = 1\nA1v = 2\nreject 9 2\nreject 9\nreject 9 2 reject 1\n"
    expect run_command("rescan book -", input: input) == CommandResult {
      exit_code: 1,
      stderr: """
        gatherings: line 3: reject 9 2 rejects nothing, since no scan has 9 as its name
        gatherings: line 5: reject 9 2 reject 1 doesn't reject 2, so write one rejection to a line

        """,
    }
  })
}

test "a reason may begin with a rejected image, or mention one that's in use" with scenarios {
  with_book("A^1\n", () => {
    write_file(
      "scans",
      """
        [cover] = 0.tif
        A1r = 1.tif
        A1v = 2.tif
        reject 1.tif 2.tif
        reject 2.tif
        reject 0.tif glare
        A1r = 3.tif
        A1v = 4.tif
        A1v = 5.tif
        reject 5.tif duplicate of 4.tif
        [ cover ] = 6.tif

        """,
    )
    expect run_command("pages book scans")
      == CommandResult { stdout: "1\tA1r\t3.tif\n2\tA1v\t4.tif\nextra\t[cover]\t6.tif\n" }
  })
}

test "a rejection that can't be read says that it rejects nothing" with scenarios {
  (line, quoted) = each(
    (concat(["Reject 2.tif"]), "Reject 2.tif"),
    (concat(["reject 2.tif ab", [0xee], "m", [0xe9]]), "reject 2.tif ab\u{fffd}m\u{fffd}"),
  )
  with_book("A^1\n", () => {
    write_file("scans", concat(["A1r = 1.tif\nA1v = 2.tif\n", line, "\n"]))
    expect run_command("pages book scans") == CommandResult {
      exit_code: 1,
      stdout: "1\tA1r\t1.tif\n2\tA1v\t2.tif\n",
      stderr: "gatherings: line 3: {quoted} rejects nothing, {rejection_form}\n",
    }
  })
}

test "in a list with no names too, just the first word marks a failed rejection" with scenarios {
  with_book("A^1", () => {
    input = "A1r\nA1v\nREJECT\nrejected 1\nplease reject 1\nreject=1\nreject1r\n"
    expect run_command("rescan book -", input: input) == CommandResult {
      exit_code: 1,
      stderr: """
        gatherings: line 3: REJECT rejects nothing, {rejection_form}
        gatherings: line 4: rejected 1 isn't a label, such as A1r or A1+1v
        gatherings: line 5: please reject 1 isn't a label, such as A1r or A1+1v
        gatherings: line 6: reject=1 isn't a label, such as A1r or A1+1v
        gatherings: line 7: reject1r isn't in the book

        """,
    }
  })
}

// What may be typed after the word of a rejection, rightly or not.
table Scrap | bytes: [u8] {
  image     | "2.tif"
  space     | " "
  no_break  | "\u{a0}"
  equals    | "="
  reason    | " glare"
  latin_1   | [0xe9]
  control   | [0x1b]
}

type LetterIndex = Int where 0 <= it <= 5

test "a line that begins as a rejection either works or says that it doesn't" (
  ahead: Padding,
  has_mark: Bool,
  capitals: List<LetterIndex>,
  scraps: List<Scrap>,
) with scenarios {
  var word = copy "reject".bytes
  for at in capitals { word[at] = "REJECT"[at] }

  mark = if has_mark { byte_order_mark } else { "" }
  line = concat([mark, ahead.written, word, " ", scraps.flat_map(scrap => scrap.bytes)])
  with_book("A^1", () => {
    outcome = run_command("pages book -", input: concat(["A1r\nA1v = 2.tif\n", line]))
    is_still_given = outcome.stdout.contains("2.tif")
    expect outcome.exit_code == 1
    expect outcome.stderr.contains("rejects nothing") == is_still_given
    expect not outcome.stderr.contains("isn't a label")
    if entries.read(line) == :unreadable { expect outcome.stderr.ends_with("{rejection_form}\n") }
  })
}
