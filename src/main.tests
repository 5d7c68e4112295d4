// These tests run the real main on a simulated machine.
import sim
import server/scenarios { CommandResult, run_command, start_command, write_file }
import ./entries
import ./scan_helpers { Padding, PlainLine, Subject, nameless_advice, retake_message }

// Runs a test's commands with this formula in the file "book".
pub fn with_book(text: Str, scene: fn()) {
  scenarios.run(main, autostart: false, files: [("book", text)], scene)
}

pub const commands: List<Text> = [
  "count book", "draw book", "draw book scans", "insert book A1", "pages book scans",
  "rescan book scans", "tidy book",
]

// With these labels, rescan would have both a page and a stray to report.
pub fn run_each_command() -> CommandResult {
  write_file("scans", "A1r\nB1r\n")
  run_command(each(commands))
}

test "a missing file is named" with scenarios {
  with_book("A^2", () => {
    expect run_command(
      each("count x", "draw book x", "insert x A1", "pages book x", "rescan book x")
    ) == CommandResult { exit_code: 2, stderr: "gatherings: x: no such file or folder\n" }
  })
}

test "a wrong command line is refused" with scenarios {
  with_book("A^2", () => {
    outcome = run_command(each("weigh book", "count", "insert book", "pages book", "rescan book"))
    expect (outcome.exit_code, outcome.stdout) == (2, "")
  })
}

test "output that's lost isn't a success" with scenarios {
  with_book("A^2", () => {
    process = start_command("count book")
    process.close_output()
    expect process.wait_for_exit(1m) == 4
  })
}

test "a complete set of scans, in any order, needs nothing more" with scenarios {
  with_book("A^2(-A2, A1+1)", () => {
    expect run_command("rescan book -", input: "\u{feff}A1+1v\r\n\r\n A1r \r\nA01v\r\nA1+1r")
      == CommandResult {}
  })
}

test "spaces of any kind around a label are ignored" with scenarios {
  space = each(" ", "\t", "\u{b}", "\u{a0}", "\u{2009}", "\u{202f}", "\u{3000}")
  with_book("A^1", () => {
    expect run_command("rescan book -", input: "A1r{space}\n{space}\n{space}A1v\n")
      == CommandResult {}
  })
}

test "two lists that each begin with a byte-order mark can be joined" with scenarios {
  with_book("A^2", () => {
    expect run_command("rescan book -", input: "\u{feff}A1r\r\nA1v\r\n\u{feff}A2r\r\nA2v\r\n")
      == CommandResult {}
  })
}

test "a CR by itself ends a line of the scans" with scenarios {
  with_book("A^2\n", () => {
    expect run_command("rescan book -", input: "A1r\rA1v\rA2r\rA2v\r") == CommandResult {}
    expect run_command("rescan book -", input: "A1r\rA1v\r\nA2r\n\rA1v\r")
      == CommandResult { exit_code: 1, stdout: "A1v  2 scans (lines 2, 5)\nA2v  no scan\n" }
  })
}

test "a CR and an LF with a byte-order mark between them end two lines" with scenarios {
  with_book("A^1", () => {
    expect run_command("rescan book -", input: "A1r\rA1v\r\u{feff}\nA1v\n")
      == CommandResult { exit_code: 1, stdout: "A1v  2 scans (lines 2, 4)\n" }
  })
}

const not_utf8 = CommandResult {
  exit_code: 2,
  stderr: "gatherings: the list of scans is in UTF-16 or has a zero byte, so save it as UTF-8\n",
}

test "a list of scans in UTF-16 is refused" with scenarios {
  with_book("A^1\n", () => {
    write_file("scans", "A\u{0}1\u{0}r\u{0}\r\u{0}\n\u{0}A\u{0}1\u{0}v\u{0}\r\u{0}\n\u{0}")
    expect run_command("draw book scans") == not_utf8
  })
}

test "rescan asks for missing and doubled pages, and warns of strays" with scenarios {
  with_book("A^4(-A3)", () => {
    input = "A1r\nA1v\n\nA2r\nA2r\nA3r\nA3r\nA4r\nA5r\na4v\nspine\u{1b}\n"
    expect run_command("rescan book -", input: input) == CommandResult {
      exit_code: 1,
      stdout: "A2r  2 scans (lines 4, 5)\nA2v  no scan\nA4v  no scan\n",
      stderr: """
        gatherings: line 6: A3r is on a leaf recorded as lost
        gatherings: line 7: A3r is on a leaf recorded as lost
        gatherings: line 9: A5r isn't in the book
        gatherings: line 10: a4v isn't in the book
        gatherings: line 11: spine\u{fffd} isn't a label, such as A1r or A1+1v

        """,
    }
  })
}

test "labels that differ only in where a number ends are told apart" with scenarios {
  with_book("A^12(A1+1, -A11) 2A^1(-2A1) Ar^1", () => {
    scanned = [1, 2, 3, 4, 5, 6, 7, 8, 9, 10, 12].map(leaf => "A{leaf}r\nA{leaf}v\n").join("")
    expect run_command("rescan book -", input: scanned) == CommandResult {
      exit_code: 1,
      stdout: "A1+1r  no scan\nA1+1v  no scan\nAr1r   no scan\nAr1v   no scan\n",
    }
  })
}

type Fate = lost | kept
type Copies = Int where 0 <= it <= 2

test "rescan matches a plain model" (fates: [(Fate, Copies, Copies); 6]) with scenarios {
  var notes = "A1+^2", labels = List<Text>(), wanted = List<Text>(), has_stray = false
  for at, name in ["A1", "A1+1", "A1+2", "A2", "B1", "B2"] {
    (fate, fronts, backs) = fates[at]
    if fate == :lost { notes.add(", -{name}") }
    for (label, copies) in [("{name}r", fronts), ("{name}v", backs)] {
      for _ in 0..copies { labels.insert(Sim.below(labels.size + 1), label) }
      if fate == :kept and copies != 1 { wanted.push(label) }
      if fate == :lost and copies > 0 { has_stray = true }
    }
  }

  with_book("A-B^2({notes})", () => {
    outcome = run_command("rescan book -", input: labels.join("\n"))
    expect outcome.stdout.lines().map(line => "{line.cut(' ').0}") == wanted
    expect outcome.stderr.is_empty() == not has_stray
    expect outcome.exit_code == if wanted.is_empty() and not has_stray { 0 } else { 1 }
  })
}

table Ending | written: Str {
  lf         | "\n"
  cr_lf      | "\r\n"
  cr         | "\r"
}

data SavedList { has_mark: Bool, lines: List<(Padding, PlainLine, Padding, Ending)> }

test "how lists were saved and joined makes no difference" (lists: [SavedList; 3]) with scenarios {
  var joined = "", plain = ""
  for list in lists {
    if list.has_mark { joined.add(byte_order_mark) }
    for (ahead, line, behind, ending) in list.lines {
      joined.add("{ahead.written}{line.written()}{behind.written}")

      // An LF straight after a CR wouldn't end a line of its own.
      joined.add(if ending == :lf and joined.ends_with("\r") { "\r\n" } else { ending.written })
      plain.add("{line.written()}\n")
    }
  }

  with_book("A^2(-A2)", () => {
    for command in ["rescan book -", "draw book -", "pages book -"] {
      expect run_command(command, input: joined) == run_command(command, input: plain)
    }
  })
}

table Piece          | bytes: [u8] {
  label              | "A1r"
  line_end           | "\n"
  latin_1            | [0xe9]
  utf8_mark          | [0xef, 0xbb, 0xbf]
  little_endian_mark | [0xff, 0xfe]
  big_endian_mark    | [0xfe, 0xff]
  zero               | [0]
}

test "a list is refused just when it has the signs of UTF-16" (pieces: List<Piece>) with scenarios {
  list = pieces.flat_map(piece => piece.bytes)
  is_marked = pieces.first() is some(:little_endian_mark | :big_endian_mark)
  with_book("A^1", () => {
    write_file("scans", list)
    for (command, usual_code) in [("draw", 0), ("pages", 1), ("rescan", 1)] {
      outcome = run_command("{command} book scans")
      expect run_command("{command} book -", input: list) == outcome
      if is_marked or pieces.has(:zero) {
        expect outcome == not_utf8
      } else {
        expect outcome.exit_code == usual_code
        if list.utf8() is none { expect outcome.stderr.contains("isn't a label") }
      }
    }
  })
}

test "each command that reads scans names just the strays" (lines: List<PlainLine>) with scenarios {
  var strays = List<Text>()
  for at, line in lines {
    if line is :blank | :label(:front | :back) { continue }
    strays.push("line {at + 1}: {line.written()}")
  }

  with_book("A^2(-A2)", () => {
    for command in ["rescan book -", "draw book -", "pages book -"] {
      outcome = run_command(command, input: lines.map(line => line.written()).join("\n"))
      named = outcome.stderr.lines().map(line => "{line.cut_text(" is").0}")
      expect named == strays.map(stray => "gatherings: {stray}")
    }
  })
}

test "a named scan that's repeated is ignored, but a bare label isn't" with scenarios {
  with_book("A^2", () => {
    input = "A1r = 1.tif\nA01r=1.tif\nA1v\nA1v\nA2r = 3.tif\nA2r = 3.TIF\nB1r = 4\nB1r = 4\n"
    expect run_command("rescan book -", input: input) == CommandResult {
      exit_code: 1,
      stdout: "A1v  2 scans (lines 3, 4)\nA2r  2 scans (lines 5, 6)\nA2v  no scan\n",
      stderr: "gatherings: line 7: B1r = 4 isn't in the book\n",
    }
  })
}

test "a line of no known kind is a stray as a whole" with scenarios {
  with_book("A^2\n", () => {
    write_file(
      "scans",
      "A1r blurred\nA1v = my scan.tif\nA2r =\nA2v = 4.tif\ncover = 4.tif\n[] = 4.tif\n",
    )
    expect run_command("rescan book scans") == CommandResult {
      exit_code: 1,
      stdout: "A1r  no scan\nA1v  no scan\nA2r  no scan\n",
      stderr: """
        gatherings: line 1: A1r blurred isn't a label, such as A1r or A1+1v
        gatherings: line 2: A1v = my scan.tif isn't a label, such as A1r or A1+1v
        gatherings: line 3: A2r = isn't a label, such as A1r or A1+1v
        gatherings: line 5: cover = 4.tif isn't a label, such as A1r or A1+1v
        gatherings: line 6: [] = 4.tif isn't a label, such as A1r or A1+1v

        """,
    }
  })
}

test "no line of an image with two labels counts, and each is named once" with scenarios {
  with_book("A^2(-A2)", () => {
    input = "A1r = 1\nB1r = 1\nA1r = 1\nA1v = 2\nA2r = 1\nA1v = 3\nA2v = 3\n"
    expect run_command("rescan book -", input: input) == CommandResult {
      exit_code: 1,
      stdout: "A1r  no scan\n",
      stderr: """
        gatherings: line 1: A1r = 1 doesn't count, since 1 has two labels or more
        gatherings: line 2: B1r = 1 doesn't count, since 1 has two labels or more
        gatherings: line 5: A2r = 1 doesn't count, since 1 has two labels or more
        gatherings: line 6: A1v = 3 doesn't count, since 3 has two labels or more
        gatherings: line 7: A2v = 3 doesn't count, since 3 has two labels or more

        """,
    }
  })
}

test "a retake counts in place of a rejected image" with scenarios {
  with_book("A^2\n", () => {
    write_file(
      "scans",
      """
        A1r = 1.tif
        A1v = 2.tif
        A1r = 1.tif
        A2r = 3.tif
        reject 2.tif glare
        reject 3.tif
        A2r = 7.tif
        A2v = 4.tif
        A2v = 8.tif
        A2v = 9.tif
        reject 8.tif

        """,
    )
    expect run_command("draw book scans") == CommandResult {
      stdout: """
        Gathering A
        ┌───── A1  with A2  front: line 1  back: rejected (2.tif: glare)
        └───── A2  with A1  front: line 7  back: 2 scans (lines 8, 10)

        """,
    }
  })
}

test "the scans of a rejected image are never strays" with scenarios {
  with_book("A^2(-A2)\n", () => {
    write_file(
      "scans",
      """
        A1r = 1.tif
        A1v = 2.tif
        A2r = 3.tif
        B1r = 4.tif
        A1v = 3.tif
        reject 3.tif only a stub
        reject 4.tif another book

        """,
    )
    expect run_command("rescan book scans") == CommandResult {}
  })
}

test "rejecting a name that no scan has is one stray" with scenarios {
  with_book("A^1\n", () => {
    write_file(
      "scans",
      "A1r = 1.tif\nA1v = 2.tif\nreject 02.tif blurred\n" + each("", "reject 02.tif"),
    )
    expect run_command("rescan book scans") == CommandResult {
      exit_code: 1,
      stderr: "gatherings: line 3: reject 02.tif blurred rejects nothing, "
        + "since no scan has 02.tif as its name\n",
    }
  })
}

test "trying to reject a scan with no name tells the way out" with scenarios {
  (attempt, name) = each(("reject A1v", "A1v"), ("reject line 2", "line"))
  with_book("A^1\n", () => {
    write_file("scans", "A1r\nA1v\nA1v = 9.tif\n{attempt}\n")
    expect run_command("rescan book scans") == CommandResult {
      exit_code: 1,
      stdout: "A1v  2 scans (lines 2, 3)\n",
      stderr: "gatherings: line 4: {attempt} rejects nothing, "
        + "since no scan has {name} as its name{nameless_advice}\n",
    }

    write_file("scans", "A1r\nA1v = 9.tif\n")
    expect run_command("rescan book scans") == CommandResult {}
  })
}

test "a rejection that ran into the line before it is noticed" with scenarios {
  with_book("A^1\n", () => {
    write_file(
      "scans",
      "A1r = 1.tif\nA1v = 2.tif\nreject 1.tif blurredreject 2.tif cropped\nA1r = 3.tif\n",
    )
    expect run_command("pages book scans") == CommandResult {
      exit_code: 1,
      stdout: "1\tA1r\t3.tif\n2\tA1v\t2.tif\n",
      stderr: "gatherings: line 3: reject 1.tif blurredreject 2.tif cropped doesn't reject 2.tif, "
        + "so write one rejection to a line\n",
    }
  })
}

test "a second name is noticed, even in a second rejection of the first" with scenarios {
  with_book("A^1\n", () => {
    write_file("scans", "A1r = 1.tif\nA1v = 2.tif\nreject 1.tif\nA1r = 3.tif\nreject 1.tif 2.tif\n")
    expect run_command("rescan book scans") == CommandResult {
      exit_code: 1,
      stderr: "gatherings: line 5: reject 1.tif 2.tif doesn't reject 2.tif, "
        + "so write one rejection to a line\n",
    }
  })
}

test "a rejection that's already a stray is named once, but its repeat may be too" with scenarios {
  with_book("A^1", () => {
    input = "A1r = 1\nA1v = 2\nreject 9 2\nreject 9\nreject 9 2 reject 1\n"
    expect run_command("rescan book -", input: input) == CommandResult {
      exit_code: 1,
      stderr: """
        gatherings: line 3: reject 9 2 rejects nothing, since no scan has 9 as its name
        gatherings: line 5: reject 9 2 reject 1 doesn't reject 2, so write one rejection to a line

        """,
    }
  })
}

test "a reason may begin with a rejected image, or mention one that's in use" with scenarios {
  with_book("A^1\n", () => {
    write_file(
      "scans",
      """
        [cover] = 0.tif
        A1r = 1.tif
        A1v = 2.tif
        reject 1.tif 2.tif
        reject 2.tif
        reject 0.tif glare
        A1r = 3.tif
        A1v = 4.tif
        A1v = 5.tif
        reject 5.tif duplicate of 4.tif
        [ cover ] = 6.tif

        """,
    )
    expect run_command("pages book scans")
      == CommandResult { stdout: "1\tA1r\t3.tif\n2\tA1v\t4.tif\nextra\t[cover]\t6.tif\n" }
  })
}

const rejection_form = "since a rejection is \"reject\" in lower case and then a name, in UTF-8"

test "a rejection that can't be read says that it rejects nothing" with scenarios {
  (line, quoted) = each(
    (concat(["Reject 2.tif"]), "Reject 2.tif"),
    (concat(["reject 2.tif ab", [0xee], "m", [0xe9]]), "reject 2.tif ab\u{fffd}m\u{fffd}"),
  )
  with_book("A^1\n", () => {
    write_file("scans", concat(["A1r = 1.tif\nA1v = 2.tif\n", line, "\n"]))
    expect run_command("pages book scans") == CommandResult {
      exit_code: 1,
      stdout: "1\tA1r\t1.tif\n2\tA1v\t2.tif\n",
      stderr: "gatherings: line 3: {quoted} rejects nothing, {rejection_form}\n",
    }
  })
}

test "in a list with no names too, just the first word marks a failed rejection" with scenarios {
  with_book("A^1", () => {
    input = "A1r\nA1v\nREJECT\nrejected 1\nplease reject 1\nreject=1\nreject1r\n"
    expect run_command("rescan book -", input: input) == CommandResult {
      exit_code: 1,
      stderr: """
        gatherings: line 3: REJECT rejects nothing, {rejection_form}
        gatherings: line 4: rejected 1 isn't a label, such as A1r or A1+1v
        gatherings: line 5: please reject 1 isn't a label, such as A1r or A1+1v
        gatherings: line 6: reject=1 isn't a label, such as A1r or A1+1v
        gatherings: line 7: reject1r isn't in the book

        """,
    }
  })
}

// What may be typed after the word of a rejection, rightly or not.
table Scrap | bytes: [u8] {
  image     | "2.tif"
  space     | " "
  no_break  | "\u{a0}"
  equals    | "="
  reason    | " glare"
  latin_1   | [0xe9]
  control   | [0x1b]
}

type LetterIndex = Int where 0 <= it <= 5

test "a line that begins as a rejection either works or says that it doesn't" (
  ahead: Padding,
  has_mark: Bool,
  capitals: List<LetterIndex>,
  scraps: List<Scrap>,
) with scenarios {
  var word = copy "reject".bytes
  for at in capitals { word[at] = "REJECT"[at] }

  mark = if has_mark { byte_order_mark } else { "" }
  line = concat([mark, ahead.written, word, " ", scraps.flat_map(scrap => scrap.bytes)])
  with_book("A^1", () => {
    outcome = run_command("pages book -", input: concat(["A1r\nA1v = 2.tif\n", line]))
    is_still_given = outcome.stdout.contains("2.tif")
    expect outcome.exit_code == 1
    expect outcome.stderr.contains("rejects nothing") == is_still_given
    expect not outcome.stderr.contains("isn't a label")
    if entries.read(line) == :unreadable { expect outcome.stderr.ends_with("{rejection_form}\n") }
  })
}

test "a control character in a reason rejects the image, but isn't printed" with scenarios {
  with_book("A^1", () => {
    expect run_command("rescan book -", input: "A1r = 1\nA1v\nreject 1 \u{1b}[2J\n")
      == CommandResult { exit_code: 1, stdout: "A1r  rejected (1: \u{fffd}[2J)\n" }
  })
}

test "rescan gives a page's rejected images in the order of their scans" with scenarios {
  with_book("A^2\n", () => {
    write_file(
      "scans",
      """
        [front cover] = 00.tif
        A1r = 01.tif
        A1v = 02.tif
        A2r=03.tif
        reject 13.tif thumb \t in view
        reject 02.tif out of focus
        reject 03.tif
        A2r = 13.tif
        reject 02.tif too dark

        """,
    )
    expect run_command("rescan book scans") == CommandResult {
      exit_code: 1,
      stdout: """
        A1v  rejected (02.tif: out of focus)
        A2r  rejected (03.tif; 13.tif: thumb in view)
        A2v  no scan

        """,
    }
  })
}

test "an extra is a stray only if its image has two labels" with scenarios {
  with_book("A^1", () => {
    input = "A1r\nA1v\n[a b] = 1\n[a  b] = 1\n[a b] = 2\n[c] = 3\nreject 3\n"
    expect run_command("rescan book -", input: input)
      == CommandResult { exit_code: 1, stderr: retake_message("[c]") }
    expect run_command("rescan book -", input: input + "[c] = 4\n") == CommandResult {}
    expect run_command("rescan book -", input: input + "[A b] = 2\n") == CommandResult {
      exit_code: 1,
      stderr: """
        gatherings: line 5: [a b] = 2 doesn't count, since 2 has two labels or more
        gatherings: line 8: [A b] = 2 doesn't count, since 2 has two labels or more

        """
        + retake_message("[c]"),
    }
  })
}

test "rescan asks for a rejected cover" with scenarios {
  with_book("A^1\n", () => {
    write_file("scans", "[front cover] = 1.tif\nA1r = 2.tif\nA1v = 3.tif\nreject 1.tif glare\n")
    expect run_command("rescan book scans")
      == CommandResult { exit_code: 1, stderr: retake_message("[front cover]") }
  })
}

test "pages asks for an extra whose new image reuses a rejected name" with scenarios {
  with_book("A^1\n", () => {
    write_file(
      "scans",
      """
        A1r = 1.tif
        A1v = 2.tif
        reject 1.tif blurred
        A1r = 3.tif
        [ back  cover ] = 1.tif
        [spine] = 4.tif

        """,
    )
    expect run_command("pages book scans") == CommandResult {
      exit_code: 1,
      stdout: "1\tA1r\t3.tif\n2\tA1v\t2.tif\nextra\t[spine]\t4.tif\n",
      stderr: retake_message("[back cover]"),
    }
  })
}

test "draw asks for a rejected extra, but exits with 0" with scenarios {
  with_book("A^1\n", () => {
    write_file("scans", "reject 1.tif\n[spine] = 1.tif\nA1r = 2.tif\nA1v = 3.tif\n")
    expect run_command("draw book scans") == CommandResult {
      stdout: "Gathering A\n ─── A1  single  front: line 3  back: line 4\n",
      stderr: retake_message("[spine]"),
    }
  })
}

test "labels to retake follow the strays, once each, by their first lines" with scenarios {
  with_book("A^1(-A1)", () => {
    input =
      "[z] = 1\n[a\u{1b}] = 2\n[z] = 3\n[a\u{1b}] = 4\nreject 2\nreject 3\nreject 4\n[y] = 1\n"
    expect run_command("rescan book -", input: input) == CommandResult {
      exit_code: 1,
      stderr: "gatherings: line 1: [z] = 1 doesn't count, since 1 has two labels or more\n"
        + "gatherings: line 8: [y] = 1 doesn't count, since 1 has two labels or more\n"
        + retake_message("[z]")
        + retake_message("[a\u{fffd}]"),
    }
  })
}

test "pages lists each surviving page's image, and then the extras" with scenarios {
  with_book("pi^1 A^2(A1+1, -A1)\n", () => {
    write_file(
      "scans",
      """
        [ front  cover ] = 00.tif
        [target] = t1.tif
        pi1r = 01.tif
        pi1v = 02.tif
        A1+1r = 03.tif
        A1+1v = 04.tif
        A2r = 05.tif
        A2v = 06.tif
        reject 03.tif cropped
        [target] = t2.tif
        A1+1r = retakes/03.tif
        [target] = t1.tif

        """,
    )
    expect run_command("pages book scans") == CommandResult {
      stdout: """
        1\tpi1r\t01.tif
        2\tpi1v\t02.tif
        3\tA1+1r\tretakes/03.tif
        4\tA1+1v\t04.tif
        5\tA2r\t05.tif
        6\tA2v\t06.tif
        extra\t[front cover]\t00.tif
        extra\t[target]\tt1.tif
        extra\t[target]\tt2.tif

        """,
    }
  })
}

test "pages prints the whole list when some need rescanning" with scenarios {
  with_book("A^2\n", () => {
    input = "A2v = d.tif\n\nA1r\nA1v = b.tif\nA1v\nA02v = d.tif\n[spine] = s.tif\nreject s.tif\n"
    expect run_command("pages book -", input: input) == CommandResult {
      exit_code: 1,
      stdout: """
        1\tA1r\tline 3
        2\tA1v\tneeds rescanning
        3\tA2r\tneeds rescanning
        4\tA2v\td.tif

        """,
      stderr: retake_message("[spine]"),
    }
  })
}

test "pages gives no image that has two labels" with scenarios {
  with_book("A^2\n", () => {
    write_file(
      "scans",
      """
        A1r = 1.tif
        A1v = 1.tif
        A2r = 3.tif
        [cover] = 3.tif
        A2v = 4.tif
        A1v = 1.TIF
        B1r = 4.tif

        """,
    )
    outcome = run_command("pages book scans")
    expect outcome.exit_code == 1
    expect outcome.stdout == """
      1\tA1r\tneeds rescanning
      2\tA1v\t1.TIF
      3\tA2r\tneeds rescanning
      4\tA2v\tneeds rescanning

      """
    expect outcome.stderr.count("two labels") == 6
  })
}

test "pages prints a name exactly, and a label without its control characters" with scenarios {
  with_book("A^1(-A1)", () => {
    expect run_command("pages book -", input: "[a\u{1b}\tb] = \u{200f}7.tif\n")
      == CommandResult { stdout: "extra\t[a\u{fffd} b]\t\u{200f}7.tif\n" }
  })
}

type Image = a | b | c | d | e

table Remark | written: Str   | shown: Str    | ends_in_reject: Bool {
  glare      | " glare"       | "glare"       | false
  dark       | "\ttoo  dark " | "too dark"    | false
  keyword    | "\u{a0}reject" | "reject"      | true
  run_in     | " glarereject" | "glarereject" | true
  past       | " rejected"    | "rejected"    | false
  capital    | " Reject"      | "Reject"      | false
  near_name  | " a,"          | "a,"          | false
}

type Phrase = remark(Remark) | name(Image)
type Reason = List<Phrase> where it.size <= 4

fn Phrase.written(self) -> Text {
  match self {
    :remark(remark) => remark.written
    :name(image) => " {image.name}"
  }
}

fn Phrase.shown(self) -> Text {
  match self {
    :remark(remark) => remark.shown
    :name(image) => image.name
  }
}

type Step = bare(Subject) | named(Subject, Image, is_respelled: Bool) | reject(Image, Reason) | gap

fn Step.written(self) -> Text {
  match self {
    :bare(subject) => subject.label
    :named(subject, image, false) => "{subject.label} = {image.name}"
    :named(subject, image, true) => "{subject.respelled}={image.name}"
    :reject(image, reason) => "reject {image.name}{reason.map(part => part.written()).join("")}"
    :gap => ""
  }
}

fn Step.repeats(self, earlier: Step) -> Bool {
  match (self, earlier) {
    (:named(subject, image, _), :named(other, name, _)) => subject == other and image == name
    (:reject(image, _), :reject(name, _)) => image == name
    else => false
  }
}

fn is_named(steps: [Step], image: Image) -> Bool {
  steps.any(step => step is :named(_, name, _) and name == image)
}

fn is_in_use(steps: [Step], image: Image) -> Bool {
  is_named(steps, image) and not steps.any(step => step is :reject(name, _) and name == image)
}

// The names that begin the reason, or follow a word that ends in "reject".
fn slips(reason: Reason) -> List<Image> {
  var found = List<Image>(), is_cued = true
  for part in reason {
    if is_cued and part is :name(image) { found.push(image) }
    is_cued = part is :remark(remark) and remark.ends_in_reject
  }

  found
}

// `given` is what pages would print for the image. A stray has some words from its message.
data Counted { line: Int, subject: Subject, given: Text }

data Model {
  counted: List<Counted> = [],
  rejected: List<(Subject, Text)> = [],
  strays: List<(Int, Text)> = [],
  to_retake: List<Subject> = [],
}

fn Model.of(steps: [Step]) -> Model {
  has_nameless = steps.any(step => step is :bare(:front | :back | :lost | :elsewhere))
  var model = Model {}
  for at, step in steps {
    line = at + 1
    is_repeat = steps[..at].any(earlier => step.repeats(earlier))
    if is_repeat and step is not :reject(_, _) { continue }
    match step {
      :gap => {}
      :bare(:cover | :spine) => model.strays.push((line, "isn't a label"))
      :bare(subject) => model.add(Counted { line, subject, given: "line {line}" })
      :reject(image, reason) => if not is_repeat and not is_named(steps, image) {
        advice = if has_nameless { nameless_advice } else { "" }
        model.strays.push((line, "no scan has {image.name} as its name{advice}"))
      } else if slips(reason).first_where(other => is_in_use(steps, other)) is some(missed) {
        model.strays.push((line, "doesn't reject {missed.name}, so write one rejection"))
      }
      :named(subject, image, _) => {
        rejection = steps.first_where(other => other is :reject(name, _) and name == image)
        if rejection is some(:reject(_, reason)) {
          why = reason.map(part => part.shown()).join(" ")
          model.rejected.push(
            (subject, "{image.name}{if why.is_empty() { "" } else { ": " }}{why}")
          )
        } else if steps.any(
          other => other is :named(of, name, _) and name == image and of != subject
        ) {
          model.strays.push((line, "{image.name} has two labels"))
        } else {
          model.add(Counted { line, subject, given: image.name })
        }
      }
    }
  }

  for step in steps {
    if step is :named(subject, _, _)
        and subject is :cover | :spine
        and model.rejected.any(image => image.0 == subject)
        and not model.counted.any(scan => scan.subject == subject) {
      model.to_retake.push_unique(subject)
    }
  }

  model
}

fn Model.add(edit self, take scan: Counted) {
  match scan.subject {
    :lost => @strays.push((scan.line, "recorded as lost"))
    :elsewhere => @strays.push((scan.line, "isn't in the book"))
    :front | :back | :cover | :spine => @counted.push(scan)
  }
}

fn Model.status(self, page: Subject) -> Text {
  lines = @counted.filter(scan => scan.subject == page).map(scan => "{scan.line}")
  rejected = @rejected.filter(image => image.0 == page).map(image => image.1)
  if lines.size > 1 { return "{lines.size} scans (lines {lines.join(", ")})" }
  if lines.size == 1 { return "line {lines[0]}" }
  if rejected.is_empty() { "no scan" } else { "rejected ({rejected.join("; ")})" }
}

fn expect_as_modeled(steps: [Step]) {
  model = Model.of(steps)
  var requests = "", pages = ""
  for at, page in [Subject.front, :back] {
    own = model.counted.filter(scan => scan.subject == page)
    if own.size != 1 { requests.add("{page.label}  {model.status(page)}\n") }
    given: Text = if own is [only] { only.given } else { "needs rescanning" }
    pages.add("{at + 1}\t{page.label}\t{given}\n")
  }

  for scan in model.counted {
    if scan.subject is :cover | :spine { pages.add("extra\t{scan.subject.label}\t{scan.given}\n") }
  }

  with_book("A^2(-A2)", () => {
    write_file("scans", steps.map(step => step.written()).join("\n"))
    outcome = run_command("rescan book scans")
    expect outcome.stdout == requests
    is_complete = requests.is_empty() and model.strays.is_empty() and model.to_retake.is_empty()
    expect outcome.exit_code == if is_complete { 0 } else { 1 }

    messages = outcome.stderr.lines()
    expect messages.size == model.strays.size + model.to_retake.size
    expect outcome.stderr.ends_with(
      model.to_retake.map(extra => retake_message(extra.label)).join("")
    )
    for at, (line, words) in model.strays {
      expect messages[at].starts_with("gatherings: line {line}: ") and messages[at].contains(words)
      expect messages[at].contains("delete its line") == words.contains("delete its line")
    }

    expect run_command("pages book scans") == CommandResult { ..outcome, stdout: pages }

    drawn = run_command("draw book scans")
    expect (drawn.exit_code, drawn.stderr) == (0, outcome.stderr)
    expect drawn.stdout.contains("front: {model.status(:front)}  back: {model.status(:back)}\n")
  })
}

test "each command counts the scans that the model does" (steps: List<Step>) with scenarios {
  expect_as_modeled(steps)
}

type Rejections = List<(Image, Reason)> where 1 <= it.size <= 3

fn rejecting(rejections: Rejections) -> List<Step> {
  rejections.map(((image, reason)) => Step.reject(image, reason))
}

// Until something is rejected, every image counts and nothing is wrong.
fn complete_list() -> List<Step> {
  extras =
    Image.all.map(image => Step.named(if image is :a | :e { :spine } else { :cover }, image, false))
  [Step.bare(:front), :bare(:back)] + extras
}

test "rejections in a complete list match the model" (rejections: Rejections) with scenarios {
  expect_as_modeled(complete_list() + rejecting(rejections))
}

test "joining two lists never loses a rejection unnoticed" (
  first: Rejections,
  second: Rejections,
  has_mark: Bool,
) with scenarios {
  lists = [complete_list() + rejecting(first), rejecting(second)].map(
    steps => steps.map(step => step.written()).join("\n")
  )
  with_book("A^2(-A2)", () => {
    joined = lists.join(if has_mark { byte_order_mark } else { "" })
    outcome = run_command("pages book -", input: joined)
    for (image, _) in first + second {
      if outcome.stdout.contains("\t{image.name}\n") {
        expect outcome.exit_code == 1 and not outcome.stderr.is_empty()
      }
    }
  })
}

test "rescan asks for an inserted leaf's page, and never for a lost leaf's" with scenarios {
  with_book("A^2(A1+1, -A2)\n", () => {
    write_file("scans", "A1r\nA2r\nA1+01v\n")
    expect run_command("rescan book scans") == CommandResult {
      exit_code: 1,
      stdout: "A1v    no scan\nA1+1r  no scan\n",
      stderr: "gatherings: line 2: A2r is on a leaf recorded as lost\n",
    }
  })
}

test "extras that share an image are strays, and don't need retaking" with scenarios {
  with_book("A^1\n", () => {
    write_file("scans", "A1r = 1\nA1v = 2\n[spine] = 3\n[edge] = 3\n[edge] = 4\n")
    expect run_command("pages book scans") == CommandResult {
      exit_code: 1,
      stdout: "1\tA1r\t1\n2\tA1v\t2\nextra\t[edge]\t4\n",
      stderr: """
        gatherings: line 3: [spine] = 3 doesn't count, since 3 has two labels or more
        gatherings: line 4: [edge] = 3 doesn't count, since 3 has two labels or more

        """,
    }
  })
}

test "a rejected image with two labels is given as rejected for both pages" with scenarios {
  with_book("A^1\n", () => {
    input = "A1r = 1\nA1v = 1\n[cover] = 2\nreject 1 glare\nreject 9\nreject 9 2\n"
    expect run_command("rescan book -", input: input) == CommandResult {
      exit_code: 1,
      stdout: "A1r  rejected (1: glare)\nA1v  rejected (1: glare)\n",
      stderr: """
        gatherings: line 5: reject 9 rejects nothing, since no scan has 9 as its name
        gatherings: line 6: reject 9 2 doesn't reject 2, so write one rejection to a line

        """,
    }
  })
}

test "pages prints no byte-order mark or odd space from the list" with scenarios {
  with_book("A^1\n", () => {
    input = "\u{feff}A1r\r\n\u{feff}[scale  = 1:1]=s.tif\r\nA1v\u{a0}=\u{a0}v.tif"
    expect run_command("pages book -", input: input)
      == CommandResult { stdout: "1\tA1r\tline 1\n2\tA1v\tv.tif\nextra\t[scale = 1:1]\ts.tif\n" }
  })
}
