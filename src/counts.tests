import server/scenarios { CommandResult, run_command }
import ./formula
import ./helpers { one_edit_away }
import ./main { run_each_command, with_book }

fn complaint(ours: Str, theirs: Str) -> Text {
  volume = Book.of(formula.read(ours))
  check(volume, theirs) catch e { return e.message }
  "none"
}

test "the first difference is named" {
  expect complaint("A-C^4", "A^4 B^4 C^4") == "none"
  expect complaint("A-C^4(-B1)", "A-C^4(-C1)")
    == "the old reader counts B as 4 + 0 inserted - 0 lost = 4, "
      + "but the new one counts B as 4 + 0 inserted - 1 lost = 3"
  expect complaint("A^4", "A-B^4").ends_with("the new one counts no more gatherings")
  expect complaint("A^4", "A^3")
    == "the old reader refuses this formula: FormulaError: A can't be folded from 3 leaves"
}

// Every text that's one edit away from a formula with each part of the shorthand.
test "the two readers accept the same formulas, and count them alike" {
  sample = "*^1 Z-2B^4 (-Z1,Z4+2, 2A0+^2, -2A0+2 )\nb^2"
  for text in one_edit_away(sample, "0123459AJZb*-+^(), \n\u{c}\u{663}") {
    ours: List<LeafCount> = Book.of(formula.read(text)).leaf_counts() catch _ { [] }
    theirs: List<LeafCount> = OldReader.leaf_counts(text) catch _ { [] }
    expect (text, ours) == (text, theirs)
  }
}

// In a stack of paper, s stands for a note of single leaves, and f for a folded one.
table Note | written: Str | paper: Str {
  one      | "+1"         | "s"
  two      | "+2"         | "s"
  sheet    | "+^2"        | "f"
}

type Place = Int where 0 <= it <= 2
type Notes = List<(Place, Note, Bool)> where it.size <= 8

test "each reader accepts a stack of single leaves just when it has one note" (notes: Notes) {
  places = ["A0", "A1", "B1"]
  var written = "-B8", stacks: List<Text> = ["", "", ""]
  for at, (place, note, has_loss) in notes {
    written.add(", {places[place]}{note.written}")
    if has_loss { written.add(", -A{at + 1}") }
    stacks[place].add(note.paper)
  }

  text = "A-B^8({written})"
  if stacks.any(stack => stack.contains("ss")) {
    expect Book.of(formula.read(text)) fails _
    expect OldReader.leaf_counts(text) fails _
  } else {
    expect complaint(text, text) == "none"
  }
}

type Few = Int where 0 <= it <= 3

// A gathering that's close to its limit.
data Thick { fewer_sheets: Few, singles: Few, has_sheet: Bool, has_loss: Bool }

test "each reader accepts a book just when it's within the limits" (thick: [Thick; 2], loose: Few) {
  var text = "A-2P^500", sizes = List.filled(38, 500)
  for at, name in ["*", "pi"] {
    Thick { fewer_sheets, singles, has_sheet, has_loss } = thick[at]
    text.add(" {name}^{500 - 2 * fewer_sheets}({name}0+{singles + 1}")
    if has_sheet { text.add(", {name}7+^2") }
    text.add(if has_loss { ", -{name}1, -{name}0+1)" } else { ")" })
    sizes.push(500 - 2 * fewer_sheets + singles + 1 + if has_sheet { 2 } else { 0 })
  }

  text.add(" a-{["b", "c", "d", "e"][loose]}^1")
  var passed = List<Text>()
  if sizes.any(size => size > 500) { passed.push("500") }
  if sizes.sum() + loose + 2 > 20_000 { passed.push("20000") }

  descriptions = formula.read(text)
  ours = {
    _ = Book.of(descriptions)
    "accepted"
  } catch e {
    e.message()
  }

  theirs = {
    _ = OldReader.leaf_counts(text)
    "accepted"
  } catch e {
    e.message
  }

  for answer in [ours, theirs] {
    expect if passed.is_empty() {
      answer == "accepted"
    } else {
      passed.any(limit => answer.contains(limit))
    }
  }
}

test "count prints a row for each gathering" with scenarios {
  with_book("\u{feff}pi^1 A-B^8(-A3, B4+2, B8+^2, -B4+1)\r\n", () => {
    expect run_command("count book") == CommandResult {
      stdout: """
        gathering  original  inserted  lost  surviving
        pi                1         0     0          1
        A                 8         0     1          7
        B                 8         4     1         11
        all              17         4     2         19

        """,
    }
  })
}

test "count follows a run into the next round" with scenarios {
  with_book("\u{feff}*^2 Z-2A^4(-Z2, 2A0+1, 2A2+^2, -2A2+2)\r\n", () => {
    expect run_command("count book") == CommandResult {
      stdout: """
        gathering  original  inserted  lost  surviving
        *                 2         0     0          2
        Z                 4         0     1          3
        2A                4         3     1          6
        all              10         3     2         11

        """,
    }
  })
}

test "nothing is reported when the readers disagree" with scenarios {
  with_book("A^2", () => {
    OldReader.leaf_counts.answer_next([])
    expect run_each_command() == CommandResult {
      exit_code: 3,
      stderr: "gatherings: book: the old reader counts no more gatherings, "
        + "but the new one counts A as 2 + 0 inserted - 0 lost = 2\n",
    }
  })
}

test "nothing is reported when the readers differ in just one thing" with scenarios {
  ours = LeafCount { signature: "A", original: 2, inserted: 0, lost: 0, surviving: 2 }
  (theirs, words) = each(
    (LeafCount { ..ours, signature: "B" }, "B as 2 + 0 inserted - 0 lost = 2"),
    (LeafCount { ..ours, original: 4 }, "A as 4 + 0 inserted - 0 lost = 2"),
    (LeafCount { ..ours, inserted: 1 }, "A as 2 + 1 inserted - 0 lost = 2"),
    (LeafCount { ..ours, lost: 1 }, "A as 2 + 0 inserted - 1 lost = 2"),
    (LeafCount { ..ours, surviving: 1 }, "A as 2 + 0 inserted - 0 lost = 1"),
  )
  with_book("A^2", () => {
    OldReader.leaf_counts.answer_next([theirs])
    expect run_each_command() == CommandResult {
      exit_code: 3,
      stderr: "gatherings: book: the old reader counts {words}, "
        + "but the new one counts A as 2 + 0 inserted - 0 lost = 2\n",
    }
  })
}

test "nothing is reported when only the old reader refuses the formula" with scenarios {
  // Python won't convert so many digits.
  with_book("A^{"0".repeat(5000)}2", () => {
    outcome = run_each_command()
    expect (outcome.exit_code, outcome.stdout, outcome.stderr.lines().size) == (3, "", 1)
    expect outcome.stderr.starts_with("gatherings: book: the old reader refuses this formula: ")
  })
}
