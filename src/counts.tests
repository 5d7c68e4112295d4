import ./formula
import ./helpers { one_edit_away }

fn complaint(ours: Str, theirs: Str) -> Text {
  volume = Book.of(formula.read(ours))
  check(volume, theirs) catch e { return e.message }
  "none"
}

test "the first difference is named" {
  expect complaint("A-C^4", "A^4 B^4 C^4") == "none"
  expect complaint("A-C^4(-B1)", "A-C^4(-C1)")
    == "the old reader counts B as 4 + 0 inserted - 0 lost = 4, "
      + "but the new one counts B as 4 + 0 inserted - 1 lost = 3"
  expect complaint("A^4", "A-B^4").ends_with("the new one counts no more gatherings")
  expect complaint("A^4", "A^3")
    == "the old reader refuses this formula: FormulaError: A can't be folded from 3 leaves"
}

// Every text that's one edit away from a formula with each part of the shorthand.
test "the two readers accept the same formulas, and count them alike" {
  sample = "*^1 Z-2B^4 (-Z1,Z4+2, 2A0+^2, -2A0+2 )\nb^2"
  for text in one_edit_away(sample, "0123459AJZb*-+^(), \n\u{c}\u{663}") {
    ours: List<LeafCount> = Book.of(formula.read(text)).leaf_counts() catch _ { [] }
    theirs: List<LeafCount> = OldReader.leaf_counts(text) catch _ { [] }
    expect (text, ours) == (text, theirs)
  }
}

// In a stack of paper, s stands for a note of single leaves, and f for a folded one.
table Note | written: Str | paper: Str {
  one      | "+1"         | "s"
  two      | "+2"         | "s"
  sheet    | "+^2"        | "f"
}

type Place = Int where 0 <= it <= 2
type Notes = List<(Place, Note, Bool)> where it.size <= 8

test "each reader accepts a stack of single leaves just when it has one note" (notes: Notes) {
  places = ["A0", "A1", "B1"]
  var written = "-B8", stacks: List<Text> = ["", "", ""]
  for at, (place, note, has_loss) in notes {
    written.add(", {places[place]}{note.written}")
    if has_loss { written.add(", -A{at + 1}") }
    stacks[place].add(note.paper)
  }

  text = "A-B^8({written})"
  if stacks.any(stack => stack.contains("ss")) {
    expect Book.of(formula.read(text)) fails _
    expect OldReader.leaf_counts(text) fails _
  } else {
    expect complaint(text, text) == "none"
  }
}

type Few = Int where 0 <= it <= 3

// A gathering that's close to its limit.
data Thick { fewer_sheets: Few, singles: Few, has_sheet: Bool, has_loss: Bool }

test "each reader accepts a book just when it's within the limits" (thick: [Thick; 2], loose: Few) {
  var text = "A-2P^500", sizes = List.filled(38, 500)
  for at, name in ["*", "pi"] {
    Thick { fewer_sheets, singles, has_sheet, has_loss } = thick[at]
    text.add(" {name}^{500 - 2 * fewer_sheets}({name}0+{singles + 1}")
    if has_sheet { text.add(", {name}7+^2") }
    text.add(if has_loss { ", -{name}1, -{name}0+1)" } else { ")" })
    sizes.push(500 - 2 * fewer_sheets + singles + 1 + if has_sheet { 2 } else { 0 })
  }

  text.add(" a-{["b", "c", "d", "e"][loose]}^1")
  var passed = List<Text>()
  if sizes.any(size => size > 500) { passed.push("500") }
  if sizes.sum() + loose + 2 > 20_000 { passed.push("20000") }

  descriptions = formula.read(text)
  ours = {
    _ = Book.of(descriptions)
    "accepted"
  } catch e {
    e.message()
  }

  theirs = {
    _ = OldReader.leaf_counts(text)
    "accepted"
  } catch e {
    e.message
  }

  for answer in [ours, theirs] {
    expect if passed.is_empty() {
      answer == "accepted"
    } else {
      passed.any(limit => answer.contains(limit))
    }
  }
}
