// Adds a single leaf that turned up during scanning to a book's formula.
import ./book { Book, ImpossibleBook, LeafName, are_signed, is_possible }
import ./formula
import ./gathering { Description, Insertion, Leaf, added_after, are_singles_apart }
import ./one_more_leaf {
  adds_single, amends, book_gains_leaf, has_leaf, is_full, is_inside_sheet, splits_sheet,
}
import ./tidy

pub type Refusal = not_in_book | inside_sheet | no_room(ImpossibleBook)

pub fn Refusal.message(self, after: LeafName) -> Text {
  match self {
    :not_in_book => "{after.text()} isn't in the book"
    :inside_sheet => "a leaf after {after.text()} would be inside an inserted sheet"
    :no_room(reason) => "there's no room for another leaf: {reason.message()}"
  }
}

// Returns the formula in its standard form, with one more single leaf directly after the named one.
pub fn write(descriptions: [Description], after: LeafName) -> Text {
  proved require are_signed(descriptions), is_possible(descriptions)

  // **One more leaf.** This is about the book that the text reads back as.
  claim if succeeds and Book.of(descriptions) returns given {
    book_gains_leaf(given, Book.of(formula.read(result)), after)
  }

  // **No other refusals.** Each is given just when it's the first of these that applies.
  claim (fails Refusal.not_in_book) == not has_leaf(descriptions, after)
  claim (fails Refusal.inside_sheet)
    == (has_leaf(descriptions, after) and splits_sheet(descriptions, after))
  claim (fails Refusal.no_room(_))
    == (has_leaf(descriptions, after)
      and not splits_sheet(descriptions, after)
      and is_full(descriptions, after))

  at = descriptions.find_where(description => description.signature == after.signature)
    else fail Refusal.not_in_book

  var amended = copy descriptions
  amended[at] = add_to_gathering(descriptions[at], after.leaf)
  proof one_more_leaf.in_book(descriptions, amended, at, after)
  volume = Book.of(amended) catch reason { fail Refusal.no_room(reason) }
  written = tidy.rewrite(amended, volume)
  prove every given: Book, read_back: Book {
    if book_gains_leaf(given, volume, after)
        and read_back.gatherings.entry_list() == volume.gatherings.entry_list() {
      book_gains_leaf(given, read_back, after)
    }
  } by {
    one_more_leaf.in_equal_book(given, volume, read_back, after)
  }

  written
}

// Says what to label the new leaf's scans with, and whether that name was another leaf's.
pub fn labeling(volume: Book, after: LeafName) -> List<Text> {
  LeafName { signature, leaf } = after
  added = behind(leaf)
  var messages: List<Text> = ["the new leaf is {added.name(signature)}"]
  if volume.gatherings[signature].leaves.has(added) {
    messages.push(
      "the old {added.name(signature)} is now {behind(added).name(signature)}, and so on for any "
        + "later leaves inserted after {signature}{leaf.number}, so relabel their scans"
    )
  }

  messages
}

// What a leaf that's inserted directly after this one is called.
fn behind(leaf: Leaf) -> Leaf { Leaf { ..leaf, suffix: leaf.suffix + 1 } }

fn add_to_gathering(description: Description, after: Leaf) -> Description {
  proved require description.is_possible()
  claim if succeeds { amends(description, result, after) }
  claim if succeeds { result.is_possible() == (description.leaf_count() < 500) }

  spec is_there = description.gives(after) or (after.number == 0 and after.suffix == 0)
  claim (fails Refusal.not_in_book) == not is_there
  claim (fails Refusal.inside_sheet)
    == (is_there and is_inside_sheet(description.insertions, after))

  notes = description.insertions
  inserted = notes.sum(note => if note.after == after.number { note.leaves } else { 0 })
  if not (0 <= after.number <= description.size and 0 <= after.suffix <= inserted) {
    fail Refusal.not_in_book
  }

  // A loss has to follow its leaf to the new number, or another leaf would be lost instead.
  lost = description.lost.map(leaf => {
    if leaf.number == after.number and leaf.suffix > after.suffix { behind(leaf) } else { leaf }
  })

  Description { ..description, insertions: add_to_notes(notes, after), lost }
}

fn add_to_notes(notes: [Insertion], after: Leaf) -> List<Insertion> {
  proved require 0 <= after.suffix <= added_after(notes, after.number)
  claim if is_inside_sheet(notes, after) { fails Refusal.inside_sheet } else { succeeds }
  claim if succeeds { adds_single(notes, result, after) }
  claim if succeeds and are_singles_apart(notes) { are_singles_apart(result) }
  claim if succeeds {
    every note in result {
      notes.has(note) or (note.after == after.number and not note.is_folded)
    }
  }

  single = Insertion { after: after.number, leaves: 1 }
  var amended = copy notes, passed = 0
  for at, note in notes {
    invariant passed == added_after(notes[..at], after.number) and passed <= after.suffix

    // Single leaves just ahead of the new one would have taken it into their note already.
    invariant if notes[..at].last_where(done => done.after == after.number) is some(last) {
      last.is_folded or passed < after.suffix
    }

    if note.after != after.number { continue }

    if not note.is_folded and after.suffix <= passed + note.leaves {
      amended[at].leaves += 1
      proof one_more_leaf.sheets_stay(notes[..=at], notes[at + 1..], after.number)
      proof one_more_leaf.with_later_notes(notes[..=at], amended[..=at], notes[at + 1..], after)
      return amended
    }

    if after.suffix == passed {
      amended.insert(at, single)
      proof one_more_leaf.sheets_stay(notes[..at], notes[at..], after.number)
      proof one_more_leaf.with_later_notes(notes[..at], notes[..at] + [single], notes[at..], after)
      return amended
    }

    if after.suffix < passed + note.leaves {
      proof one_more_leaf.sheets_stay(notes[..=at], notes[at + 1..], after.number)
      prove gathering.inserted_partner(notes, after.number, passed + 1) == passed + note.leaves
      fail Refusal.inside_sheet
    }

    passed += note.leaves
  }

  amended.push(single)
  amended
}
