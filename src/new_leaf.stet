// Adds a single leaf that turned up during scanning to a book's formula.
import ./book { Book, ImpossibleBook, Place }
import ./gathering { Description, Insertion, Leaf }
import ./tidy

pub type Refusal = not_in_book | inside_sheet | no_room(ImpossibleBook)

pub fn Refusal.message(self, place: Place) -> Text {
  match self {
    :not_in_book => "{place.name()} isn't in the book"
    :inside_sheet => "a leaf after {place.name()} would be inside an inserted sheet"
    :no_room(reason) => "there's no room for another leaf: {reason.message()}"
  }
}

// Returns the formula in its standard form, with one more single leaf directly after `place`.
pub fn write(descriptions: [Description], place: Place) -> Text {
  amended = add_to_book(descriptions, place)
  volume = Book.of(amended) catch reason { fail Refusal.no_room(reason) }
  tidy.rewrite(amended, volume)
}

// Says what to label the new leaf's scans with, and whether that name was another leaf's.
pub fn labeling(volume: Book, place: Place) -> List<Text> {
  Place { signature, leaf } = place
  added = behind(leaf)
  var messages: List<Text> = ["the new leaf is {added.name(signature)}"]
  if volume.gatherings[signature].leaves.has(added) {
    messages.push(
      "the old {added.name(signature)} is now {behind(added).name(signature)}, and so on for any "
        + "later leaves inserted after {signature}{leaf.number}, so relabel their scans"
    )
  }

  messages
}

// What a leaf that's inserted directly after this one is called.
fn behind(leaf: Leaf) -> Leaf { Leaf { ..leaf, extra: leaf.extra + 1 } }

fn add_to_book(descriptions: [Description], place: Place) -> List<Description> {
  at = descriptions.find_where(description => description.signature == place.signature)
    else fail Refusal.not_in_book

  var amended = copy descriptions
  amended[at] = add_to_gathering(descriptions[at], place.leaf)
  amended
}

fn add_to_gathering(description: Description, after: Leaf) -> Description {
  notes = description.insertions
  inserted = notes.sum(note => if note.after == after.number { note.leaves } else { 0 })
  if not (0 <= after.number <= description.size and 0 <= after.extra <= inserted) {
    fail Refusal.not_in_book
  }

  // A loss has to follow its leaf to the new number, or another leaf would be lost in its place.
  lost = description.lost.map(leaf => {
    if leaf.number == after.number and leaf.extra > after.extra { behind(leaf) } else { leaf }
  })

  Description { ..description, insertions: add_to_notes(notes, after.number, after.extra), lost }
}

// The new leaf goes behind the first `extra` of the leaves that are inserted after leaf `number`.
fn add_to_notes(notes: [Insertion], number: Size, extra: Size) -> List<Insertion> {
  single = Insertion { after: number, leaves: 1 }
  var amended = copy notes, passed = 0
  for at, note in notes {
    if note.after != number { continue }

    if not note.is_folded and extra <= passed + note.leaves {
      amended[at].leaves += 1
      return amended
    }

    if extra == passed {
      amended.insert(at, single)
      return amended
    }

    passed += note.leaves
    if extra < passed { fail Refusal.inside_sheet }
  }

  amended.push(single)
  amended
}
