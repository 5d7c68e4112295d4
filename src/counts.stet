// Checks the old reader's leaf counts against the leaves themselves, and prints them as a table.
import unicode
import ./book { Book, LeafCount }
import ./old_reader { OldReader }

pub data Disagreement { message: Text }

// Fails unless the old reader finds, in the formula's text, just the leaves that the book has.
pub fn check(book: Book, text: Str) {
  claim if succeeds {
    any OldReader.leaf_counts(given) returned answer {
      given == text and answer == book.leaf_counts()
    }
  }

  // A book is refused only if the old reader refuses it, or counts it differently.
  claim if fails {
    OldReader.leaf_counts(text) failed _
      or any OldReader.leaf_counts(given) returned answer {
        given == text and answer != book.leaf_counts()
      }
  }

  theirs = OldReader.leaf_counts(text) catch e {
    fail Disagreement { message: "the old reader refuses this formula: {e.message}" }
  }

  ours = book.leaf_counts()
  if theirs != ours {
    fail Disagreement { message: first_difference(theirs, ours) }
  }
}

fn first_difference(theirs: [LeafCount], ours: [LeafCount]) -> Text {
  require theirs != ours

  var at = 0
  while theirs.get(at) == ours.get(at) { at += 1 }
  "the old reader counts {in_words(theirs, at)}, but the new one counts {in_words(ours, at)}"
}

fn in_words(counts: [LeafCount], at: Int) -> Text {
  count = counts.get(at) else return "no more gatherings"
  "{count.signature} as {count.original} + {count.inserted} inserted"
    + " - {count.lost} lost = {count.surviving}"
}

pub fn report(counts: [LeafCount]) -> Text {
  total = LeafCount {
    signature: "all",
    original: counts.sum(count => count.original),
    inserted: counts.sum(count => count.inserted),
    lost: counts.sum(count => count.lost),
    surviving: counts.sum(count => count.surviving),
  }

  var rows: List<List<Text>> = [["gathering", "original", "inserted", "lost", "surviving"]]
  for count in counts { rows.push(row(count)) }
  rows.push(row(total))
  unicode.format_table(rows, [:left, :right, :right, :right, :right])
}

fn row(count: LeafCount) -> List<Text> {
  [count.signature, "{count.original}", "{count.inserted}", "{count.lost}", "{count.surviving}"]
}
