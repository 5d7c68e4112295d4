// Has the Python module write a formula out again. Nothing is proved about that module, so what it
// writes is read back, and refused unless it's the same book.
import ./book { Book }
import ./counts { Disagreement }
import ./formula
import ./gathering { Description }
import ./old_reader { OldReader }

pub fn rewrite(descriptions: [Description], volume: Book) -> Text {
  claim if succeeds {
    Book.of(formula.read(result)).gatherings.entry_list() == volume.gatherings.entry_list()
  }

  written = OldReader.write_formula(descriptions)
  if not describes(written, volume) {
    fail Disagreement { message: "the old module's formula isn't the same book: {written}" }
  }

  written
}

fn describes(text: Str, volume: Book) -> Bool {
  read_back = Book.of(formula.read(text)) catch _ { return false }

  // Comparing the Maps alone would ignore the order of the gatherings.
  read_back.gatherings.entry_list() == volume.gatherings.entry_list()
}
