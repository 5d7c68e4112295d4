// The list from which the digital copy is assembled.
import printf
import ./book { Book, Page }
import ./entries { Label }
import ./scans { Scans }

type Source = image(Text) | line(Int) | needs_rescanning

data Row { label: Label, source: Source }

// A line of three fields for each surviving page, in reading order, and then for each extra.
pub fn write(volume: Book, scanned: Scans) -> Text {
  var list = ""
  for at, row in rows(volume, scanned) {
    place = match row.label {
      :page(page) => "{at + 1}\t{page.label()}"
      :extra(words) => "extra\t[{printf.replace_control_chars(words)}]"
    }

    list.add("{place}\t{row.source.text()}\n")
  }

  list
}

fn Source.text(self) -> Text {
  match self {
    :image(name) => name
    :line(number) => "line {number}"
    :needs_rescanning => "needs rescanning"
  }
}

fn rows(volume: Book, scanned: Scans) -> List<Row> {
  volume.pages().map(page => Row { label: :page(page), source: source_of(page, scanned) })
    + extras(scanned)
}

fn source_of(page: Page, scanned: Scans) -> Source {
  [only] = scanned.counted(page) else return :needs_rescanning
  if only.entry.image() is some(name) { :image(name) } else { :line(only.number) }
}

fn extras(scanned: Scans) -> List<Row> {
  scanned.listed.filter_map(line => {
    :named(:extra(words), name) = line.entry else return none
    if scanned.counts(line.entry) {
      Row { label: :extra(words), source: :image(name) }
    } else {
      none
    }
  })
}
