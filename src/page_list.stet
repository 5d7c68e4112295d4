// The list from which the digital copy is assembled.
import ./book { Book, Page }
import ./entries { Label }
import ./scans { Scans }

type Source = image(Text) | line(Int) | needs_rescanning

data Row { label: Label, source: Source }

// A line of three fields for each surviving page, in reading order, and then for each extra.
pub fn write(volume: Book, scanned: Scans) -> Text {
  var list = ""
  for at, row in rows(volume, scanned) {
    number_and_label = match row.label {
      :page(page) => "{at + 1}\t{page.label()}"
      :extra(words) => "extra\t{entries.bracketed(words)}"
    }

    list.add("{number_and_label}\t{row.source.text()}\n")
  }

  list
}

fn Source.text(self) -> Text {
  match self {
    :image(name) => name
    :line(number) => "line {number}"
    :needs_rescanning => "needs rescanning"
  }
}

fn rows(volume: Book, scanned: Scans) -> List<Row> {
  // **Never a rejected image,** or one that the list labels as anything else.
  claim every row in result { is_sound(row, scanned) }

  // **Never one image twice.**
  claim are_distinct(result)

  // A scan with no name is given by a line that has just that page's label.
  claim every row in result {
    if row.source is :line(number) {
      row.label is :page(page)
        and any line in scanned.listed { line.number == number and line.entry == :bare(page) }
    }
  }

  // **Just what rescan requests** is said to need rescanning.
  claim every row in result {
    (row.source is :needs_rescanning)
      == (row.label is :page(page) and scanned.pages_to_rescan(volume).has(page))
  }

  // Each surviving page has its row, and only extras follow them. So no lost leaf has one.
  claim result.size >= volume.pages().size
  claim every at, page in volume.pages() { result[at].label == :page(page) }
  claim every row in result[volume.pages().size..] { row.label is :extra(_) }
  claim every row in result {
    if row.label is :page(page) { volume.has_surviving(page) }
  }

  // No extra that counts is left out.
  claim every line in scanned.listed {
    if line.entry is :named(label, name) and label is :extra(_) and scanned.counts(line.entry) {
      result.has(Row { label, source: :image(name) })
    }
  }

  page_rows(volume, scanned) + extras(scanned)
}

// If the row has an image, that isn't rejected, and the list gives it the row's label and no other.
spec fn is_sound(row: Row, scanned: Scans) -> Bool {
  if row.source is :image(name) {
    not scanned.is_rejected(name)
      and (any line in scanned.listed { line.entry == :named(row.label, name) })
      and every line in scanned.listed {
        if line.entry is :named(label, image) and image == name { label == row.label }
      }
  }
}

spec fn are_distinct(rows: [Row]) -> Bool {
  every at, row in rows {
    every earlier in rows[..at] {
      if row.source is :image(_) { earlier.source != row.source }
    }
  }
}

fn page_rows(volume: Book, scanned: Scans) -> List<Row> {
  claim are_distinct(result)
  claim every row in result { is_sound(row, scanned) }

  pages = volume.pages()

  // No page comes twice, and an image has one label, so no image comes twice.
  prove every at, page in pages {
    every before in 0..at { pages[before] != page }
  }

  pages.map(page => Row { label: :page(page), source: source_of(page, scanned) })
}

fn source_of(page: Page, scanned: Scans) -> Source {
  claim is_sound(Row { label: :page(page), source: result }, scanned)

  [only] = scanned.counted(page) else return :needs_rescanning
  if only.entry.image() is some(name) { :image(name) } else { :line(only.number) }
}

fn extras(scanned: Scans) -> List<Row> {
  claim are_distinct(result)
  claim every row in result { is_sound(row, scanned) and row.label is :extra(_) }

  var found = List<Row>()
  for at, line in scanned.listed {
    invariant are_distinct(found)
    invariant every row in found { is_sound(row, scanned) and row.label is :extra(_) }
    invariant every row in found {
      row.source is :image(name) and any done in scanned.listed[..at] { done.entry.image() == name }
    }

    if line.entry is :named(:extra(words), name) and scanned.counts(line.entry) {
      found.push(Row { label: :extra(words), source: :image(name) })
    }
  }

  found
}
