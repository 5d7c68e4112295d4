// The list of pages to scan again, as `rescan` prints it.
import ./book { Book, Page }
import ./labels { spelling }
import ./page_status
import ./scans { Scans }
import ./signatures { is_signature }

// The first word of each line. The last is empty, if the text ends with a line break.
spec fn first_words(text: [u8]) -> [[u8]] { text.parts('\n').map(line => line.cut(' ').0) }

// Whether a line of the list begins with the page's label.
spec fn asks_for(list: [u8], page: Page) -> Bool { first_words(list).has(spelling(page)) }

// A line for each page to scan again, with its label and then its status.
pub fn write(volume: Book, scanned: Scans) -> Text {
  claim first_words(result) == scanned.pages_to_rescan(volume).map(page => spelling(page)) + [[]]

  // **Never a lost leaf's label,** not even as the label of some other page.
  claim every page: Page {
    if volume.gatherings.get(page.signature) is some(bundle) and bundle.lost.has(page.leaf) {
      not asks_for(result, page)
    }
  }

  claim every page: Page {
    if is_signature(page.signature) {
      asks_for(result, page) == (volume.has_surviving(page) and scanned.scan_count(page) != 1)
    }
  }

  pages = scanned.pages_to_rescan(volume)
  list = lines_for(pages, scanned)
  prove every page: Page {
    if is_signature(page.signature) { asks_for(list, page) == pages.has(page) }
  } by {
    prove every other in pages {
      if spelling(other) == spelling(page) { other == page }
    } by {
      labels.names_one_page(page, other)
    }
  }

  list
}

fn lines_for(pages: [Page], scanned: Scans) -> Text {
  proved require every page in pages { is_signature(page.signature) }
  claim first_words(result) == pages.map(page => spelling(page)) + [[]]

  width = pages.map(page => page.label().size).max() else 0
  var list = ""
  for at, page in pages {
    // Each page so far has one whole line, and the next line is still empty.
    invariant first_words(list) == pages[..at].map(done => spelling(done)) + [[]]

    label = page.label()
    line = "{label}{" ".repeat(width - label.size)}  {page_status.describe(page, scanned)}"
    prove not label.has(' ') and not label.has('\n')
    prove line.cut(' ').0 == label
    proof one_more_line(list, line)
    list.add("{line}\n")
  }

  list
}

proof fn one_more_line(text: [u8], line: [u8]) {
  require text.is_empty() or text[text.size - 1] == '\n'
  require not line.has('\n')

  spec words = first_words(text)
  claim first_words(text + line + ['\n']) == words[..words.size - 1] + [line.cut(' ').0, []]

  if not text.is_empty() { parts_join(text[..text.size - 1], '\n', []) }
}
