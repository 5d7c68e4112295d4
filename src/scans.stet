// Matches a list of scan labels to a book's pages.
import printf
import unicode
import ./book { Book, Page }
import ./formula

// `page` is none if the label can't be read.
pub data Scan { line: Int, label: Text, page: Page? }

pub type Scans { pub readonly listed: List<Scan> = [], lines: Map<Page, List<Int>> = Map() }
  claim every page: Page {
    line_count(@lines, page) == @listed.count(scan => scan.page == page)
  }

spec fn line_count(lines: Map<Page, List<Int>>, page: Page) -> Int {
  if lines.get(page) is some(found) { found.size } else { 0 }
}

// Reads one label from each line that isn't blank.
pub fn Scans.read(text: Str) -> Scans {
  var scans = Scans {}
  for index, line in text.lines() {
    label = line.trim()
    if label.is_empty() { continue }
    scans.add(Scan { line: index + 1, label, page: formula.read_label(label) })
  }

  scans
}

fn Scans.add(edit self, take scan: Scan) {
  if scan.page is some(page) { @lines.get_or_insert(page, []).push(scan.line) }
  @listed.push(scan)
}

// The numbers of the lines that have this page's label.
fn Scans.lines_of(self, page: Page) -> List<Int> {
  claim result.size == @listed.count(scan => scan.page == page)

  @lines.get(page) else []
}

// Says how a page was scanned, as in "no scan" or "line 7".
pub fn Scans.status(self, page: Page) -> Text {
  match @lines_of(page) {
    [] => "no scan"
    [line] => "line {line}"
    several => "{several.size} scans (lines {several.map(line => "{line}").join(", ")})"
  }
}

// The pages to scan again, in reading order.
pub fn Scans.rescans(self, volume: Book) -> List<Page> {
  claim every page: Page {
    result.has(page)
      == (volume.has_surviving(page) and @listed.count(scan => scan.page == page) != 1)
  }

  // **Never a lost leaf.** Nobody is sent to look for a leaf that the record says is gone.
  claim every page in result {
    volume.gatherings.get(page.signature) is some(bundle) and not bundle.lost.has(page.leaf)
  }

  // **No gaps.** Each surviving page either has a scan or is asked for.
  claim every page: Page {
    if volume.has_surviving(page) {
      result.has(page) or any scan in @listed { scan.page == page }
    }
  }

  volume.pages().filter(page => @lines_of(page).size != 1)
}

pub fn Scans.request_list(self, pages: [Page]) -> Text {
  unicode.format_table(pages.map(page => [page.label(), @status(page)]), [])
}

// Describes each scan that matches no surviving page.
pub fn Scans.strays(self, volume: Book) -> List<Text> {
  @listed.filter_map(scan => {
    reason = try why_stray(scan, volume)
    "line {scan.line}: {printf.replace_control_chars(scan.label)} {reason}"
  })
}

fn why_stray(scan: Scan, volume: Book) -> Str? {
  claim (result is none) == (scan.page is some(named) and volume.has_surviving(named))

  page = scan.page else return "isn't a label, such as A1r or A1+1v"
  bundle = volume.gatherings.get(page.signature) else return "isn't in the book"
  if not bundle.leaves.has(page.leaf) { return "isn't in the book" }
  if bundle.lost.has(page.leaf) { return "is on a leaf recorded as lost" }
  none
}
