// Matches a list of scan labels to a book's pages.
import printf
import ./book { Book, Page }
import ./entries { Entry }
import ./labels { spelling }
import ./signatures { is_signature }

pub data Line { number: Int, written: List<u8>, entry: Entry }

pub type Scans {
  // The lines that aren't blank or repeats.
  pub readonly listed: List<Line> = [],
  by_page: Map<Page, List<Line>> = Map(),
  // With the repeats left out, an image has one line for each of its labels.
  label_counts: Map<Text, Int> = Map(),
  // Why each image was rejected, which is empty if no reason was given.
  reasons: Map<Text, Text> = Map(),
}
  claim every image: Text {
    @reasons.has(image) == @listed.any(line => line.entry.rejects(image))
  }
  claim every image: Text {
    (@label_counts.get(image) else 0) == @listed.count(line => line.entry.image() == image)
  }
  claim every page: Page {
    (@by_page.get(page) else []) == @listed.filter(line => line.entry.page() == page)
  }

// In UTF-16, each character of a label has a zero byte beside it.
pub fn looks_like_utf16(list: [u8]) -> Bool {
  list.has(0) or list is [0xff, 0xfe, ..] | [0xfe, 0xff, ..]
}

pub fn with_lf_endings(list: [u8]) -> List<u8> { list.replace("\r\n", "\n").replace("\r", "\n") }

pub fn Scans.read(list: [u8]) -> Scans {
  // No bare label is skipped or counted twice, and none is made up.
  claim every page: Page {
    result.listed.count(line => line.entry == :bare(page))
      == list.lines().count(written => entries.read(written) == :bare(page))
  }

  var scans = Scans {}, seen = Set<Entry>()
  for index, written in list.lines() {
    entry = entries.read(written)
    is_ignored = match entry {
      :blank => true
      :named(_, _) => not seen.add(entry)
      :rejection(image, _) => scans.reasons.has(image)
      :bare(_) | :unreadable => false
    }

    if not is_ignored { scans.add(Line { number: index + 1, written, entry }) }
  }

  scans
}

fn Scans.add(edit self, take line: Line) {
  if line.entry.page() is some(page) { @by_page.get_or_insert(page, []).push(line) }
  if line.entry.image() is some(image) { @label_counts.increment(image) }
  if line.entry is :rejection(image, reason) { @reasons[image] = reason }
  @listed.push(line)
}

// Whether one of the listed lines is a scan or an extra that counts.
pub fn Scans.counts(self, entry: Entry) -> Bool {
  match entry {
    :bare(_) => true
    :named(_, image) => not @reasons.has(image) and not @has_two_labels(image)
    :blank | :rejection(_, _) | :unreadable => false
  }
}

fn Scans.has_two_labels(self, image: Str) -> Bool {
  @label_counts.get(image) is some(count) and count >= 2
}

// How many of the page's scans count.
pub spec fn Scans.scan_count(self, page: Page) -> Int {
  @listed.count(line => line.entry.page() == page and @counts(line.entry))
}

// The page's scans that count.
pub fn Scans.counted(self, page: Page) -> List<Line> {
  claim result.size == @scan_count(page)

  lines = @by_page.get(page) else return []
  lines.filter(line => @counts(line.entry))
}

// Says how a page was scanned, as in "no scan" or "line 7".
pub fn Scans.status(self, page: Page) -> Text {
  claim not result.has('\n')

  match @counted(page) {
    [] => @describe_rejected(page) else "no scan"
    [line] => "line {line.number}"
    several => "{several.size} scans (lines {several.map(line => "{line.number}").join(", ")})"
  }
}

// Gives the page's rejected images and their reasons, if it has any.
fn Scans.describe_rejected(self, page: Page) -> Text? {
  lines = try @by_page.get(page)
  rejected = lines.filter_map(line => {
    image = try line.entry.image()
    reason = try @reasons.get(image)
    if reason.is_empty() { "{image}" } else { "{image}: {reason}" }
  })

  if rejected.is_empty() { return none }
  printf.replace_control_chars("rejected ({rejected.join("; ")})")
}

// The pages to scan again, in reading order.
pub fn Scans.rescans(self, volume: Book) -> List<Page> {
  claim every page: Page {
    result.has(page) == (volume.has_surviving(page) and @scan_count(page) != 1)
  }

  // **Never a lost leaf.** Nobody is sent to look for a leaf that the record says is gone.
  claim every page in result {
    volume.gatherings.get(page.signature) is some(bundle) and not bundle.lost.has(page.leaf)
  }

  // **No gaps.** Each surviving page either has a scan that counts or is asked for.
  claim every page: Page {
    if volume.has_surviving(page) {
      result.has(page) or any line in @listed { line.entry.page() == page and @counts(line.entry) }
    }
  }

  volume.pages().filter(page => @counted(page).size != 1)
}

// The first word of each line. The last is empty, if the text ends with a line break.
spec fn first_words(text: [u8]) -> [[u8]] { text.parts('\n').map(line => line.cut(' ').0) }

// Whether a line of the list begins with the page's label.
pub spec fn asks_for(list: [u8], page: Page) -> Bool { first_words(list).has(spelling(page)) }

// A line for each page to scan again, with its label and then its status.
pub fn Scans.request_list(self, volume: Book) -> Text {
  claim first_words(result) == @rescans(volume).map(page => spelling(page)) + [[]]

  // **Never a lost leaf's label,** not even as the label of some other page.
  claim every page: Page {
    if volume.gatherings.get(page.signature) is some(bundle) and bundle.lost.has(page.leaf) {
      not asks_for(result, page)
    }
  }

  claim every page: Page {
    if is_signature(page.signature) {
      asks_for(result, page) == (volume.has_surviving(page) and @scan_count(page) != 1)
    }
  }

  pages = @rescans(volume)
  list = @lines_for(pages)
  prove every page: Page {
    if is_signature(page.signature) { asks_for(list, page) == pages.has(page) }
  } by {
    prove every other in pages {
      if spelling(other) == spelling(page) { other == page }
    } by {
      labels.names_one_page(page, other)
    }
  }

  list
}

fn Scans.lines_for(self, pages: [Page]) -> Text {
  proved require every page in pages { is_signature(page.signature) }
  claim first_words(result) == pages.map(page => spelling(page)) + [[]]

  width = pages.map(page => page.label().size).max() else 0
  var list = ""
  for at, page in pages {
    // Each page so far has one whole line, and the next line is still empty.
    invariant first_words(list) == pages[..at].map(done => spelling(done)) + [[]]

    label = page.label()
    line = "{label}{" ".repeat(width - label.size)}  {@status(page)}"
    prove not label.has(' ') and not label.has('\n')
    prove line.cut(' ').0 == label
    proof one_more_line(list, line)
    list.add("{line}\n")
  }

  list
}

proof fn one_more_line(text: [u8], line: [u8]) {
  require text.is_empty() or text[text.size - 1] == '\n'
  require not line.has('\n')

  spec words = first_words(text)
  claim first_words(text + line + ['\n']) == words[..words.size - 1] + [line.cut(' ').0, []]

  if not text.is_empty() { parts_join(text[..text.size - 1], '\n', []) }
}

// Describes each stray, in the order of the lines.
pub fn Scans.strays(self, volume: Book) -> List<Text> {
  @listed.filter_map(line => {
    reason = try @why_stray(line.entry, volume)
    printf.replace_control_chars("line {line.number}: {entries.plain_text(line.written)} {reason}")
  })
}

fn Scans.why_stray(self, entry: Entry, volume: Book) -> Text? {
  claim (result is none) == match entry {
    :rejection(image, _) => @listed.any(line => line.entry.image() == image)
    :named(_, image) if @reasons.has(image) => true
    :named(:extra(_), _) => @counts(entry)
    else => @counts(entry) and entry.page() is some(named) and volume.has_surviving(named)
  }

  if entry is :rejection(image, _) {
    if @label_counts.has(image) { return none }
    return "rejects nothing, since no scan has {image} as its name"
  }

  if entry.image() is some(image) {
    if @reasons.has(image) { return none }
    if @has_two_labels(image) { return "doesn't count, since {image} has two labels or more" }
  }

  if entry is :named(:extra(_), _) { return none }
  page = entry.page() else return "isn't a label, such as A1r or A1+1v"
  bundle = volume.gatherings.get(page.signature) else return "isn't in the book"
  if not bundle.leaves.has(page.leaf) { return "isn't in the book" }
  if bundle.lost.has(page.leaf) { return "is on a leaf recorded as lost" }
  none
}
