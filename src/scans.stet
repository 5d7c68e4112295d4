// Decides which scans in a list count, and so what has to be scanned again. It words nothing.
import ./book { Book, Page }
import ./entries { Entry, Label }

pub data Line { number: Int, written: List<u8>, entry: Entry }

// The reason is empty if none was given.
pub data Rejection { line_number: Int, reason: Text }

pub data RejectedImage { image: Str, reason: Str }

pub type Scans {
  // The lines that aren't blank, or repeats of a named scan or an extra.
  pub readonly listed: List<Line> = [],
  by_page: Map<Page, List<Line>> = Map(),
  // With the repeats left out, an image has one line for each of its labels.
  label_counts: Map<Text, Int> = Map(),
  // Each rejected image's first rejection.
  pub readonly rejections: Map<Text, Rejection> = Map(),
  pub readonly has_bare_label: Bool = false,
}
  claim every entry: Entry {
    if entry is :named(_, _) { @listed.count(line => line.entry == entry) <= 1 }
  }
  claim @has_bare_label == @listed.any(line => line.entry is :bare(_))
  claim every image: Text { @rejections.has(image) == @is_rejected(image) }
  claim every image: Text {
    (@label_counts.get(image) else 0) == @listed.count(line => line.entry.image() == image)
  }
  claim every page: Page {
    (@by_page.get(page) else []) == @listed.filter(line => line.entry.page() == page)
  }

// How many of the lines are read as this entry.
spec fn times_written(lines: [[u8]], entry: Entry) -> Int {
  lines.count(written => entries.read(written) == entry)
}

pub fn Scans.read(list: [u8]) -> Scans {
  // No bare label is skipped or counted twice, and none is made up.
  claim every page: Page {
    result.listed.count(line => line.entry == :bare(page))
      == times_written(list.lines(), :bare(page))
  }

  // **Repeats are ignored,** and no other named scan or extra is. None is made up.
  claim every entry: Entry {
    if entry is :named(_, _) {
      result.listed.count(line => line.entry == entry) == min(times_written(list.lines(), entry), 1)
    }
  }

  // An image is rejected just when some line rejects it, wherever that is.
  claim every image: Text {
    result.is_rejected(image)
      == any written in list.lines() { entries.read(written).rejects(image) }
  }

  var scans = Scans {}, seen = Set<Entry>()
  for index, written in list.lines() {
    invariant every page: Page {
      scans.listed.count(line => line.entry == :bare(page))
        == times_written(list.lines()[..index], :bare(page))
    }

    invariant every named: Entry {
      if named is :named(_, _) {
        seen.has(named) == (times_written(list.lines()[..index], named) > 0)
          and scans.listed.count(line => line.entry == named) == if seen.has(named) { 1 } else { 0 }
      }
    }

    entry = entries.read(written)
    is_ignored = match entry {
      :blank => true
      :named(_, _) => not seen.add(entry)
      :bare(_) | :rejection(_, _) | :unreadable => false
    }

    if not is_ignored { scans.add(Line { number: index + 1, written, entry }) }
  }

  scans
}

fn Scans.add(edit self, take line: Line) {
  proved require if line.entry is :named(_, _) {
    @listed.count(earlier => earlier.entry == line.entry) == 0
  }

  if line.entry is :bare(_) { @has_bare_label = true }
  if line.entry.page() is some(page) { @by_page.get_or_insert(page, []).push(line) }
  if line.entry.image() is some(image) { @label_counts.increment(image) }
  if line.entry is :rejection(image, reason) and not @rejections.has(image) {
    @rejections[image] = Rejection { line_number: line.number, reason }
  }

  @listed.push(line)
}

pub spec fn Scans.is_rejected(self, image: Str) -> Bool {
  any line in @listed { line.entry.rejects(image) }
}

// Whether one of the listed lines is a scan or an extra that counts.
pub fn Scans.counts(self, entry: Entry) -> Bool {
  claim result == match entry {
    :bare(_) => true
    :named(_, image) =>
      not @is_rejected(image) and @listed.count(line => line.entry.image() == image) <= 1
    else => false
  }

  match entry {
    :bare(_) => true
    :named(_, image) => not @rejections.has(image) and not @has_several_labels(image)
    :blank | :rejection(_, _) | :unreadable => false
  }
}

// Whether some scan or extra has this name.
pub fn Scans.has_image(self, image: Str) -> Bool { @label_count(image) > 0 }

pub fn Scans.has_several_labels(self, image: Str) -> Bool { @label_count(image) > 1 }

fn Scans.label_count(self, image: Str) -> Int { @label_counts.get(image) else 0 }

pub fn Scans.is_in_use(self, image: Str) -> Bool {
  @has_image(image) and not @rejections.has(image)
}

// How many of the page's scans count.
pub spec fn Scans.scan_count(self, page: Page) -> Int {
  @listed.count(line => line.entry.page() == page and @counts(line.entry))
}

// Whether the list gives this label to an image that counts.
spec fn Scans.has_image_of(self, label: Label) -> Bool {
  any line in @listed {
    line.entry is :named(own, _) and own == label and @counts(line.entry)
  }
}

// Whether each extra's label in the list has an image that counts.
pub spec fn Scans.has_every_extra(self) -> Bool {
  every line in @listed {
    if line.entry is :named(label, _) and label is :extra(_) { @has_image_of(label) }
  }
}

pub proof fn counts_by_the_rules(scans: Scans, label: Label, image: Text) {
  require any line in scans.listed { line.entry == :named(label, image) }

  // **No good image is lost.** It counts unless it's rejected, or the list gives it another label.
  claim scans.counts(:named(label, image))
    == (not scans.is_rejected(image) and every line in scans.listed {
      if line.entry is :named(other, name) and name == image { other == label }
    })
}

pub proof fn bare_labels_all_count(scans: Scans, page: Page) {
  require every line in scans.listed { line.entry is not :named(_, _) }

  // **Every bare label counts.** In a list with no names, a page has a scan for each of its lines.
  claim scans.scan_count(page) == scans.listed.count(line => line.entry == :bare(page))
}

// The page's scans that count.
pub fn Scans.counted(self, page: Page) -> List<Line> {
  claim result.size == @scan_count(page)
  claim every line in result {
    @listed.has(line) and line.entry.page() == page and @counts(line.entry)
  }

  lines = @by_page.get(page) else return []
  proof count_in_two_steps(self, @listed, page)
  lines.filter(line => @counts(line.entry))
}

proof fn count_in_two_steps(scans: Scans, lines: [Line], page: Page) {
  claim lines
      .filter(line => line.entry.page() == page)
      .filter(line => scans.counts(line.entry)).size
    == lines.count(line => line.entry.page() == page and scans.counts(line.entry))

  if lines.size > 0 { count_in_two_steps(scans, lines[..lines.size - 1], page) }
}

// The page's rejected images, in the order of their scans.
pub fn Scans.rejected(self, page: Page) -> List<RejectedImage> {
  lines = @by_page.get(page) else return []
  lines.filter_map(line => {
    image = try line.entry.image()
    RejectedImage { image, reason: try @rejections.get(image)?.reason }
  })
}

// The pages to scan again, in reading order.
pub fn Scans.pages_to_rescan(self, volume: Book) -> List<Page> {
  claim every page: Page {
    result.has(page) == (volume.has_surviving(page) and @scan_count(page) != 1)
  }

  // **Never a lost leaf.** Nobody is sent to look for a leaf that the record says is gone.
  claim every page in result {
    volume.gatherings.get(page.signature) is some(bundle) and not bundle.lost.has(page.leaf)
  }

  // **No gaps.** Each surviving page either has a scan that counts or is asked for.
  claim every page: Page {
    if volume.has_surviving(page) {
      result.has(page) or any line in @listed { line.entry.page() == page and @counts(line.entry) }
    }
  }

  volume.pages().filter(page => @counted(page).size != 1)
}

// The extras' labels that need retaking, in the order of their first lines.
pub fn Scans.labels_to_retake(self) -> List<Text> {
  claim every words: Text {
    result.has(words)
      == (not @has_image_of(:extra(words)) and any line in @listed {
        line.entry is :named(label, image) and label == :extra(words) and @is_rejected(image)
      })
  }

  var labeled = Set<Text>(), rejected = Set<Text>(), counting = Set<Text>()
  for at, line in @listed {
    invariant labeled.has_all(rejected)
    invariant every words: Text {
      rejected.has(words) == any done in @listed[..at] {
        done.entry is :named(label, image) and label == :extra(words) and @is_rejected(image)
      }
    }

    invariant every words: Text {
      counting.has(words) == any done in @listed[..at] {
        done.entry is :named(label, _) and label == :extra(words) and @counts(done.entry)
      }
    }

    :named(:extra(words), image) = line.entry else continue
    labeled.add(words)
    if @rejections.has(image) { rejected.add(words) }
    if @counts(line.entry) { counting.add(words) }
  }

  labeled.keys().filter(words => rejected.has(words) and not counting.has(words))
}
