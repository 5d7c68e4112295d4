// Says what's wrong with a list of scans, apart from the pages to scan again.
import printf
import unicode
import ./book { Book, Page }
import ./entries { Label }
import ./scans { Line, Scans }

// Why a line is a stray.
type Stray =
  | not_a_label
  | unreadable_rejection
  | unknown_image(image: Str)
  | missed_image(image: Str)
  | several_labels(image: Str)
  | not_in_book
  | on_lost_leaf

// Names each stray, in the order of the lines, and then each extra's label that needs retaking.
pub fn list(volume: Book, scanned: Scans) -> List<Text> {
  claim if result.is_empty() { scanned.has_every_extra() }

  strays = scanned.listed.filter_map(line => {
    stray = try why_stray(line, volume, scanned)
    stray_message(line, stray, scanned.has_bare_label)
  })

  strays + scanned.labels_to_retake().map(words => retake_message(words))
}

// Returns none if the line isn't a stray.
fn why_stray(line: Line, volume: Book, scanned: Scans) -> Stray? {
  claim (result is none) == match line.entry {
    :blank => true
    :rejection(image, reason) => (is_second_rejection(line, scanned)
        or scanned.listed.any(other => other.entry.image() == image))
      and missed_image(reason, scanned) is none
    :named(_, image) if scanned.is_rejected(image) => true
    :named(:extra(_), _) => scanned.counts(line.entry)
    else => scanned.counts(line.entry)
      and line.entry.page() is some(named)
      and volume.has_surviving(named)
  }

  match line.entry {
    :blank => none
    :bare(page) => why_stray_page(page, volume)
    :named(label, image) => why_stray_image(label, image, volume, scanned)
    :rejection(image, reason) => why_stray_rejection(line, image, reason, scanned)
    :unreadable if entries.begins_with_reject(line.written) => :unreadable_rejection
    :unreadable => :not_a_label
  }
}

fn why_stray_page(page: Page, volume: Book) -> Stray? {
  bundle = volume.gatherings.get(page.signature) else return :not_in_book
  if not bundle.leaves.has(page.leaf) { return :not_in_book }
  if bundle.lost.has(page.leaf) { :on_lost_leaf } else { none }
}

fn why_stray_image(label: Label, image: Str, volume: Book, scanned: Scans) -> Stray? {
  if scanned.rejections.has(image) { return none }
  if scanned.has_several_labels(image) { return :several_labels(image) }
  match label {
    :page(page) => why_stray_page(page, volume)
    :extra(_) => none
  }
}

fn why_stray_rejection(line: Line, image: Str, reason: Str, scanned: Scans) -> Stray? {
  if not scanned.has_image(image) and not is_second_rejection(line, scanned) {
    return :unknown_image(image)
  }

  if missed_image(reason, scanned) is some(missed) { :missed_image(missed) } else { none }
}

fn is_second_rejection(line: Line, scanned: Scans) -> Bool {
  line.entry is :rejection(image, _) and scanned.rejections.get(image)?.line_number != line.number
}

// The first image that's still in use, and that the reason was probably meant to reject too. Its
// name begins the reason, or follows the "reject" of a line that ran into this one.
fn missed_image(reason: Str, scanned: Scans) -> Str? {
  words = unicode.words(reason)
  for at, word in words {
    if (at == 0 or words[at - 1].ends_with("reject")) and scanned.is_in_use(word) { return word }
  }

  none
}

const nameless_advice = "; a scan with no name can't be rejected, so delete its line"

fn stray_message(line: Line, stray: Stray, has_bare_label: Bool) -> Text {
  why = match stray {
    :not_a_label => "isn't a label, such as A1r or A1+1v"
    :unreadable_rejection =>
      "rejects nothing, since a rejection is \"reject\" in lower case and then a name, in UTF-8"
    :unknown_image(image) => {
      advice = if has_bare_label { nameless_advice } else { "" }
      "rejects nothing, since no scan has {image} as its name{advice}"
    }
    :missed_image(image) => "doesn't reject {image}, so write one rejection to a line"
    :several_labels(image) => "doesn't count, since {image} has two labels or more"
    :not_in_book => "isn't in the book"
    :on_lost_leaf => "is on a leaf recorded as lost"
  }

  printf.replace_control_chars("line {line.number}: {entries.plain_text(line.written)} {why}")
}

fn retake_message(words: Str) -> Text {
  "{entries.bracketed(words)} needs retaking, though an unwanted extra's lines can be deleted"
}
