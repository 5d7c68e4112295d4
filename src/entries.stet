// Reads one line of a list of scans, without looking at the other lines or at the book.
//
//     entry = label [ "=" name ] | "[" word { word } "]" "=" name | "reject" name { word }
import printf
import unicode
import ./book { Page }
import ./encoding { byte_order_mark }
import ./formula

// What an image is of. An extra is of no page, and its words are kept without their brackets.
pub type Label = page(Page) | extra(Text)

// An extra's label as it's printed.
pub fn bracketed(words: Str) -> Text { "[{printf.replace_control_chars(words)}]" }

pub type Entry =
  | blank
  | bare(Page)
  | named(Label, image: Text)
  | rejection(image: Text, reason: Text)
  | unreadable

pub fn Entry.page(self) -> Page? {
  claim every page: Page {
    (result == page) == (self == :bare(page) or (self is :named(label, _) and label == :page(page)))
  }

  match self {
    :bare(page) | :named(:page(page), _) => page
    :blank | :named(:extra(_), _) | :rejection(_, _) | :unreadable => none
  }
}

// The image that the line gives a label to.
pub fn Entry.image(self) -> Str? {
  if self is :named(_, image) { image } else { none }
}

pub spec fn Entry.rejects(self, image: Str) -> Bool {
  self is :rejection(rejected, _) and rejected == image
}

// Lists may have been joined by `cat`, and then each can begin with a byte-order mark.
pub fn plain_text(line: [u8]) -> Text {
  unicode.trim(line.utf8_lossy().replace(byte_order_mark, ""))
}

pub fn read(line: [u8]) -> Entry {
  // This is asked of the bytes, since two names could look alike once their bad bytes are replaced.
  if line.utf8() is none { return :unreadable }

  text = plain_text(line)
  if text.is_empty() { return :blank }
  read_rejection(text) else read_scan(text) else :unreadable
}

// Whether the line was probably meant as a rejection, even if it can't be read as one.
pub fn begins_with_reject(line: [u8]) -> Bool {
  text = plain_text(line)
  unicode.words(text) is [first, ..] and first.equals_no_case_ascii("reject")
}

fn read_rejection(text: Str) -> Entry? {
  words = unicode.words(text)
  ["reject", name, ..] = words else return none
  if is_name(name) { :rejection(name, words[2..].join(" ")) } else { none }
}

fn read_scan(text: Str) -> Entry? {
  (label, some(rest)) = text.cut_last('=') else return :bare(try formula.read_page(text))
  name = unicode.trim(rest)
  if not is_name(name) { return none }
  :named(try read_label(unicode.trim(label)), name)
}

fn read_label(text: Str) -> Label? {
  rest = text.strip_prefix("[") else return :page(try formula.read_page(text))
  inside = try rest.strip_suffix("]")
  words = unicode.words(inside)
  if words.is_empty() or inside.has('[') or inside.has(']') { return none }
  :extra(words.join(" "))
}

fn is_name(text: Str) -> Bool {
  unicode.words(text) == [text] and not text.has('=') and not text.has_controls()
}
