// The lines and the messages that several tests of scans share.

// What a scan may be of, in the book A^2(-A2).
pub table Subject | label: Str      | respelled: Str {
  front           | "A1r"           | "A01r"
  back            | "A1v"           | "A001v"
  lost            | "A2r"           | "A02r"
  elsewhere       | "B1r"           | "B01r"
  cover           | "[front cover]" | "[ front\u{a0}\tcover]"
  spine           | "[spine]"       | "[spine ]"
}

// A line of a list that has no names or rejections.
pub type PlainLine = label(Subject) | blank | no_label

pub fn PlainLine.written(self) -> Str {
  match self {
    :label(subject) => subject.label
    :blank => ""
    :no_label => "spine"
  }
}

pub table Padding | written: Str {
  bare            | ""
  ascii           | " \t"
  no_break        | "\u{a0}"
  wide            | "\u{3000}"
}

// What ends a "no scan has" message, if the list has a bare label.
pub const nameless_advice = "; a scan with no name can't be rejected, so delete its line"

// What's said on standard error about an extra's label that needs retaking.
pub fn retake_message(label: Str) -> Text {
  "gatherings: {label} needs retaking, though an unwanted extra's lines can be deleted\n"
}
