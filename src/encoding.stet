// How a file was saved: its byte-order mark, its encoding and its line endings. The proof shows
// that a list of scans is read alike however its lines end.

pub const byte_order_mark = "\u{feff}"

// In UTF-16, each character of a label has a zero byte beside it.
pub fn looks_like_utf16(list: [u8]) -> Bool {
  list.has(0) or list is [0xff, 0xfe, ..] | [0xfe, 0xff, ..]
}

pub fn with_lf_endings(list: [u8]) -> List<u8> { list.replace("\r\n", "\n").replace("\r", "\n") }

// A list whose lines end in LF, as it would be saved with another ending.
spec fn saved_with(list: [u8], ending: [u8]) -> [u8] {
  claim every byte: u8 {
    result.has(byte) == ((byte != '\n' and list.has(byte)) or (list.has('\n') and ending.has(byte)))
  }

  first = list.first() else return []
  (if first == '\n' { ending } else { [first] }) + saved_with(list[1..], ending)
}

pub proof fn endings_make_no_difference(list: [u8], saved: [u8]) {
  require not list.has('\r')
  require saved == list or saved == saved_with(list, "\r\n") or saved == saved_with(list, "\r")

  // **Any ending.** The labels are read from the same bytes, so even the line numbers are the same.
  claim with_lf_endings(saved) == list
  claim looks_like_utf16(saved) == looks_like_utf16(list)

  is_undone(list, "\r\n")
  is_undone(list, "\r")
}

// This is by induction on the list's bytes.
proof fn is_undone(list: [u8], ending: [u8]) {
  require not list.has('\r'), ending == "\r\n" or ending == "\r"
  claim saved_with(list, ending).replace(ending, "\n") == list

  if list.size > 0 {
    is_undone(list[1..], ending)
    if list[0] != '\n' {
      is_passed_over(list[0], saved_with(list[1..], ending), ending)
    }
  }
}

proof fn is_passed_over(byte: u8, rest: [u8], ending: [u8]) {
  require byte != '\r', ending == "\r\n" or ending == "\r"
  claim ([byte] + rest).replace(ending, "\n") == [byte] + rest.replace(ending, "\n")
}
