import ./helpers { one_edit_away }

fn signatures_of(text: Str) -> Text { read(text).map(each => each.signature).join(" ") }

fn refusal(text: Str) -> Text {
  _ = read(text) catch e { return "{e.line}:{e.column} {e.message}" }
  "accepted"
}

expect signatures_of("pi^1 *^2\r\n\tH-K^8 Aa^4\n") == "pi * H I K Aa"
expect signatures_of("T-2B^8 9z-10a^4") == "T V X Y Z 2A 2B 9z 10a"
expect read("A-2Z^8").size == 46

test "each note goes to the gathering that it names" {
  expect read("A-B^8 ( -B3,A4+2 , A0+^4, -A4+1 )") == [
    Description {
      signature: "A",
      size: 8,
      insertions: [
        Insertion { after: 4, leaves: 2 },
        Insertion { after: 0, leaves: 4, is_folded: true },
      ],
      lost: [Leaf { number: 4, suffix: 1 }],
    },
    Description { signature: "B", size: 8, lost: [Leaf { number: 3 }] },
  ]
}

test "a mistake is reported with its line and column" {
  expect refusal("") == "1:1 expected a signature, such as A or 2B"
  expect refusal("A^8\nB8") == "2:2 expected ^ and the number of leaves"
  expect refusal("A^") == "1:3 expected a number"
  expect refusal("A^8B^8") == "1:4 expected a space before the next gathering"
  expect refusal("A^8(-A1") == "1:8 expected a comma or a closing parenthesis"
  expect refusal("A^8(A1)") == "1:7 expected + here, or - before a lost leaf"
  expect refusal("A^8(A1+0)") == "1:8 expected 1 or more"
  expect refusal("A^8 B^8(-A1)") == "1:10 a note about A has to follow that gathering"
  expect refusal(each("1A^8", "02A^8")) == "1:1 rounds are 2, 3, 4 and so on"
}

expect refusal(each("B-A^8", "A-A^8", "A-J^8", "A-c^8", "AB-C^8", "*-2*^8"))
  == "1:1 a run goes forward through one alphabet, without J, U or W"

expect refusal(each("A^9223372036854775807", "A^99999999999999999999"))
  == "1:3 this number is too large"

test "no more gatherings are listed than a book could have" {
  expect read("A-870N^1").size == 20_000
  expect refusal(each("A-870O^1", "A-72057594037927935Z^72057594037927935"))
    == "1:1 a book may have at most 20000 leaves"
  expect refusal(each("A-870N^1 *^1", "A-500Z^1 a-500z^1"))
    == "1:10 a book may have at most 20000 leaves"
}

test "too many empty gatherings are refused, but not as too large" {
  expect refusal("A-8888888B^0") == "1:1 in A, folded sheets can't make 0 leaves"
  expect refusal("*^0 A-870N^1") == "1:5 in *, folded sheets can't make 0 leaves"
}

expect read_page("2A04+1v")
  == Page { signature: "2A", leaf: Leaf { number: 4, suffix: 1 }, side: :back }

expect read_page(each("", "A1", "Ar", "1r", "A1R", "A1+0r", "A1rv", "A1 r", "A1r.tif")) is none

test "a page's label reads back as that page" (number: Size, suffix: Size, side: Side) {
  page = Page { signature: each("A", "r", "12v", "pi", "**"), leaf: Leaf { number, suffix }, side }
  expect read_page(page.label()) == page
}

// Drops each zero that's in front of a leaf's number, or of an inserted leaf's.
fn without_padding(label: Str) -> Text {
  var kept = ""
  for at, byte in label.bytes {
    starts_number = kept.bytes.last() is some(previous) and not previous.is_digit()
    has_more_digits = label.get(at + 1) is some(next) and next.is_digit()
    if not (byte == '0' and starts_number and has_more_digits) { kept.add(label[at..at + 1]) }
  }

  kept
}

// A misread label would stand in for a page that has no scan, which then wouldn't be requested.
test "a label that's one edit away is never taken for another page" {
  sample = each("A1r", "2B10+2v", "12rv01+010r", "*0+1v")
  for label in one_edit_away(sample, "0129AaRrv*-+^._ \u{663}") {
    if read_page(label) is some(page) { expect page.label() == without_padding(label) }
  }
}

expect read_leaf_name("2A04+01")
  == LeafName { signature: "2A", leaf: Leaf { number: 4, suffix: 1 } }

expect read_leaf_name(each("B0", "B00")) == LeafName { signature: "B", leaf: Leaf { number: 0 } }

expect read_leaf_name(each("", "B", "4", "B4r", "B4+0", "B4+", "B4+^2", "-B4", "B4 ", "02B4"))
  is none

test "a leaf's name reads back as that leaf" (number: Size, suffix: Size) {
  name = LeafName { signature: each("A", "r", "12v", "pi", "**"), leaf: Leaf { number, suffix } }
  expect read_leaf_name(name.text()) == name
}
