// Reads the shorthand, which README.md describes. It doesn't ask whether the book could exist,
// except that it won't list more gatherings than any book has.
//
//     formula = run { space run }
//     run     = signature [ "-" signature ] "^" number [ "(" note { "," note } ")" ]
//     note    = "-" leaf | signature number "+" [ "^" ] number
//     leaf    = signature number [ "+" number ]
//     label   = leaf ( "r" | "v" )
import scan { Scanner }
import ./book { ImpossibleBook, LeafName, Page, Side, are_signed, max_book_leaves }
import ./gathering { Description, Insertion, Leaf }
import ./signatures { Run, Signature }

const digits = ascii_set("0123456789")
const marks = ascii_set_where(c => c is 'A'..='Z' | 'a'..='z' | '*')
const spaces = ascii_set(" \t\r\n")

pub fn read(text: Str) -> List<Description> {
  claim if succeeds { are_signed(result) }

  var scanner = scan.new(text), descriptions = List<Description>()
  scanner.skip_while(spaces)
  loop {
    descriptions.append(read_run(edit scanner, descriptions))
    gap = scanner.eat_while(spaces)
    if scanner.is_at_end() { return descriptions }
    if gap.is_empty() {
      fail scanner.error("expected a space before the next gathering")
    }
  }
}

// Returns the page that a scan's label names, or none if it isn't written as a label.
pub fn read_page(label: Str) -> Page? {
  claim if label.is_empty() { result is none }

  side = try Side.all.first_where(choice => label.ends_with(choice.letter))
  LeafName { signature, leaf } = try read_leaf_name(try label.strip_suffix(side.letter))
  Page { signature, leaf, side }
}

// Returns none if the text isn't written as a leaf's name.
pub fn read_leaf_name(text: Str) -> LeafName? {
  var scanner = scan.new(text)
  signature = read_signature(edit scanner) catch _ { return none }
  leaf = read_leaf(edit scanner) catch _ { return none }
  if scanner.is_at_end() { LeafName { signature: signature.text(), leaf } } else { none }
}

fn read_run(edit scanner: Scanner, earlier: [Description]) -> List<Description> {
  claim if succeeds { are_signed(result) }

  start = scanner.offset()
  signed = read_signatures(edit scanner)
  if not scanner.eat("^") { fail scanner.error("expected ^ and the number of leaves") }
  size = read_number(edit scanner)
  if earlier.size + signed.count() > max_book_leaves {
    fail scanner.error_at(start, why_too_many(earlier, signed, size).message())
  }

  names = List.filled_by(signed.count(), step => signed.name_at(step))
  var run = Map.of(names, signature => (signature, Description { signature, size }))

  if eat_after_spaces(edit scanner, "(") {
    read_note(edit scanner, edit run)
    while eat_after_spaces(edit scanner, ",") { read_note(edit scanner, edit run) }
    scanner.skip_while(spaces)
    if not scanner.eat(")") {
      fail scanner.error("expected a comma or a closing parenthesis")
    }
  }

  run.values()
}

// With more gatherings than a book may have leaves, it's too large unless one of them is empty.
fn why_too_many(earlier: [Description], signed: Run, size: Size) -> ImpossibleBook {
  if earlier.first_where(description => description.size == 0) is some(empty) {
    return :in_gathering(empty.signature, :unfoldable(0))
  }

  if size == 0 { :in_gathering(signed.name_at(0), :unfoldable(0)) } else { :too_large }
}

// Leaves the spaces alone if something else follows them.
fn eat_after_spaces(edit scanner: Scanner, symbol: Str) -> Bool {
  var ahead = copy scanner
  ahead.skip_while(spaces)
  if not ahead.eat(symbol) { return false }
  scanner = ahead
  true
}

fn read_signatures(edit scanner: Scanner) -> Run {
  claim if succeeds and result is :one(only) { only.is_marked() }

  start = scanner.offset()
  first = read_signature(edit scanner)
  if not scanner.eat("-") { return :one(first) }
  signatures.run(first, read_signature(edit scanner))
    else fail scanner.error_at(start, "a run goes forward through one alphabet, without J, U or W")
}

fn read_note(edit scanner: Scanner, edit run: Map<Text, Description>) {
  scanner.skip_while(spaces)
  is_loss = scanner.eat("-")
  start = scanner.offset()
  signature = read_signature(edit scanner).text()
  edit description = run.get(signature)
    else fail scanner.error_at(start, "a note about {signature} has to follow that gathering")

  if is_loss {
    description.lost.push(read_leaf(edit scanner))
  } else {
    description.insertions.push(read_insertion(edit scanner))
  }
}

fn read_insertion(edit scanner: Scanner) -> Insertion {
  after = read_number(edit scanner)
  if not scanner.eat("+") {
    fail scanner.error("expected + here, or - before a lost leaf")
  }

  is_folded = scanner.eat("^")
  Insertion { after, leaves: read_positive(edit scanner), is_folded }
}

fn read_leaf(edit scanner: Scanner) -> Leaf {
  number = read_number(edit scanner)
  Leaf { number, suffix: if scanner.eat("+") { read_positive(edit scanner) } else { 0 } }
}

fn read_signature(edit scanner: Scanner) -> Signature {
  claim if succeeds { result.is_marked() }

  start = scanner.offset()
  var round: Size = 1
  if scanner.peek_byte() is some(first) and first.is_digit() {
    round = read_number(edit scanner)

    // Otherwise A, 1A and 01A would be three names for one gathering.
    if first == '0' or round == 1 { fail scanner.error_at(start, "rounds are 2, 3, 4 and so on") }
  }

  mark = scanner.eat_while(marks)
  if mark.is_empty() {
    fail scanner.error_at(start, "expected a signature, such as A or 2B")
  }

  Signature { round, mark }
}

fn read_positive(edit scanner: Scanner) -> Size {
  start = scanner.offset()
  number = read_number(edit scanner)
  if number == 0 { fail scanner.error_at(start, "expected 1 or more") }
  number
}

fn read_number(edit scanner: Scanner) -> Size {
  start = scanner.offset()
  written = scanner.eat_while(digits)
  if written.is_empty() { fail scanner.error("expected a number") }
  if written.to_int() is some(number) and Size.of(number) is some(size) { return size }
  fail scanner.error_at(start, "this number is too large")
}
