// Says how a page's label is spelled, and proves that it names just one page. Nothing here runs.
import ./book { Page }
import ./gathering { Leaf }
import ./signatures { is_mark, is_signature }

// The part of a label that's between the signature and the side, such as 4 or 4+1.
spec fn numbering(leaf: Leaf) -> [u8] {
  claim every byte in result { '0' <= byte <= '9' or byte == '+' or byte == '-' }

  signed_decimal(leaf.number)
    + if leaf.extra == 0 { [] } else { ['+'] + signed_decimal(leaf.extra) }
}

pub spec fn spelling(page: Page) -> [u8] {
  page.signature.bytes + numbering(page.leaf) + [if page.side == :front { 'r' } else { 'v' }]
}

pub proof fn names_one_page(page: Page, other: Page) {
  require is_signature(page.signature), is_signature(other.signature)

  // **One label, one page.** So a surviving page's label is never a lost page's too.
  claim if spelling(page) == spelling(other) { page == other }

  if spelling(page) == spelling(other) {
    size = spelling(page).size
    prove spelling(page)[size - 1] == spelling(other)[size - 1]
    prove page.side == other.side
    prove spelling(page)[..size - 1] == page.signature.bytes + numbering(page.leaf)
    prove spelling(other)[..size - 1] == other.signature.bytes + numbering(other.leaf)
    signatures_match(page.signature, numbering(page.leaf), other.signature, numbering(other.leaf))
    leaves_match(page.leaf, other.leaf)
  }
}

// A signature ends at the last letter or star.
proof fn signatures_match(first: [u8], first_rest: [u8], second: [u8], second_rest: [u8]) {
  require is_signature(first), is_signature(second), first + first_rest == second + second_rest
  require every byte in first_rest { not is_mark(byte) }
  require every byte in second_rest { not is_mark(byte) }
  claim first == second and first_rest == second_rest

  prove is_mark((first + first_rest)[first.size - 1])
  prove is_mark((second + second_rest)[second.size - 1])
  prove first.size == second.size
}

// A leaf's number ends at the plus sign, if there is one.
proof fn leaves_match(leaf: Leaf, other: Leaf) {
  claim if numbering(leaf) == numbering(other) { leaf == other }

  splits(leaf)
  splits(other)
  distinct_ints_print_differently(leaf.number, other.number)
  distinct_ints_print_differently(leaf.extra, other.extra)
}

proof fn splits(leaf: Leaf) {
  claim numbering(leaf).parts('+')
    == if leaf.extra == 0 {
      [signed_decimal(leaf.number)]
    } else {
      [signed_decimal(leaf.number), signed_decimal(leaf.extra)]
    }

  parts_join(signed_decimal(leaf.number), '+', signed_decimal(leaf.extra))
}
