// Says how a page's label is spelled, and proves that it names just one page. Nothing here runs.
import ./book { Page }
import ./gathering { Leaf }
import ./signatures { is_signature }

// The part of a label that's between the signature and the side, such as 4 or 4+1.
spec fn numbering(leaf: Leaf) -> [u8] {
  claim every byte in result { '0' <= byte <= '9' or byte == '+' or byte == '-' }

  signed_decimal(leaf.number)
    + if leaf.suffix == 0 { [] } else { ['+'] + signed_decimal(leaf.suffix) }
}

pub spec fn spelling(page: Page) -> [u8] {
  page.signature.bytes + numbering(page.leaf) + [if page.side == :front { 'r' } else { 'v' }]
}

// Ahead of the side, the last letter or star ends the signature, and a plus sign ends the number.
pub proof fn names_one_page(page: Page, other: Page) {
  require is_signature(page.signature), is_signature(other.signature)

  // **One label, one page.** So a surviving page's label is never a lost page's too.
  claim if spelling(page) == spelling(other) { page == other }
}
