// A book's gatherings, in the order that they're sewn.
import ./gathering { Description, Gathering, Impossible, Leaf, max_gathering_leaves }
import ./labels
import ./signatures { is_signature }

pub const max_book_leaves = 20_000

pub type Book { pub readonly gatherings: Map<Text, Gathering> }
  claim every signature, _ in @gatherings { is_signature(signature) }
  // **The limits** count original and inserted leaves, lost or not.
  claim every _, bundle in @gatherings { bundle.leaves.size <= 500 }
  claim @gatherings.values().sum(bundle => bundle.leaves.size) <= 20_000

pub type ImpossibleBook = signed_twice(Text) | in_gathering(Text, Impossible) | too_large

pub fn ImpossibleBook.message(self) -> Text {
  match self {
    :signed_twice(signature) => "two gatherings are signed {signature}"
    :in_gathering(signature, :unfoldable(leaves)) =>
      "in {signature}, folded sheets can't make {leaves.with_noun("leaf", "leaves")}"
    :in_gathering(signature, :no_such_leaf(leaf)) => "there's no leaf {leaf.name(signature)}"
    :in_gathering(signature, :lost_twice(leaf)) =>
      "{leaf.name(signature)} is recorded as lost twice"
    :in_gathering(signature, :singles_noted_twice(after)) =>
      "two notes insert single leaves at {signature}{after}, so write one note for those leaves"
    :in_gathering(signature, :too_large) =>
      "{signature} is too large, since a gathering may have at most {max_gathering_leaves} leaves"
    :too_large => "a book may have at most {max_book_leaves} leaves"
  }
}

// The gathering has just the leaves, the sheets and the losses that its formula gives.
pub spec fn is_as_described(bundle: Gathering, description: Description) -> Bool {
  (every leaf: Leaf { bundle.leaves.has(leaf) == description.gives(leaf) })
    and (every leaf: Leaf { description.joins(leaf, bundle.partners.get(leaf)) })
    and every leaf: Leaf { bundle.lost.has(leaf) == description.lost.has(leaf) }
}

spec fn is_kept(description: Description, gatherings: Map<Text, Gathering>) -> Bool {
  gatherings.get(description.signature) is some(bundle)
    and is_as_described(bundle, description)
    and bundle.leaves.size == description.leaf_count()
}

pub spec fn are_signed(descriptions: [Description]) -> Bool {
  every description in descriptions { is_signature(description.signature) }
}

pub spec fn is_possible(descriptions: [Description]) -> Bool {
  descriptions.sum(description => description.leaf_count()) <= 20_000
    and every at, description in descriptions {
      description.is_possible()
        and every earlier in descriptions[..at] { earlier.signature != description.signature }
    }
}

pub fn Book.of(descriptions: [Description]) -> Book {
  proved require are_signed(descriptions)

  // **Every possible book** is accepted, and no other.
  claim succeeds == is_possible(descriptions)

  // **Just its gatherings,** in the formula's order.
  claim if succeeds {
    result.gatherings.keys() == descriptions.map(description => description.signature)
  }

  claim if succeeds {
    every description in descriptions { is_kept(description, result.gatherings) }
  }

  var gatherings = Map<Text, Gathering>(), leaves = 0
  for at, description in descriptions {
    invariant leaves == descriptions[..at].sum(done => done.leaf_count())

    // The book so far is possible, and the rest can only add to it. These save a long search.
    invariant is_possible(descriptions[..at])

    // So a book that passes the limit here would pass it in the end.
    prove leaves + description.leaf_count() <= descriptions.sum(each => each.leaf_count())

    signature = description.signature
    if gatherings.has(signature) { fail ImpossibleBook.signed_twice(signature) }
    bundle = Gathering.of(description) catch reason {
      fail ImpossibleBook.in_gathering(signature, reason)
    }

    leaves += bundle.leaves.size
    if leaves > max_book_leaves { fail ImpossibleBook.too_large }
    gatherings[signature] = bundle
  }

  Book { gatherings }
}

pub data LeafCount { signature: Text, original: Int, inserted: Int, lost: Int, surviving: Int }

// Counts the leaves one by one, where the old reader adds up the formula's numbers.
pub fn Book.leaf_counts(self) -> List<LeafCount> {
  @gatherings.map((signature, bundle) => LeafCount {
    signature,
    original: bundle.leaves.count(leaf => leaf.suffix == 0),
    inserted: bundle.leaves.count(leaf => leaf.suffix > 0),
    lost: bundle.lost.size,
    surviving: bundle.leaves.count(leaf => not bundle.lost.has(leaf)),
  })
}

// Such as B4 or B4+2. The book may not have that leaf, and B0 stands for the very front of B.
pub data LeafName { signature: Text, leaf: Leaf }

pub fn LeafName.text(self) -> Text { @leaf.name(@signature) }

pub table Side | letter: Str {
  front        | "r"  // recto
  back         | "v"  // verso
}

pub data Page { signature: Text, leaf: Leaf, side: Side }

pub fn Page.label(self) -> Text {
  claim result == labels.spelling(self)

  @leaf.name(@signature) + @side.letter
}

pub spec fn Book.has_surviving(self, page: Page) -> Bool {
  @gatherings.get(page.signature) is some(bundle) and bundle.survives(page.leaf)
}

// The pages that can still be scanned, in reading order.
pub fn Book.pages(self) -> List<Page> {
  // **One front and one back.** Each side of a surviving leaf is listed once, and nothing else is.
  claim every page: Page {
    result.count(listed => listed == page) == if @has_surviving(page) { 1 } else { 0 }
  }

  var pages = List<Page>()
  for signature, bundle in @gatherings {
    invariant every page: Page {
      pages.count(listed => listed == page)
        == if @has_surviving(page) and not _rest.has(page.signature) { 1 } else { 0 }
    }

    pages.append(pages_of(signature, bundle))
  }

  pages
}

fn pages_of(signature: Str, bundle: Gathering) -> List<Page> {
  claim every page: Page {
    result.count(listed => listed == page)
      == if page.signature == signature and bundle.survives(page.leaf) { 1 } else { 0 }
  }

  var pages = List<Page>()
  leaves = bundle.in_order()
  for at, leaf in leaves {
    invariant every page: Page {
      pages.count(listed => listed == page)
        == if page.signature == signature and not bundle.lost.has(page.leaf) {
          leaves[..at].count(done => done == page.leaf)
        } else {
          0
        }
    }

    if bundle.lost.has(leaf) { continue }
    pages.push(Page { signature, leaf, side: :front })
    pages.push(Page { signature, leaf, side: :back })
  }

  pages
}
