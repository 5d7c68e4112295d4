// A book's gatherings, in the order that they're sewn.
import ./gathering { Description, Gathering, Impossible }

pub type Book { pub readonly gatherings: Map<Text, Gathering> }

pub type ImpossibleBook = signed_twice(Text) | in_gathering(Text, Impossible)

pub fn ImpossibleBook.message(self) -> Text {
  match self {
    :signed_twice(signature) => "two gatherings are signed {signature}"
    :in_gathering(signature, :unfoldable(leaves)) =>
      "in {signature}, folded sheets can't make {leaves.with_noun("leaf", "leaves")}"
    :in_gathering(signature, :no_such_leaf(leaf)) => "there's no leaf {leaf.name(signature)}"
    :in_gathering(signature, :lost_twice(leaf)) =>
      "{leaf.name(signature)} is recorded as lost twice"
  }
}

pub fn Book.of(descriptions: [Description]) -> Book {
  var gatherings = Map<Text, Gathering>()
  for description in descriptions {
    signature = description.signature
    if gatherings.has(signature) { fail ImpossibleBook.signed_twice(signature) }
    gatherings[signature] = Gathering.of(description) catch reason {
      fail ImpossibleBook.in_gathering(signature, reason)
    }
  }

  Book { gatherings }
}

pub data LeafCount { signature: Text, original: Int, inserted: Int, lost: Int, surviving: Int }

// Counts the leaves one by one, where the old reader adds up the formula's numbers.
pub fn Book.leaf_counts(self) -> List<LeafCount> {
  @gatherings.map((signature, bundle) => LeafCount {
    signature,
    original: bundle.leaves.count(leaf => leaf.extra == 0),
    inserted: bundle.leaves.count(leaf => leaf.extra > 0),
    lost: bundle.lost.size,
    surviving: bundle.leaves.count(leaf => not bundle.lost.has(leaf)),
  })
}
