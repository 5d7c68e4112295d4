// Says what it means for a book to gain one single leaf by `insert`, losses and all, with the
// lemmas that new_leaf.stet needs to prove it. Nothing here runs.
import ./book { Book, LeafName, are_signed, is_as_described }
import ./gathering { Description, Gathering, Insertion, Leaf, added_after, inserted_partner }
import ./renumbering { Renumbering }

spec fn one_leaf(after: Leaf) -> Renumbering {
  Renumbering { after: after.number, ahead: after.suffix, added: 1 }
}

// Names sort in the order of the book, so no leaf can lie between these two.
spec fn is_directly_after(after: Leaf, leaf: Leaf) -> Bool {
  leaf.number == after.number and leaf.suffix == after.suffix + 1
}

// There's one new leaf, which is single and isn't lost. Each other leaf is still there, with the
// same partner or still with none, and is lost just if it was.
spec fn gains_leaf(plain: Gathering, grown: Gathering, after: Leaf) -> Bool {
  grown.leaves.size == plain.leaves.size + 1
    and (every added: Leaf {
      if is_directly_after(after, added) {
        grown.survives(added) and grown.partners.get(added) is none
      }
    })
    and one_leaf(after).keeps_partners(plain, grown)
    and every leaf: Leaf, renamed: Leaf {
      if one_leaf(after).renames(leaf, renamed) { grown.lost.has(renamed) == plain.lost.has(leaf) }
    }
}

spec fn is_unchanged(plain: Gathering, grown: Gathering) -> Bool {
  grown.leaves.size == plain.leaves.size and every leaf: Leaf {
    grown.leaves.has(leaf) == plain.leaves.has(leaf)
      and grown.lost.has(leaf) == plain.lost.has(leaf)
      and grown.partners.get(leaf) == plain.partners.get(leaf)
  }
}

pub spec fn book_gains_leaf(plain: Book, grown: Book, after: LeafName) -> Bool {
  grown.gatherings.keys() == plain.gatherings.keys()
    and plain.gatherings.has(after.signature)
    and every signature, bundle in plain.gatherings {
      grown.gatherings.get(signature) is some(now)
        and if signature == after.signature {
          gains_leaf(bundle, now, after.leaf)
        } else {
          is_unchanged(bundle, now)
        }
    }
}

// The name is that of a leaf, which may be lost, or stands for the front of a gathering.
pub spec fn has_leaf(descriptions: [Description], after: LeafName) -> Bool {
  any description in descriptions {
    description.signature == after.signature
      and (description.gives(after.leaf) or (after.leaf.number == 0 and after.leaf.suffix == 0))
  }
}

pub spec fn splits_sheet(descriptions: [Description], after: LeafName) -> Bool {
  any description in descriptions {
    description.signature == after.signature and is_inside_sheet(description.insertions, after.leaf)
  }
}

pub spec fn is_full(descriptions: [Description], after: LeafName) -> Bool {
  descriptions.sum(description => description.leaf_count()) == 20_000
    or any description in descriptions {
      description.signature == after.signature and description.leaf_count() == 500
    }
}

// Whether an inserted sheet has one half at or ahead of this leaf, and the other behind it.
pub spec fn is_inside_sheet(notes: [Insertion], after: Leaf) -> Bool {
  any suffix in 1..=after.suffix {
    inserted_partner(notes, after.number, suffix) is some(partner) and partner > after.suffix
  }
}

// `amended` gives the leaves and the sheets that `notes` gives, and a single leaf after `after`.
pub spec fn adds_single(notes: [Insertion], amended: [Insertion], after: Leaf) -> Bool {
  amended.sum(note => note.leaves) == notes.sum(note => note.leaves) + 1
    and one_leaf(after).extends(notes, amended)
    and inserted_partner(amended, after.number, after.suffix + 1) is none
}

// `amended` describes the same gathering, with a single leaf after `after` and its losses renamed.
pub spec fn amends(plain: Description, amended: Description, after: Leaf) -> Bool {
  amended.signature == plain.signature
    and amended.size == plain.size
    and adds_single(plain.insertions, amended.insertions, after)
    and amended.lost.size == plain.lost.size
    and every at, leaf in plain.lost { one_leaf(after).renames(leaf, amended.lost[at]) }
}

pub proof fn in_book(plain: [Description], amended: [Description], at: Size, after: LeafName) {
  require at < plain.size, amended.size == plain.size, plain[at].signature == after.signature
  require amends(plain[at], amended[at], after.leaf)
  require every other, description in plain { other == at or amended[other] == description }
  require are_signed(plain), are_signed(amended)
  claim if Book.of(plain) returns before and Book.of(amended) returns grown {
    book_gains_leaf(before, grown, after)
  }

  prove every before: Gathering, grown: Gathering {
    if is_as_described(before, plain[at])
        and is_as_described(grown, amended[at])
        and grown.leaves.size == before.leaves.size + 1 {
      gains_leaf(before, grown, after.leaf)
    }
  } by {
    in_gathering(plain[at], amended[at], before, grown, after.leaf)
  }
}

pub proof fn in_equal_book(plain: Book, grown: Book, read_back: Book, after: LeafName) {
  require book_gains_leaf(plain, grown, after)
  require read_back.gatherings.entry_list() == grown.gatherings.entry_list()
  claim book_gains_leaf(plain, read_back, after)
}

proof fn in_gathering(
  plain: Description,
  amended: Description,
  before: Gathering,
  grown: Gathering,
  after: Leaf,
) {
  require amends(plain, amended, after)
  require is_as_described(before, plain), is_as_described(grown, amended)
  require grown.leaves.size == before.leaves.size + 1
  claim gains_leaf(before, grown, after)

  renumbering.from_notes(one_leaf(after), plain, amended, before, grown)
}

// Later notes don't change the sheets that earlier ones give. This is by induction on them.
pub proof fn sheets_stay(ahead: [Insertion], behind: [Insertion], number: Int) {
  claim every suffix: Int {
    if suffix <= added_after(ahead, number) {
      inserted_partner(ahead + behind, number, suffix) == inserted_partner(ahead, number, suffix)
    }
  }

  if behind.size > 0 { sheets_stay(ahead, behind[..behind.size - 1], number) }
}

// The new leaf stays single, whatever notes are behind it. This is by induction too.
pub proof fn with_later_notes(
  ahead: [Insertion],
  amended: [Insertion],
  behind: [Insertion],
  after: Leaf,
) {
  require adds_single(ahead, amended, after)
  claim adds_single(ahead + behind, amended + behind, after)

  // This covers the other leaves, so the induction is only about the new one.
  renumbering.later_notes_move(one_leaf(after), ahead, amended, behind)
  if behind.size > 0 {
    with_later_notes(ahead, amended, behind[..behind.size - 1], after)
  }
}
