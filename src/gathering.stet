// One bundle of nested sheets: which leaves it has, which of them share a sheet, and which are
// lost.

pub const max_gathering_leaves = 500

// D4 is { number: 4 }, and D4+1, the first leaf inserted after it, is { number: 4, suffix: 1 }. So
// an original leaf keeps its name whatever is added or lost, and names sort in the order of the
// book.
pub data Leaf { number: Int, suffix: Int = 0 }

pub Leaf is Ordered

pub fn Leaf.name(self, signature: Str) -> Text {
  if @suffix == 0 { "{signature}{@number}" } else { "{signature}{@number}+{@suffix}" }
}

// Leaves that were added after an original one, or at the front if `after` is 0. They're either
// single, or folded into nested sheets.
pub data Insertion { after: Size, leaves: Size, is_folded: Bool = false }

// What a formula says about one gathering, which may be impossible.
pub data Description {
  signature: Text,
  size: Size,
  insertions: List<Insertion> = [],
  lost: List<Leaf> = [],
}

pub type Impossible =
  | unfoldable(Int)
  | no_such_leaf(Leaf)
  | lost_twice(Leaf)
  | singles_noted_twice(after: Int)
  | too_large

pub type Gathering {
  pub readonly leaves: Set<Leaf> = Set(),
  pub readonly partners: Map<Leaf, Leaf> = Map(),
  pub readonly lost: Set<Leaf> = Set(),
  // How many leaves have been inserted after each original one.
  inserted_after: Map<Int, Int> = Map(),
}
  // **One partner.** Partners are two different leaves, and neither is anyone else's partner.
  claim every leaf, partner in @partners {
    leaf != partner and @leaves.has(leaf) and @partners.get(partner) == leaf
  }
  claim every leaf in @lost { @leaves.has(leaf) }
  claim every leaf in @leaves { leaf.suffix <= (@inserted_after.get(leaf.number) else 0) }
  claim every _, count in @inserted_after { count >= 0 }

// How many leaves these notes put after an original one.
pub spec fn added_after(insertions: [Insertion], number: Int) -> Int {
  insertions.sum(note => if note.after == number { note.leaves } else { 0 })
}

// Whether the formula gives this leaf, either as an original or in a note. It may be lost.
pub spec fn Description.gives(self, leaf: Leaf) -> Bool {
  if leaf.suffix == 0 {
    1 <= leaf.number <= @size
  } else {
    1 <= leaf.suffix <= added_after(@insertions, leaf.number)
  }
}

// The suffix of the inserted leaf that shares this one's sheet, or none if there's no such leaf.
// The leaves of a folded note pair up from the outside in.
pub spec fn inserted_partner(insertions: [Insertion], number: Int, suffix: Int) -> Int? {
  claim if result is some(other) {
    1 <= suffix <= added_after(insertions, number) and 1 <= other <= added_after(insertions, number)
  }

  note = insertions.last() else return none
  earlier = insertions[..insertions.size - 1]
  first = added_after(earlier, number) + 1
  last = first + note.leaves - 1
  if note.after != number or not first <= suffix <= last {
    return inserted_partner(earlier, number, suffix)
  }

  if note.is_folded { first + last - suffix } else { none }
}

// Whether the formula gives the leaf this partner, or leaves it without one if that's none. The
// first original leaf is joined to the last, and so on inward, whatever is inserted or lost.
pub spec fn Description.joins(self, leaf: Leaf, partner: Leaf?) -> Bool {
  inserted = inserted_partner(@insertions, leaf.number, leaf.suffix)
  is_original_fold = leaf.suffix == 0 and @size > 1 and @gives(leaf)
  match partner {
    none => not is_original_fold and inserted is none
    some(other) if is_original_fold => other.suffix == 0 and leaf.number + other.number == @size + 1
    some(other) => other.number == leaf.number and inserted == other.suffix
  }
}

// Single leaves that lie together have one note. A second is a slip that would make up leaves, as
// in `A1+1, A1+2`, which names two and would insert three.
pub spec fn are_singles_apart(insertions: [Insertion]) -> Bool {
  every to, later in insertions {
    every from, earlier in insertions[..to] {
      if earlier.after == later.after and not earlier.is_folded and not later.is_folded {
        any at in from..to {
          insertions[at].after == later.after and insertions[at].is_folded
        }
      }
    }
  }
}

// How many leaves the formula gives, original or inserted, lost or not.
pub spec fn Description.leaf_count(self) -> Int { @size + @insertions.sum(note => note.leaves) }

// Sheets have two leaves each, and a note can only be about a leaf that's there.
pub spec fn Description.is_possible(self) -> Bool {
  (@size == 1 or (@size >= 2 and @size % 2 == 0))
    and @leaf_count() <= 500
    and (every note in @insertions {
      note.after <= @size and if note.is_folded { note.leaves >= 2 and note.leaves % 2 == 0 }
    })
    and are_singles_apart(@insertions)
    and every at, leaf in @lost { @gives(leaf) and not @lost[..at].has(leaf) }
}

pub fn Gathering.of(description: Description) -> Gathering {
  claim succeeds == description.is_possible()
  claim if succeeds { result.leaves.size == description.leaf_count() }

  // **Just its leaves.** None is left out, and none is made up.
  claim if succeeds {
    every leaf: Leaf { result.leaves.has(leaf) == description.gives(leaf) }
  }

  // **Just its sheets.** No sheet is split, and no other leaves are joined.
  claim if succeeds {
    every leaf: Leaf { description.joins(leaf, result.partners.get(leaf)) }
  }

  // **Just its losses.**
  claim if succeeds {
    every leaf: Leaf { result.lost.has(leaf) == description.lost.has(leaf) }
  }

  if description.is_too_large() { fail Impossible.too_large }

  size = description.size
  if size != 1 and not is_foldable(size) { fail Impossible.unfoldable(size) }

  var gathering = Gathering.folded(size)
  for at, insertion in description.insertions {
    // The notes so far are possible. The prover can find this, but only by a long search.
    invariant every note in description.insertions[..at] {
      note.after <= size and if note.is_folded { is_foldable(note.leaves) }
    }

    invariant are_singles_apart(description.insertions[..at])
    invariant gathering.leaves.size == size + description.insertions[..at].sum(note => note.leaves)
    invariant every number: Int {
      gathering.inserted_at(number) == added_after(description.insertions[..at], number)
    }

    invariant every leaf: Leaf {
      gathering.leaves.has(leaf)
        == if leaf.suffix == 0 {
          1 <= leaf.number <= size
        } else {
          1 <= leaf.suffix <= gathering.inserted_at(leaf.number)
        }
    }

    invariant every leaf: Leaf {
      so_far = Description { ..description, insertions: description.insertions[..at] }
      so_far.joins(leaf, gathering.partners.get(leaf))
    }

    if insertion.after > size {
      fail Impossible.no_such_leaf(Leaf { number: insertion.after })
    }

    if not insertion.is_folded {
      if ends_in_singles(description.insertions[..at], insertion.after) {
        fail Impossible.singles_noted_twice(insertion.after)
      }

      gathering.insert_singles(insertion.after, insertion.leaves)
    } else if is_foldable(insertion.leaves) {
      gathering.insert_sheets(insertion.after, insertion.leaves / 2)
    } else {
      fail Impossible.unfoldable(insertion.leaves)
    }
  }

  for at, leaf in description.lost {
    invariant every any_leaf: Leaf {
      gathering.lost.has(any_leaf) == description.lost[..at].has(any_leaf)
    }

    // The losses so far are possible, which would take a long search too.
    invariant every index, done in description.lost[..at] {
      description.gives(done) and not description.lost[..index].has(done)
    }

    gathering.lose(leaf)
  }

  gathering
}

// The numbers in a formula can add up to more than an Int holds.
fn Description.is_too_large(self) -> Bool {
  @size + @insertions.sum(note => i128(note.leaves)) > max_gathering_leaves
}

fn is_foldable(leaves: Int) -> Bool { leaves > 0 and leaves % 2 == 0 }

// Whether the last of the notes for this place is of single leaves.
fn ends_in_singles(insertions: [Insertion], after: Int) -> Bool {
  insertions.last_where(note => note.after == after) is some(last) and not last.is_folded
}

// The first leaf shares a sheet with the last, the second with the one before that, and so on.
spec fn is_nested(partners: Map<Leaf, Leaf>, size: Size) -> Bool {
  size == 1 or every number in 1..=size {
    partners.get(Leaf { number }) is some(partner)
      and partner.number == size + 1 - number
      and partner.suffix == 0
  }
}

// The gathering as it left the printer.
fn Gathering.folded(size: Size) -> Gathering {
  proved require size == 1 or is_foldable(size)
  claim is_nested(result.partners, size) and result.lost.is_empty()
  claim every leaf: Leaf {
    result.leaves.has(leaf) == (leaf.suffix == 0 and 1 <= leaf.number <= size)
  }

  claim result.leaves.size == size
  claim result.inserted_after.is_empty()
  claim if size == 1 { result.partners.is_empty() }

  var gathering = Gathering {}
  if size == 1 {
    gathering.leaves.add(Leaf { number: 1 })
    return gathering
  }

  for sheet in 0..size / 2 {
    invariant gathering.leaves.size == 2 * sheet
    invariant every leaf: Leaf {
      gathering.leaves.has(leaf)
        == (leaf.suffix == 0 and (1 <= leaf.number <= sheet or size - sheet < leaf.number <= size))
    }

    invariant every number in 1..=size {
      if number <= sheet or number > size - sheet {
        gathering.partners.get(Leaf { number }) == Leaf { number: size + 1 - number }
      }
    }

    gathering.add_sheet(Leaf { number: 1 + sheet }, Leaf { number: size - sheet })
  }

  gathering
}

fn Gathering.add_sheet(edit self, first: Leaf, second: Leaf) {
  proved require first != second and not @leaves.has(first) and not @leaves.has(second)
  proved require first.suffix <= @inserted_at(first.number)
  proved require second.suffix <= @inserted_at(second.number)

  @leaves.add(first)
  @leaves.add(second)
  @partners[first] = second
  @partners[second] = first
}

fn Gathering.inserted_at(self, number: Int) -> Int { @inserted_after.get(number) else 0 }

// `grown` is this gathering with `count` more leaves, behind any that already follow leaf `after`.
spec fn Gathering.grows_to(self, grown: Gathering, after: Int, count: Int) -> Bool {
  earlier = @inserted_at(after)
  (every number: Int {
    grown.inserted_at(number) == @inserted_at(number) + if number == after { count } else { 0 }
  })
    and every leaf: Leaf {
      grown.leaves.has(leaf)
        == (@leaves.has(leaf)
          or (leaf.number == after and earlier < leaf.suffix <= earlier + count))
    }
}

fn Gathering.insert_singles(edit self, after: Int, count: Size) {
  claim (old self).grows_to(self, after, count)
  claim @leaves.size == (old @leaves).size + count
  claim identical(@partners, old @partners)

  for done in 0..count {
    invariant (old self).grows_to(self, after, done)

    @insert_single(after)
  }
}

fn Gathering.insert_single(edit self, after: Int) {
  // **Partners stay.** There's one new leaf, which has no partner, and no other leaf's changes.
  claim identical(@partners, old @partners)
  claim @leaves.size == (old @leaves).size + 1

  suffix = @inserted_at(after) + 1
  @inserted_after[after] = suffix
  @leaves.add(Leaf { number: after, suffix })
}

fn Gathering.insert_sheets(edit self, after: Int, sheets: Size) {
  claim (old self).grows_to(self, after, 2 * sheets)
  claim @leaves.size == (old @leaves).size + 2 * sheets
  claim every leaf in old @leaves { @partners.get(leaf) == (old @partners).get(leaf) }
  claim every leaf in @leaves {
    if not (old @leaves).has(leaf) {
      @partners.get(leaf) is some(partner)
        and partner.number == after
        and leaf.suffix + partner.suffix == (old self).inserted_at(after) + 1 + @inserted_at(after)
    }
  }

  first = @inserted_at(after) + 1
  last = first + 2 * sheets - 1
  @inserted_after[after] = last
  for sheet in 0..sheets {
    invariant every leaf: Leaf {
      is_placed = first <= leaf.suffix < first + sheet or last - sheet < leaf.suffix <= last
      @leaves.has(leaf) == ((old @leaves).has(leaf) or (leaf.number == after and is_placed))
    }

    invariant every leaf in old @leaves { @partners.get(leaf) == (old @partners).get(leaf) }

    @add_sheet(
      Leaf { number: after, suffix: first + sheet },
      Leaf { number: after, suffix: last - sheet },
    )
  }
}

fn Gathering.lose(edit self, leaf: Leaf) {
  if not @leaves.has(leaf) { fail Impossible.no_such_leaf(leaf) }
  if not @lost.add(leaf) { fail Impossible.lost_twice(leaf) }
}

// All of the leaves, lost ones included, from the front of the gathering to its back.
pub fn Gathering.in_order(self) -> List<Leaf> { @leaves.keys().sorted() }

pub spec fn Gathering.survives(self, leaf: Leaf) -> Bool {
  @leaves.has(leaf) and not @lost.has(leaf)
}
