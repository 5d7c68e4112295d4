// Proves that inserting leaves changes no other leaf's partner, by comparing the books that a
// formula gives with and without them. Nothing here runs.
import ./book { Book, are_signed, is_as_described }
import ./gathering { Description, Gathering, Insertion, Leaf, added_after, inserted_partner }

// A note that's added to a gathering, with the notes that are ahead of it and behind it.
pub data Amendment { ahead: List<Insertion>, note: Insertion, behind: List<Insertion> }

// The gathering is `amended` with the note, and `plain` without it.
spec fn Amendment.turns(self, plain: Description, amended: Description) -> Bool {
  amended.signature == plain.signature
    and amended.size == plain.size
    and plain.insertions == @ahead + @behind
    and (amended.insertions == @ahead + [@note] + @behind or @is_merged_in(amended.insertions))
}

// A single leaf beside others can't have a note of its own, so the number in theirs is raised.
spec fn Amendment.is_merged_in(self, notes: [Insertion]) -> Bool {
  at = @ahead.size - 1
  0 <= at < notes.size
    and merges(@ahead[at], @note, notes[at])
    and notes == @ahead[..at] + [notes[at]] + @behind
}

spec fn merges(first: Insertion, second: Insertion, both: Insertion) -> Bool {
  not (first.is_folded or second.is_folded or both.is_folded)
    and first.after == both.after
    and second.after == both.after
    and first.leaves + second.leaves == both.leaves
}

// The note pushes back the leaves that later notes insert in the same place, so A2+1 may become
// A2+2.
spec fn Amendment.new_suffix(self, number: Int, suffix: Int) -> Int {
  is_behind = number == @note.after and suffix > added_after(@ahead, number)
  if is_behind { suffix + @note.leaves } else { suffix }
}

spec fn Amendment.renames(self, leaf: Leaf, renamed: Leaf) -> Bool {
  renamed.number == leaf.number and renamed.suffix == @new_suffix(leaf.number, leaf.suffix)
}

// Each leaf is still there, with the same partner, or still with none.
spec fn Amendment.keeps_partners(self, plain: Gathering, amended: Gathering) -> Bool {
  every leaf: Leaf, renamed: Leaf {
    if @renames(leaf, renamed) {
      amended.leaves.has(renamed) == plain.leaves.has(leaf) and match plain.partners.get(leaf) {
        none => amended.partners.get(renamed) is none
        some(partner) => amended.partners.get(renamed) is some(now) and @renames(partner, now)
      }
    }
  }
}

pub proof fn inserting_keeps_partners(
  plain: [Description],
  amended: [Description],
  at: Size,
  amendment: Amendment,
) {
  require at < plain.size, at < amended.size, amendment.turns(plain[at], amended[at])
  require are_signed(plain), are_signed(amended)

  // **Partners stay,** wherever the note is put, and whether its leaves are single or folded.
  claim if Book.of(plain) returns before and Book.of(amended) returns after {
    signature = plain[at].signature
    amendment.keeps_partners(before.gatherings[signature], after.gatherings[signature])
  }

  prove every before: Gathering, after: Gathering {
    if is_as_described(before, plain[at]) and is_as_described(after, amended[at]) {
      amendment.keeps_partners(before, after)
    }
  } by {
    in_one_gathering(amendment, plain[at], amended[at], before, after)
  }
}

proof fn in_one_gathering(
  amendment: Amendment,
  plain: Description,
  amended: Description,
  before: Gathering,
  after: Gathering,
) {
  require amendment.turns(plain, amended)
  require is_as_described(before, plain), is_as_described(after, amended)
  claim amendment.keeps_partners(before, after)

  prove every leaf: Leaf, renamed: Leaf {
    if amendment.renames(leaf, renamed) {
      after.leaves.has(renamed) == before.leaves.has(leaf) and match before.partners.get(leaf) {
        none => after.partners.get(renamed) is none
        some(partner) =>
          after.partners.get(renamed) is some(now) and amendment.renames(partner, now)
      }
    }
  } by {
    in_one_place(amendment, amendment.behind, leaf.number, leaf.suffix)
    if amendment.is_merged_in(amended.insertions) {
      both = amended.insertions[amendment.ahead.size - 1]
      in_one_note(amendment, both, amendment.behind, renamed.number, renamed.suffix)
    }

    prove 0
      <= added_after(amendment.ahead, leaf.number)
      <= added_after(plain.insertions, leaf.number)
  }
}

// This is by induction on the notes that are behind the new one.
proof fn in_one_place(amendment: Amendment, behind: [Insertion], number: Int, suffix: Int) {
  spec now = inserted_partner(
    amendment.ahead + [amendment.note] + behind,
    number,
    amendment.new_suffix(number, suffix),
  )
  claim match inserted_partner(amendment.ahead + behind, number, suffix) {
    none => now is none
    some(partner) => now == amendment.new_suffix(number, partner)
  }

  if behind.size > 0 {
    in_one_place(amendment, behind[..behind.size - 1], number, suffix)
  }
}

// One note of single leaves gives the same sheets as two would. This is by induction too.
proof fn in_one_note(
  amendment: Amendment,
  both: Insertion,
  behind: [Insertion],
  number: Int,
  suffix: Int,
) {
  require amendment.ahead.last() is some(first) and merges(first, amendment.note, both)

  spec earlier = amendment.ahead[..amendment.ahead.size - 1]
  claim inserted_partner(earlier + [both] + behind, number, suffix)
    == inserted_partner(amendment.ahead + [amendment.note] + behind, number, suffix)

  if behind.size > 0 {
    in_one_note(amendment, both, behind[..behind.size - 1], number, suffix)
  }
}
