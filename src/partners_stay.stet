// Proves that a note that's added by hand, single or folded, changes no other leaf's partner. It
// says nothing of losses, which such an edit doesn't renumber. Nothing here runs.
import ./book { Book, are_signed, is_as_described }
import ./gathering { Description, Gathering, Insertion, added_after }
import ./renumbering { Renumbering }

// A note that's added to a gathering, with the notes that are ahead of it and behind it.
pub data Amendment { ahead: List<Insertion>, note: Insertion, behind: List<Insertion> }

// The gathering is `amended` with the note, and `plain` without it.
spec fn Amendment.turns(self, plain: Description, amended: Description) -> Bool {
  amended.signature == plain.signature
    and amended.size == plain.size
    and plain.insertions == @ahead + @behind
    and (amended.insertions == @ahead + [@note] + @behind or @is_merged_in(amended.insertions))
}

// A single leaf beside others can't have a note of its own, so the number in theirs is raised.
spec fn Amendment.is_merged_in(self, notes: [Insertion]) -> Bool {
  at = @ahead.size - 1
  0 <= at < notes.size
    and merges(@ahead[at], @note, notes[at])
    and notes == @ahead[..at] + [notes[at]] + @behind
}

spec fn merges(first: Insertion, second: Insertion, both: Insertion) -> Bool {
  not (first.is_folded or second.is_folded or both.is_folded)
    and first.after == both.after
    and second.after == both.after
    and first.leaves + second.leaves == both.leaves
}

spec fn Amendment.renumbering(self) -> Renumbering {
  Renumbering { after: @note.after, ahead: added_after(@ahead, @note.after), added: @note.leaves }
}

pub proof fn inserting_keeps_partners(
  plain: [Description],
  amended: [Description],
  at: Size,
  amendment: Amendment,
) {
  require at < plain.size, at < amended.size, amendment.turns(plain[at], amended[at])
  require are_signed(plain), are_signed(amended)

  spec change = amendment.renumbering()

  // **Partners stay,** wherever the note is put, and whether its leaves are single or folded.
  claim if Book.of(plain) returns before and Book.of(amended) returns grown {
    signature = plain[at].signature
    change.keeps_partners(before.gatherings[signature], grown.gatherings[signature])
  }

  in_notes(amendment, plain[at], amended[at])
  prove every before: Gathering, grown: Gathering {
    if is_as_described(before, plain[at]) and is_as_described(grown, amended[at]) {
      change.keeps_partners(before, grown)
    }
  } by {
    // What holds of the notes then holds of the gatherings that they give.
    renumbering.from_notes(change, plain[at], amended[at], before, grown)
  }
}

proof fn in_notes(amendment: Amendment, plain: Description, amended: Description) {
  require amendment.turns(plain, amended)

  spec change = amendment.renumbering()
  claim change.extends(plain.insertions, amended.insertions)

  spec ahead = amendment.ahead
  if amendment.is_merged_in(amended.insertions) {
    spec merged = ahead[..ahead.size - 1] + [amended.insertions[ahead.size - 1]]
    renumbering.later_notes_move(change, ahead, merged, amendment.behind)
  } else {
    renumbering.later_notes_move(change, ahead, ahead + [amendment.note], amendment.behind)
  }
}
