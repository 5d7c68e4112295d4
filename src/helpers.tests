import ./gathering { Insertion }

// Notes more leaves as a cataloger has to, with one note for single leaves that lie together.
pub fn add_leaves(edit notes: List<Insertion>, added: Insertion) {
  if not added.is_folded
      and notes.find_last_where(note => note.after == added.after) is some(at)
      and not notes[at].is_folded {
    notes[at].leaves += added.leaves
  } else {
    notes.push(added)
  }
}
