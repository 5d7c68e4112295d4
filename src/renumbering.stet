// Says how new leaves renumber the others, and what it means for those to keep their partners.
// Nothing here runs. Two results are built on it, and neither includes the other:
//
// - partners_stay.stet is about an edit by hand, which may add a folded note, but moves no losses.
// - one_more_leaf.stet is about `insert`, which adds one single leaf, and has the losses follow.
import ./book { is_as_described }
import ./gathering { Description, Gathering, Insertion, Leaf, added_after, inserted_partner }

// `added` new leaves go after the original leaf `after`, behind `ahead` of those that were there.
pub spec data Renumbering { after: Int, ahead: Int, added: Int }

// The new leaves push back the later ones in their place, so A2+1 may become A2+2.
spec fn Renumbering.new_suffix(self, number: Int, suffix: Int) -> Int {
  if number == @after and suffix > @ahead { suffix + @added } else { suffix }
}

pub spec fn Renumbering.renames(self, leaf: Leaf, renamed: Leaf) -> Bool {
  renamed.number == leaf.number and renamed.suffix == @new_suffix(leaf.number, leaf.suffix)
}

// Each leaf is still there, with the same partner, or still with none.
pub spec fn Renumbering.keeps_partners(self, plain: Gathering, grown: Gathering) -> Bool {
  every leaf: Leaf, renamed: Leaf {
    if @renames(leaf, renamed) {
      grown.leaves.has(renamed) == plain.leaves.has(leaf) and match plain.partners.get(leaf) {
        none => grown.partners.get(renamed) is none
        some(partner) => grown.partners.get(renamed) is some(now) and @renames(partner, now)
      }
    }
  }
}

// `amended` gives the leaves and the inserted sheets that `notes` gives, and the new leaves. This
// is what each kind of edit has to show of its notes, and `from_notes` does the rest.
pub spec fn Renumbering.extends(self, notes: [Insertion], amended: [Insertion]) -> Bool {
  0 <= @ahead <= added_after(notes, @after)
    and @added >= 0
    and (every number: Int {
      added_after(amended, number)
        == added_after(notes, number) + if number == @after { @added } else { 0 }
    })
    and every number: Int, suffix: Int {
      now = inserted_partner(amended, number, @new_suffix(number, suffix))
      match inserted_partner(notes, number, suffix) {
        none => now is none
        some(partner) => now == @new_suffix(number, partner)
      }
    }
}

pub proof fn from_notes(
  change: Renumbering,
  plain: Description,
  amended: Description,
  before: Gathering,
  grown: Gathering,
) {
  require amended.size == plain.size, change.extends(plain.insertions, amended.insertions)
  require is_as_described(before, plain), is_as_described(grown, amended)
  claim change.keeps_partners(before, grown)
}

// The notes that are behind the new leaves just move back. This is by induction on them.
pub proof fn later_notes_move(
  change: Renumbering,
  ahead: [Insertion],
  amended: [Insertion],
  behind: [Insertion],
) {
  require change.extends(ahead, amended)
  claim change.extends(ahead + behind, amended + behind)

  if behind.size > 0 {
    later_notes_move(change, ahead, amended, behind[..behind.size - 1])
  }
}
