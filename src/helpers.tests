// The inputs that several modules' tests draw.
import ./gathering { Description, Gathering, Insertion }

type Sheets = Int where 0 <= it <= 5
type Place = Int where 0 <= it <= 10
type Count = Int where 1 <= it <= 4

// Some single leaves, or some nested sheets, to insert in a gathering of any size.
pub data Addition { place: Place, count: Count, is_folded: Bool }

// That's enough to fill a gathering.
type Additions = List<Addition> where it.size <= 82

// A possible gathering. With no sheets it's one leaf. `losses` goes through its leaves in order.
pub data Plan { sheets: Sheets, additions: Additions, losses: List<Bool> }

pub fn Plan.size(self) -> Size { max(2 * @sheets, 1) }

pub fn Plan.description(self, signature: Str) -> Description {
  insertions = as_noted(fitted(@additions, @size()))
  var description = Description { signature, size: @size(), insertions }
  for at, leaf in Gathering.of(description).in_order() {
    if @losses.get(at) == true { description.lost.push(leaf) }
  }

  description
}

// What each addition inserts in a gathering of this size. Any that it has no room for is left out.
pub fn fitted(additions: [Addition], size: Size) -> List<Insertion> {
  var insertions = List<Insertion>(), room = 500 - size
  for addition in additions {
    Addition { place, count, is_folded } = addition
    leaves = if is_folded { 2 * count } else { count }
    if leaves > room { continue }
    room -= leaves
    insertions.push(Insertion { after: place % (size + 1), leaves, is_folded })
  }

  insertions
}

// Notes the leaves as a cataloger has to, with one note for single leaves that lie together.
pub fn as_noted(insertions: [Insertion]) -> List<Insertion> {
  var notes = List<Insertion>()
  for added in insertions {
    if not added.is_folded
        and notes.find_last_where(note => note.after == added.after) is some(at)
        and not notes[at].is_folded {
      notes[at].leaves += added.leaves
    } else {
      notes.push(added)
    }
  }

  notes
}

// Every text that's made by deleting one character of an ASCII sample, or by putting one of
// `characters` in it, either between two others or instead of one. The sample is there too.
pub fn one_edit_away(sample: Str, characters: Str) -> List<Text> {
  var texts = List<Text>()
  for at in 0..=sample.size {
    for replaced in 0..=min(1, sample.size - at) {
      for added in characters.char_list().map(c => "{c}") + [""] {
        texts.push(sample[..at] + added + sample[at + replaced..])
      }
    }
  }

  texts
}
