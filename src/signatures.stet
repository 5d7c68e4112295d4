// A signature names a gathering. It's made of letters or stars, and once the alphabet has run out,
// the number of the round goes in front: A, B, … Z, 2A, 2B.

// Printers signed their gatherings without J, U or W.
const alphabets: List<Text> = ["ABCDEFGHIKLMNOPQRSTVXYZ", "abcdefghiklmnopqrstvxyz"]

pub spec fn is_mark(byte: u8) -> Bool { byte is 'A'..='Z' | 'a'..='z' | '*' }

// A signature ends in a letter or a star, which keeps it apart from the number of a leaf.
pub spec fn is_signature(text: [u8]) -> Bool {
  text.size > 0
    and is_mark(text[text.size - 1])
    and every byte in text { is_mark(byte) or '0' <= byte <= '9' }
}

pub spec fn Signature.is_marked(self) -> Bool {
  @mark.size > 0 and every byte in @mark.bytes { is_mark(byte) }
}

pub data Signature { round: Size, mark: Text }

pub fn Signature.text(self) -> Text {
  claim if @is_marked() { is_signature(result) }

  if @round == 1 { @mark } else { "{@round}{@mark}" }
}

// Signatures in a row, which can be counted before they're written out. `alphabet` is an index into
// `alphabets`, and the ends are positions in it, both included.
pub type Run = one(Signature) | several(alphabet: Size, from: Int, to: Int)

// Returns the run from `first` to `last`, or none unless `last` is later in one alphabet.
pub fn run(first: Signature, last: Signature) -> Run? {
  alphabet = try alphabets.find_where(letters => letters.contains(first.mark))
  from = try first.position_in(alphabets[alphabet])
  to = try last.position_in(alphabets[alphabet])
  if from < to { :several(alphabet, from, to) } else { none }
}

pub fn Run.count(self) -> Int {
  match self {
    :one(_) => 1
    :several(_, from, to) => to - from + 1
  }
}

pub fn Run.name_at(self, step: Size) -> Text {
  claim is_signature(result) or (self is :one(only) and not only.is_marked())

  match self {
    :one(only) => only.text()
    :several(alphabet, from, _) => {
      letters = alphabets[alphabet]
      letter = (from + step) % letters.size
      Signature { round: (from + step) / letters.size, mark: letters[letter..letter + 1] }.text()
    }
  }
}

fn Signature.position_in(self, alphabet: Str) -> Int? {
  [letter] = @mark.bytes else return none
  @round * alphabet.size + try alphabet.find(letter)
}
