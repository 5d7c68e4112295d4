// A signature names a gathering. It's made of letters or stars, and once the alphabet has run out,
// the number of the round goes in front: A, B, … Z, 2A, 2B.

// Printers signed their gatherings without J, U or W.
const alphabets: List<Text> = ["ABCDEFGHIKLMNOPQRSTVXYZ", "abcdefghiklmnopqrstvxyz"]

pub data Signature { round: Size, mark: Text }

pub fn Signature.text(self) -> Text {
  if @round == 1 { @mark } else { "{@round}{@mark}" }
}

// Returns the signatures from `first` to `last`, or none unless `last` is later in one alphabet.
pub fn run(first: Signature, last: Signature) -> List<Text>? {
  alphabet = try alphabets.first_where(letters => letters.contains(first.mark))
  from = try first.position_in(alphabet)
  to = try last.position_in(alphabet)
  if from >= to { return none }

  List.filled_by(to - from + 1, step => {
    letter = (from + step) % alphabet.size
    Signature { round: (from + step) / alphabet.size, mark: alphabet[letter..letter + 1] }.text()
  })
}

fn Signature.position_in(self, alphabet: Str) -> Int? {
  [letter] = @mark.bytes else return none
  @round * alphabet.size + try alphabet.find(letter)
}
