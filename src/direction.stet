// The two ways that a page is converted.

import ./from_tibetan
import ./from_wylie
import ./orthography { Orthography }
import ./pieces { Piece }
import ./tshegs { Role }

pub type Direction = to_tibetan | to_wylie

// Converts the start of some text, given the role of the piece before it.
pub fn Direction.next_piece(self, text: Str, previous: Role, rules: Orthography) -> Piece {
  require not text.is_empty()
  claim result.is_in(text) and @is_faithful(result, text, previous, rules)

  match self {
    :to_tibetan => from_wylie.next_piece(text, previous, rules)
    :to_wylie => from_tibetan.next_piece(text, previous, rules)
  }
}

pub spec fn Direction.is_faithful(
  self,
  piece: Piece,
  text: Str,
  previous: Role,
  rules: Orthography,
) -> Bool {
  match self {
    :to_tibetan => from_wylie.is_faithful(piece, text, previous, rules)
    :to_wylie => from_tibetan.is_faithful(piece, text, rules)
  }
}
