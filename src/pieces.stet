// What the two directions share about the text between asides, which they convert a piece at a
// time.

import ./alphabet { Unreadable }
import ./conversion { Concern }
import ./doubts { Doubt }
import ./orthography { Orthography }
import ./syllable { Converted, are_one_syllable }
import ./tshegs { Role }

pub type Word = sanskrit | other

// `size` bytes of the page, and what they become. An escaped letter has the role of a syllable, but
// isn't a word.
pub data Piece {
  size: Size,
  text: Text,
  role: Role,
  word: Word? = none,
  concerns: List<Concern> = [],
}

// Whether it takes up one or more whole characters at the start of the text.
pub spec fn Piece.is_in(self, text: [u8]) -> Bool {
  0 < @size <= text.size and text.is_boundary(@size)
}

// Whether it's a closer just if `tibetan`, which is its text in that script, is a closing bracket.
pub spec fn Piece.is_closer_if_bracket(self, tibetan: [u8]) -> Bool {
  (@role == :closer) == (tibetan == "༽" or tibetan == "༻")
}

// Whether it's this syllable, with a concern for each doubt and no others.
pub spec fn Piece.is_syllable(self, wylie: [u8], tibetan: [u8], rules: Orthography) -> Bool {
  any doubts: List<Doubt> {
    are_one_syllable(wylie, tibetan, doubts, @word == :sanskrit, rules)
      and @concerns == doubts.map(doubt => Concern.doubtful(doubt))
  }
}

pub fn syllable_piece(size: Size, take converted: Converted) -> Piece {
  concerns = converted.doubts.map(doubt => Concern.doubtful(doubt))
  word = if converted.is_sanskrit { Word.sanskrit } else { Word.other }
  Piece { size, text: take converted.text, role: :syllable, word, concerns }
}

pub fn unreadable_piece(source: Str, take why: Unreadable) -> Piece {
  Piece { ..copied_piece(source, :syllable, :unreadable(why)), word: :other }
}

pub fn copied_piece(source: Str, role: Role, take concern: Concern) -> Piece {
  Piece { size: source.size, text: source, role, concerns: [concern] }
}

// The number of bytes before the first character that doesn't pass the test.
pub spec fn run_size(text: Str, passes: fn(Char) -> Bool) -> Int {
  decreases text.size
  claim result >= 0

  char = text.chars.first() else return 0
  rest = text.slice(char.utf8_size(), text.size) else return 0
  if passes(char) { char.utf8_size() + run_size(rest, passes) } else { 0 }
}

// Returns the longest start of `text` whose characters all pass the test.
pub fn run_of(text: Str, passes: fn(Char) -> Bool) -> Str {
  claim text.starts_with(result) and text.is_boundary(result.size)
  claim result.size == run_size(text, passes)
  claim if text.chars.first() is some(first) and passes(first) { result.size > 0 }

  var rest = text
  while rest.chars.first() is some(char) and passes(char) {
    spec size = text.size - rest.size

    invariant rest.size <= text.size and rest.bytes == text.bytes[size..]
    invariant text.is_boundary(size) and run_size(text, passes) == size + run_size(rest, passes)

    _ = rest.next_char()
  }

  text.first_bytes(text.size - rest.size)
}
