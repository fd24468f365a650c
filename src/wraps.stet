// Where a line wraps. A typist's editor drops the space there, so in Wylie a line break after a
// syllable stands for a tsheg too, unless the next line is blank.

import ./direction { Direction }
import ./from_tibetan { escaped }
import ./lines { line_break_size, line_breaks }
import ./pieces { Piece }
import ./tshegs { tsheg }

const spaces_and_tabs = ascii_set(" \t")
const tabs = ascii_set("\t")

// Whether `rest`, which runs to the page's end, starts with a line break and then a line that isn't
// blank in Wylie. A space on a Tibetan page is written as _, so there only tabs are blank.
pub spec fn is_wrap(rest: [u8], direction: Direction) -> Bool {
  opaque

  claim if result { rest.first() is some('\n' | '\r') }

  if rest.first() is not some('\n' | '\r') { return false }
  next_line = if rest.starts_with("\r\n") { 2 } else { 1 }
  any at in next_line..rest.size {
    rest[at] != '\t'
      and (rest[at] != ' ' or direction == :to_wylie)
      and every on_line in next_line..at + 1 { rest[on_line] is not '\n' | '\r' }
  }
}

pub fn starts_with_wrap(rest: [u8], direction: Direction) -> Bool {
  claim result == is_wrap(rest, direction)

  next_line = line_break_size(rest) else return false
  blanks = if direction == :to_tibetan { spaces_and_tabs } else { tabs }
  rest.get(rest.skip(next_line, blanks)) is some(byte) and not line_breaks.has(byte)
}

// Whether `piece` is what a wrap after a syllable has to become. It has no note, and isn't a word.
pub spec fn is_faithful_wrap(piece: Piece, line_break: u8, direction: Direction) -> Bool {
  piece.size == 1
    and piece.role == :gap
    and piece.word is none
    and piece.concerns.is_empty()
    and match direction {
      :to_tibetan => piece.text.bytes == "་".bytes + [line_break]
      :to_wylie => piece.text == if line_break == '\n' { `\u000A` } else { `\u000D` }
    }
}

// Converts the first byte of a wrap that follows a syllable. Tibetan has no tsheg there, so the way
// back escapes the line break, or else the page would gain one on its round trip.
pub fn wrap_piece(line_break: u8, direction: Direction) -> Piece {
  proved require line_break is '\n' | '\r'
  claim is_faithful_wrap(result, line_break, direction)

  text = match direction {
    :to_tibetan => "{tsheg}{Char(line_break)}"
    :to_wylie => escaped(Char(line_break))
  }

  Piece { size: 1, text, role: :gap }
}
