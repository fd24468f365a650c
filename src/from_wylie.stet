// Converts the next piece of a Wylie page.

import ./asides { digits }
import ./marks { is_layout, role_of, tibetan_mark, tsheg }
import ./pieces { Piece, Role, copied_piece, run_of, syllable_piece }
import ./syllable
import ./tables { Orthography }

pub fn next_piece(text: Str, previous: Role, rules: Orthography) -> Piece {
  require not text.is_empty()

  char = text.chars.first() else panic("there's text left")
  if char == ' ' {
    return char_piece(1, if previous == :gap { ' ' } else { tsheg })
  }

  if char == '\\' {
    return escape(text) else copied_piece("\\", :gap, :bad_escape)
  }

  if char == '@' and text.get(1) is some(byte) and byte.is_digit() {
    return copied_piece(text.first_bytes(text.bytes.skip(1, digits)), :gap, :unfinished_marker)
  }

  if is_layout(char) { return char_piece(char.utf8_size(), char) }
  if tibetan_mark(char) is some(mark) { return char_piece(1, mark) }

  // A stray character spoils its whole syllable, since the rest might be stacked wrongly.
  word = run_of(text, is_in_word)
  syllable_piece(word.size, syllable.to_tibetan(straighten(word), rules)) catch why {
    copied_piece(word, :syllable, :unreadable(why))
  }
}

// Word processors curl the apostrophe that stands for a-chung.
pub fn straighten(word: Str) -> Text { word.replace("’", "'").replace("‘", "'") }

fn is_in_word(char: Char) -> Bool {
  char is 'a'..='z'
    or (char is not ' ' | '\\' and not is_layout(char) and tibetan_mark(char) is none)
}

fn char_piece(size: Size, char: Char) -> Piece {
  Piece { size, text: "{char}", role: role_of(char) }
}

// Reads \u and four hex digits, \U and eight, or a backslash and a visible ASCII character.
fn escape(text: Str) -> Piece? {
  size = match try text.get(1) {
    'u' => 6
    'U' => 10
    byte => return if byte is '!'..='~' { char_piece(2, Char(byte)) } else { none }
  }

  code = try (try text.bytes.slice(2, size)).parse_digits(16)
  char_piece(size, try Char.of(try u32.of(code)))
}
