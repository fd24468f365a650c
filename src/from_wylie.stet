// Converts the next piece of a Wylie page.

import ./asides { digits }
import ./marks { is_layout, tibetan_mark }
import ./orthography { Orthography }
import ./pieces { Piece, copied_piece, run_of, run_size, syllable_piece, unreadable_piece }
import ./syllable
import ./tokens { straighten }
import ./tshegs { Role, role_of, tsheg }

// Whether `piece` is what the start of `text` has to become. A word is taken whole, and is either
// converted or copied with a concern. Anything else is one character, or is copied with a concern.
pub spec fn is_faithful(piece: Piece, text: Str, previous: Role, rules: Orthography) -> Bool {
  opaque
  first = text.chars.first() else return false
  if not piece.is_in(text) { return false }
  if (piece.word is not none) != is_in_word(first) { return false }
  source = text.bytes[..piece.size]
  if is_in_word(first) {
    typed = source.replace("’", "'").replace("‘", "'")
    return piece.size == run_size(text, is_in_word)
      and piece.role == :syllable
      and if syllable.is_accepted_wylie(typed, rules) {
        piece.is_syllable(typed, piece.text, rules)
      } else {
        piece.text.bytes == source and piece.concerns is [:unreadable(_)] and piece.word == :other
      }
  }

  if not piece.is_closer_if_bracket(piece.text) { return false }
  match piece.concerns {
    [:bad_escape] => piece.text.bytes == source and source == "\\"
    [:unfinished_marker] =>
      piece.text.bytes == source and first == '@' and source[1..].all(byte => byte.is_digit())
    [] => match first {
      '\\' => is_escape(source) and piece.text.char_count() == 1
      ' ' => piece.size == 1 and piece.text == if previous == :gap { " " } else { "་" }
      else => piece.size == first.utf8_size() and piece.text == "{tibetan_mark(first) else first}"
    }
    else => false
  }
}

pub fn next_piece(text: Str, previous: Role, rules: Orthography) -> Piece {
  require not text.is_empty()
  claim result.is_in(text)
  claim is_faithful(result, text, previous, rules)
  claim never panics

  char = text.chars.first() else panic("there's text left")
  if char == ' ' {
    return char_piece(1, if previous.has_tsheg_at_space { tsheg } else { ' ' })
  }

  if char == '\\' {
    return escape(text) else copied_piece("\\", :gap, :bad_escape)
  }

  if char == '@' and text.get(1) is some(byte) and byte.is_digit() {
    return copied_piece(text.first_bytes(text.bytes.skip(1, digits)), :gap, :unfinished_marker)
  }

  if is_layout(char) { return char_piece(char.utf8_size(), char) }
  if tibetan_mark(char) is some(mark) { return char_piece(1, mark) }

  // A stray character spoils its whole syllable, since the rest might be stacked wrongly.
  word = run_of(text, is_in_word)
  syllable_piece(word.size, syllable.to_tibetan(straighten(word), rules)) catch why {
    unreadable_piece(word, why)
  }
}

fn is_in_word(char: Char) -> Bool {
  char is 'a'..='z'
    or (char is not ' ' | '\\' and not is_layout(char) and tibetan_mark(char) is none)
}

fn char_piece(size: Size, char: Char) -> Piece {
  Piece { size, text: "{char}", role: role_of(char) }
}

// Reads \u and four hex digits, \U and eight, or a backslash and a visible ASCII character.
fn escape(text: Str) -> Piece? {
  claim if result is some(piece) {
    piece.is_in(text)
      and is_escape(text.bytes[..piece.size])
      and piece.text.char_count() == 1
      and piece.concerns.is_empty()
  }

  size = match try text.get(1) {
    'u' => 6
    'U' => 10
    byte => return if byte is '!'..='~' { char_piece(2, Char(byte)) } else { none }
  }

  code = try (try text.bytes.slice(2, size)).parse_digits(16)
  char_piece(size, try Char.of(try u32.of(code)))
}

spec fn is_escape(source: [u8]) -> Bool {
  match source.get(1) {
    some('u') => source.size == 6 and is_hex(source[2..])
    some('U') => source.size == 10 and is_hex(source[2..])
    else => source.size == 2
  }
}

spec fn is_hex(text: [u8]) -> Bool {
  every byte in text { byte is '0'..='9' | 'a'..='f' | 'A'..='F' }
}
