// Converts the next piece of a Tibetan page, so that from_wylie gives the same code points back.

import ./marks { is_layout, is_tibetan_digit, wylie_mark }
import ./orthography { Orthography }
import ./pieces { Piece, run_of, run_size, syllable_piece, unreadable_piece }
import ./syllable
import ./tshegs { Role, role_of, tsheg }

// Whether `piece` is what the start of `text` has to become. A syllable is taken whole, and is
// either converted or copied with a concern. Nothing else vanishes, and foreign text has a concern.
pub spec fn is_faithful(piece: Piece, text: Str, rules: Orthography) -> Bool {
  opaque
  first = text.chars.first() else return false
  if not piece.is_in(text) { return false }
  if (piece.word is not none) != is_in_syllable(first) { return false }
  source = text.bytes[..piece.size]
  if is_in_syllable(first) {
    return piece.size == run_size(text, is_in_syllable)
      and piece.role == :syllable
      and if syllable.is_accepted_tibetan(source) {
        piece.is_syllable(piece.text, source, rules)
      } else {
        piece.text.bytes == source and piece.concerns is [:unreadable(_)] and piece.word == :other
      }
  }

  not piece.text.is_empty()
    and piece.is_closer_if_bracket(source)
    and if is_foreign(first) {
      piece.size == run_size(text, is_foreign) and piece.concerns == [:foreign_text]
    } else {
      piece.size == first.utf8_size() and piece.concerns.is_empty()
    }
}

pub fn next_piece(text: Str, previous: Role, rules: Orthography) -> Piece {
  require not text.is_empty()
  claim result.is_in(text)
  claim is_faithful(result, text, rules)
  claim never panics

  var rest = text
  char = rest.next_char() else panic("there's text left")
  role = role_of(char)
  if role == :syllable {
    word = run_of(text, is_in_syllable)
    return syllable_piece(word.size, syllable.to_wylie(word, rules)) catch why {
      unreadable_piece(word, why)
    }
  }

  if is_foreign(char) { return foreign_piece(run_of(text, is_foreign)) }
  Piece { size: char.utf8_size(), text: spell_mark(char, previous, rest.chars.first()), role }
}

fn spell_mark(char: Char, previous: Role, next: Char?) -> Text {
  claim not result.is_empty()

  if is_layout(char) { return "{char}" }
  if char == tsheg and previous.has_tsheg_at_space { return " " }

  // In Wylie, these would start a page marker.
  if char == '༄' and next is some(digit) and is_tibetan_digit(digit) { return escaped(char) }
  if wylie_mark(char) is some(mark) { "{mark}" } else { escaped(char) }
}

fn is_in_syllable(char: Char) -> Bool { role_of(char) == :syllable }

fn is_foreign(char: Char) -> Bool { role_of(char) == :foreign }

fn foreign_piece(foreign: Str) -> Piece {
  claim result.size == foreign.size and result.concerns == [:foreign_text]
  claim foreign.is_empty() or not result.text.is_empty()

  var text = ""
  for char in foreign.chars { text.add(escaped(char)) }
  Piece { size: foreign.size, text, role: :foreign, concerns: [:foreign_text] }
}

// After a backslash, a u would start a longer escape, and an @ could start a page marker.
pub fn escaped(char: Char) -> Text {
  claim not result.is_empty()

  if char is '!'..='~' and char is not 'u' | 'U' | '@' { return "\\{char}" }
  code = Int(char)
  if code <= 0xFFFF { "\\u" + code.hex(4).upper_ascii() } else { "\\U" + code.hex(8).upper_ascii() }
}
