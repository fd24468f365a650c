// Converts the next piece of a Tibetan page, so that from_wylie gives the same code points back.

import ./marks { is_layout, is_tibetan_digit, role_of, tsheg, wylie_mark }
import ./pieces { Piece, Role, copied_piece, run_of, syllable_piece }
import ./syllable
import ./tables { Orthography }

pub fn next_piece(text: Str, previous: Role, rules: Orthography) -> Piece {
  require not text.is_empty()

  var rest = text
  char = rest.next_char() else panic("there's text left")
  role = role_of(char)
  if role == :syllable {
    word = run_of(text, letter => role_of(letter) == :syllable)
    return syllable_piece(word.size, syllable.to_wylie(word, rules)) catch why {
      copied_piece(word, :syllable, :unreadable(why))
    }
  }

  if is_foreign(char) { return foreign_piece(run_of(text, is_foreign)) }
  Piece { size: char.utf8_size(), text: spell_mark(char, previous, rest.chars.first()), role }
}

fn spell_mark(char: Char, previous: Role, next: Char?) -> Text {
  if is_layout(char) { return "{char}" }
  if char == tsheg and previous != :gap { return " " }

  // In Wylie, these would start a page marker.
  if char == '༄' and next is some(digit) and is_tibetan_digit(digit) { return escaped(char) }
  if wylie_mark(char) is some(mark) { "{mark}" } else { escaped(char) }
}

fn is_foreign(char: Char) -> Bool { role_of(char) == :figure and not is_tibetan_digit(char) }

fn foreign_piece(foreign: Str) -> Piece {
  var text = ""
  for char in foreign.chars { text.add(escaped(char)) }
  Piece { size: foreign.size, text, role: :figure, concerns: [:foreign_text] }
}

// After a backslash, a u would start a longer escape, and an @ could start a page marker.
fn escaped(char: Char) -> Text {
  if char is '!'..='~' and char is not 'u' | 'U' | '@' { return "\\{char}" }
  code = Int(char)
  if code <= 0xFFFF { "\\u" + code.hex(4).upper_ascii() } else { "\\U" + code.hex(8).upper_ascii() }
}
