// The characters between syllables: punctuation, digits and layout.

import ./pieces { Role }

pub const tsheg = '\u{0F0B}'

// Each Wylie character, and its Tibetan.
const marks: List<(Char, Char)> = [
  ('/', '།'),
  (';', '༏'),
  ('|', '༑'),
  ('!', '༈'),
  (':', '༔'),
  ('=', '༴'),
  ('@', '༄'),
  ('#', '༅'),
  ('$', '༆'),
  ('%', '༇'),
  ('<', '༺'),
  ('>', '༻'),
  ('(', '༼'),
  (')', '༽'),
  ('*', '\u{0F0C}'),  // A tsheg that a line can't break at.
  ('_', ' '),
  ('0', '༠'),
  ('1', '༡'),
  ('2', '༢'),
  ('3', '༣'),
  ('4', '༤'),
  ('5', '༥'),
  ('6', '༦'),
  ('7', '༧'),
  ('8', '༨'),
  ('9', '༩'),
]

pub fn tibetan_mark(wylie: Char) -> Char? { (try marks.first_where(mark => mark.0 == wylie)).1 }

pub fn wylie_mark(tibetan: Char) -> Char? { (try marks.first_where(mark => mark.1 == tibetan)).0 }

// Line breaks, tabs, form feeds and a file's byte order mark are the same in both scripts.
pub fn is_layout(char: Char) -> Bool { char is '\n' | '\r' | '\t' | '\u{0C}' | '\u{FEFF}' }

pub fn is_tibetan_digit(char: Char) -> Bool { char is '༠'..='༩' }

// The role of a character on a Tibetan page. Those that are in syllables include some that Wylie
// can't spell, so that a syllable is refused as a whole.
pub fn role_of(char: Char) -> Role {
  match char {
    '\u{0F00}' | '\u{0F35}' | '\u{0F37}' | '\u{0F39}' | '\u{0F40}'..='\u{0FBC}' => :syllable
    '༠'..='༩' => :digit
    '༻' | '༽' => :closer
    '\u{0F01}'..='\u{0FFF}' | ' ' => :gap
    else => if is_layout(char) { :gap } else { :foreign }
  }
}
