// The characters between syllables: punctuation, digits and layout.

// Each Wylie character, and its Tibetan.
const marks: List<(Char, Char)> = [
  ('/', '།'),
  (';', '༏'),
  ('|', '༑'),
  ('!', '༈'),
  (':', '༔'),
  ('=', '༴'),
  ('@', '༄'),
  ('#', '༅'),
  ('$', '༆'),
  ('%', '༇'),
  ('<', '༺'),
  ('>', '༻'),
  ('(', '༼'),
  (')', '༽'),
  ('*', '\u{0F0C}'),  // A tsheg that a line can't break at.
  ('_', ' '),
  ('0', '༠'),
  ('1', '༡'),
  ('2', '༢'),
  ('3', '༣'),
  ('4', '༤'),
  ('5', '༥'),
  ('6', '༦'),
  ('7', '༧'),
  ('8', '༨'),
  ('9', '༩'),
]

pub fn tibetan_mark(wylie: Char) -> Char? { (try marks.first_where(mark => mark.0 == wylie)).1 }

pub fn wylie_mark(tibetan: Char) -> Char? { (try marks.first_where(mark => mark.1 == tibetan)).0 }

// Line breaks, tabs, form feeds and a file's byte order mark are the same in both scripts.
pub fn is_layout(char: Char) -> Bool { char is '\n' | '\r' | '\t' | '\u{0C}' | '\u{FEFF}' }

pub fn is_tibetan_digit(char: Char) -> Bool { char is '༠'..='༩' }
