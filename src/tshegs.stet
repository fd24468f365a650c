// The rules on tshegs, the dots that end Tibetan syllables. They all turn on the role of what comes
// before. wraps.stet finds the line breaks that can stand for one.

import ./asides { Found }
import ./conversion { Concern }
import ./marks { is_layout }

pub const tsheg = '\u{0F0B}'

// A closer is ༽ or ༻, and a gap is white space or any other punctuation. The columns say whether a
// space, or a wrapped line, stands for a tsheg when it comes next in Wylie.
//
// The round trip needs both directions to go by this table. Where a space is no tsheg, the way back
// has to escape a tsheg, and where a wrap is one, it has to escape a line break that has none.
pub table Role | has_tsheg_at_space: Bool | has_tsheg_at_wrap: Bool {
  syllable     | true                     | true
  closer       | true                     | true
  digit        | true                     | false
  foreign      | true                     | false
  gap          | false                    | false
}

// The role of a character on a Tibetan page. Those that are in syllables include some that Wylie
// can't spell, so that a syllable is refused as a whole.
pub fn role_of(char: Char) -> Role {
  match char {
    '\u{0F00}' | '\u{0F35}' | '\u{0F37}' | '\u{0F39}' | '\u{0F40}'..='\u{0FBC}' => :syllable
    '༠'..='༩' => :digit
    '༻' | '༽' => :closer
    '\u{0F01}'..='\u{0FFF}' | ' ' => :gap
    else => if is_layout(char) { :gap } else { :foreign }
  }
}

// A closer passes on the tsheg that a syllable is due. After anything else, it counts as a gap.
pub fn Role.after(self, previous: Role) -> Role {
  if self == :closer and previous is not :syllable | :closer { :gap } else { self }
}

// An aside passes on the role before it, so the space in "ka[1a] kha" is still a tsheg. But none is
// added after one that takes the rest of its line, since the way back couldn't say there's none.
pub fn role_after_aside(aside: Found, page: [u8], previous: Role) -> Role {
  if aside.takes_line(page) { :gap } else { previous }
}

// Returns a concern if a tsheg or punctuation should have come between two pieces.
pub fn missing_tsheg(previous: Role, next: Role) -> Concern? {
  match (previous, next) {
    (:syllable | :digit | :foreign, :syllable) => :runs_on
    (:syllable, :digit) => :digit_after_syllable
    else => none
  }
}
