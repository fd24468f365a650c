// Converts one syllable, in either direction.

import ./alphabet { Unreadable, script_of }
import ./doubts { Doubt, doubts_about }
import ./reading { read }
import ./script
import ./spelling { spell }
import ./tables { Orthography }
import ./voicing { voice }

pub data Converted { text: Text, doubts: List<Doubt> }

pub fn to_tibetan(wylie: Str, rules: Orthography) -> Converted fails Unreadable {
  // The text is just what was read, whatever the doubts.
  claim if succeeds {
    result.text.bytes == script_of(read(wylie, rules.plain_stacks))
  }

  claim succeeds == (read(wylie, rules.plain_stacks) succeeds)
  claim never panics

  glyphs = read(wylie, rules.plain_stacks)
  Converted { text: script.encode(glyphs), doubts: doubts_about(glyphs, rules) }
}

pub fn to_wylie(tibetan: Str, rules: Orthography) -> Converted fails Unreadable {
  // The Wylie converts back to the same code points.
  claim if succeeds { to_tibetan(result.text, rules).text == tibetan }
  claim if script.can_decode(none, tibetan) { succeeds }
  claim never panics

  glyphs = voice(script.decode(tibetan), rules)
  proof script.a_is_unwritten(glyphs)
  Converted { text: spell(glyphs, rules.plain_stacks), doubts: doubts_about(glyphs, rules) }
}

// What's accepted in Wylie is accepted on the way back, and then gives the same code points again.
pub proof fn accepted_wylie_makes_the_round_trip(wylie: Str, rules: Orthography) {
  claim if to_tibetan(wylie, rules) returns there {
    to_tibetan(to_wylie(there.text, rules).text, rules).text == there.text
  }

  if read(wylie, rules.plain_stacks) returns glyphs { script.well_formed_can_be_decoded(glyphs) }
}
