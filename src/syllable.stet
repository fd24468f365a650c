// Converts one syllable, in either direction.

import ./alphabet { Unreadable }
import ./doubts { Doubt, doubts_about }
import ./reading { read }
import ./script
import ./spelling { spell }
import ./tables { Orthography }
import ./voicing { voice }

pub data Converted { text: Text, doubts: List<Doubt> }

pub fn to_tibetan(wylie: Str, rules: Orthography) -> Converted fails Unreadable {
  // The text is just what was read, whatever the doubts.
  claim if succeeds {
    result.text == script.encode(read(wylie, rules.plain_stacks))
  }

  glyphs = read(wylie, rules.plain_stacks)
  Converted { text: script.encode(glyphs), doubts: doubts_about(glyphs, rules) }
}

pub fn to_wylie(tibetan: Str, rules: Orthography) -> Converted fails Unreadable {
  // The Wylie converts back to the same code points.
  claim if succeeds {
    script.encode(read(result.text, rules.plain_stacks)) == tibetan
  }

  glyphs = voice(script.decode(tibetan), rules)
  wylie = spell(glyphs, rules.plain_stacks)
  read_back = read(wylie, rules.plain_stacks) catch _ { panic("the Wylie can be read") }
  if script.encode(read_back) != tibetan { panic("the Wylie reads back the same") }
  Converted { text: wylie, doubts: doubts_about(glyphs, rules) }
}
