// Converts one syllable, in either direction.

import ./alphabet { Glyph, Unreadable, script_of }
import ./choice { Choice, choose_reading }
import ./doubts { Doubt, doubts_about, is_judged }
import ./orthography { Orthography }
import ./reading { is_read_as, is_uncorrected, read, reading_corrects_nothing }
import ./sanskrit { has_sanskrit_form, looks_sanskrit }
import ./script
import ./spelling { spell }

pub data Converted { text: Text, doubts: List<Doubt>, is_sanskrit: Bool = false }

// Whether the Wylie and the Tibetan are one syllable, letter for letter, and the doubts are those
// that the tables raise about it, or none if it's Sanskrit. It's the same in both directions, so
// each undoes the other.
pub spec fn are_one_syllable(
  wylie: [u8],
  tibetan: [u8],
  doubts: [Doubt],
  is_sanskrit: Bool,
  rules: Orthography,
) -> Bool {
  opaque
  any glyphs: List<Glyph> {
    is_read_as(wylie, glyphs, rules.plain_stacks)
      and is_uncorrected(wylie, glyphs)
      and script_of(glyphs) == tibetan
      and is_accepted_tibetan(tibetan)
      and if is_sanskrit {
        doubts.is_empty() and has_sanskrit_form(glyphs, rules)
      } else {
        is_judged(glyphs, doubts, rules)
      }
  }
}

pub spec fn is_accepted_wylie(wylie: [u8], rules: Orthography) -> Bool {
  any glyphs: List<Glyph> { is_read_as(wylie, glyphs, rules.plain_stacks) }
}

pub spec fn is_accepted_tibetan(tibetan: [u8]) -> Bool { script.can_decode(none, tibetan) }

pub fn to_tibetan(wylie: Str, rules: Orthography) -> Converted fails Unreadable {
  // The text is just what was read, whatever the doubts.
  claim if succeeds {
    result.text.bytes == script_of(read(wylie, rules.plain_stacks))
  }

  // It's Sanskrit just if it would be doubted and has that form. Otherwise it keeps every doubt.
  claim if succeeds and read(wylie, rules.plain_stacks) returns typed {
    result.is_sanskrit == (doubts_about(typed, rules) != [] and has_sanskrit_form(typed, rules))
      and (result.is_sanskrit or result.doubts == doubts_about(typed, rules))
  }

  claim if succeeds {
    are_one_syllable(wylie, result.text, result.doubts, result.is_sanskrit, rules)
  }

  claim succeeds == is_accepted_wylie(wylie, rules)
  claim never panics

  glyphs = read(wylie, rules.plain_stacks)
  proof { script.well_formed_can_be_decoded(glyphs) }

  text = script.encode(glyphs)
  doubts = doubts_about(glyphs, rules)
  if not doubts.is_empty() and looks_sanskrit(glyphs, rules) {
    return Converted { text, doubts: [], is_sanskrit: true }
  }

  Converted { text, doubts }
}

pub fn to_wylie(tibetan: Str, rules: Orthography) -> Converted fails Unreadable {
  // The Wylie converts back to the same code points.
  claim if succeeds { to_tibetan(result.text, rules).text == tibetan }
  claim if succeeds {
    are_one_syllable(result.text, tibetan, result.doubts, result.is_sanskrit, rules)
  }

  claim succeeds == is_accepted_tibetan(tibetan)
  claim never panics

  written = script.decode(tibetan)
  Choice { glyphs, doubts, is_sanskrit } = choose_reading(tibetan, written, rules)
  wylie = spell(glyphs, rules.plain_stacks)
  proof {
    reading_corrects_nothing(wylie, glyphs, rules.plain_stacks)
    script.well_formed_can_be_decoded(glyphs)
  }

  Converted { text: wylie, doubts, is_sanskrit }
}

// What's accepted in Wylie is accepted on the way back, and then gives the same code points again.
pub proof fn accepted_wylie_makes_the_round_trip(wylie: Str, rules: Orthography) {
  claim if to_tibetan(wylie, rules) returns there {
    to_tibetan(to_wylie(there.text, rules).text, rules).text == there.text
  }
}
