// Converts one syllable, in either direction.

import ./alphabet { Glyph, Unreadable, is_in_script, script_of }
import ./doubts {
  Doubt, doubts_about, has_unlisted_part, is_judged, is_sound, other_reading, with_other_root,
}
import ./emphasis { is_underlined, voice_like, without_emphasis }
import ./reading { is_read_as, is_uncorrected, read, reading_corrects_nothing }
import ./sanskrit { has_sanskrit_form, looks_sanskrit, sanskrit_reading }
import ./script
import ./spelling { spell }
import ./tables { Orthography, is_voicing }
import ./voicing { voice }

pub data Converted { text: Text, doubts: List<Doubt>, is_sanskrit: Bool = false }

// Whether the Wylie and the Tibetan are one syllable, letter for letter, and the doubts are those
// that the tables raise about it, or none if it's Sanskrit. It's the same in both directions, so
// each undoes the other.
pub spec fn are_one_syllable(
  wylie: [u8],
  tibetan: [u8],
  doubts: [Doubt],
  is_sanskrit: Bool,
  rules: Orthography,
) -> Bool {
  opaque
  any glyphs: List<Glyph> {
    is_read_as(wylie, glyphs, rules.plain_stacks)
      and is_uncorrected(wylie, glyphs)
      and script_of(glyphs) == tibetan
      and is_accepted_tibetan(tibetan)
      and if is_sanskrit {
        doubts.is_empty() and has_sanskrit_form(glyphs, rules)
      } else {
        is_judged(glyphs, doubts, rules)
      }
  }
}

pub spec fn is_accepted_wylie(wylie: [u8], rules: Orthography) -> Bool {
  any glyphs: List<Glyph> { is_read_as(wylie, glyphs, rules.plain_stacks) }
}

pub spec fn is_accepted_tibetan(tibetan: [u8]) -> Bool { script.can_decode(none, tibetan) }

pub fn to_tibetan(wylie: Str, rules: Orthography) -> Converted fails Unreadable {
  // The text is just what was read, whatever the doubts.
  claim if succeeds {
    result.text.bytes == script_of(read(wylie, rules.plain_stacks))
  }

  // It's Sanskrit just if it would be doubted and has that form. Otherwise it keeps every doubt.
  claim if succeeds and read(wylie, rules.plain_stacks) returns typed {
    result.is_sanskrit == (doubts_about(typed, rules) != [] and has_sanskrit_form(typed, rules))
      and (result.is_sanskrit or result.doubts == doubts_about(typed, rules))
  }

  claim if succeeds {
    are_one_syllable(wylie, result.text, result.doubts, result.is_sanskrit, rules)
  }

  claim succeeds == is_accepted_wylie(wylie, rules)
  claim never panics

  glyphs = read(wylie, rules.plain_stacks)
  proof { script.well_formed_can_be_decoded(glyphs) }

  text = script.encode(glyphs)
  doubts = doubts_about(glyphs, rules)
  if not doubts.is_empty() and looks_sanskrit(glyphs, rules) {
    return Converted { text, doubts: [], is_sanskrit: true }
  }

  Converted { text, doubts }
}

pub fn to_wylie(tibetan: Str, rules: Orthography) -> Converted fails Unreadable {
  // The Wylie converts back to the same code points.
  claim if succeeds { to_tibetan(result.text, rules).text == tibetan }
  claim if succeeds {
    are_one_syllable(result.text, tibetan, result.doubts, result.is_sanskrit, rules)
  }

  claim succeeds == is_accepted_tibetan(tibetan)
  claim never panics

  written = script.decode(tibetan)
  var (glyphs, doubts) = tibetan_reading(written, rules)
  var is_sanskrit = false
  if not doubts.is_empty() and sanskrit_reading(tibetan, rules) is some(reading) {
    glyphs = reading
    doubts = []
    is_sanskrit = true
  } else if has_unlisted_part(doubts) and is_underlined(written) {
    (bare, _) = tibetan_reading(without_emphasis(written), rules)
    glyphs = voice_like(written, bare)
    doubts = doubts_about(glyphs, rules)
  }

  wylie = spell(glyphs, rules.plain_stacks)
  proof {
    reading_corrects_nothing(wylie, glyphs, rules.plain_stacks)
    script.well_formed_can_be_decoded(glyphs)
    script.a_is_unwritten(glyphs)
  }

  Converted { text: wylie, doubts, is_sanskrit }
}

// The reading that the Tibetan tables give these letters, and their doubts about it.
fn tibetan_reading(written: [Glyph], rules: Orthography) -> (List<Glyph>, List<Doubt>) {
  proved require is_in_script(written)
  claim is_voicing(result.0, written) and is_judged(result.0, result.1, rules)
  claim never panics

  glyphs = choose_reading(written, rules)
  doubts = doubts_about(glyphs, rules)

  // If the tables permit only the other root, the spelling isn't at fault.
  if doubts is not [] | [:other_reading(_)] and with_other_root(glyphs, rules) is some(other) {
    other_doubts = doubts_about(other, rules)
    if other_doubts is [] | [:needless_a_chung] { return (other, other_doubts) }
  }

  (glyphs, doubts)
}

// The list of whole syllables decides only what the parts leave in doubt. So adding a word at its
// end can't change a syllable that had no note and wasn't Sanskrit.
fn choose_reading(written: [Glyph], rules: Orthography) -> List<Glyph> {
  proved require is_in_script(written)
  claim is_voicing(result, written)
  claim never panics

  usual = voice(written, rules)
  listed = rules.syllables.find_all(written) else return usual
  match (is_sound(usual, rules), other_reading(usual, rules)) {
    (true, none) => usual
    (false, some(other)) => other
    (true, some(_)) => listed.first_where(entry => is_sound(entry, rules)) else usual
    (false, none) => listed.first() else usual
  }
}

// What's accepted in Wylie is accepted on the way back, and then gives the same code points again.
pub proof fn accepted_wylie_makes_the_round_trip(wylie: Str, rules: Orthography) {
  claim if to_tibetan(wylie, rules) returns there {
    to_tibetan(to_wylie(there.text, rules).text, rules).text == there.text
  }
}
