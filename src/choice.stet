// Chooses the reading that's written for a Tibetan syllable. The script doesn't show the vowel a,
// so the same letters may have several, such as "dags" and "dgas". Each of them makes the round
// trip, so the aim is the one that a reader would expect, with no needless note.

import ./alphabet { Glyph, is_in_script, is_voicing, is_well_formed, script_of }
import ./doubts {
  Doubt, doubts_about, is_judged, is_sound, other_reading, verdict_of, with_other_root,
}
import ./emphasis { is_underlined, voice_like, without_emphasis }
import ./orthography { Orthography }
import ./sanskrit { has_sanskrit_form, sanskrit_reading }
import ./script { a_is_unwritten }
import ./voicing { voice }

pub data Choice { glyphs: List<Glyph>, doubts: List<Doubt>, is_sanskrit: Bool = false }

// Takes the first of four readings that applies. `written` is the glyphs of `tibetan`.
pub fn choose_reading(tibetan: Str, written: [Glyph], rules: Orthography) -> Choice {
  proved require is_in_script(written), script_of(written) == tibetan.bytes
  claim is_well_formed(result.glyphs) and script_of(result.glyphs) == tibetan.bytes
  claim if result.is_sanskrit {
    result.doubts.is_empty() and has_sanskrit_form(result.glyphs, rules)
  } else {
    is_judged(result.glyphs, result.doubts, rules)
  }

  claim never panics

  // 1. The Tibetan reading, if it has no doubts, so that Sanskrit tables can't change good Tibetan.
  as_tibetan = tibetan_reading(written, rules)
  proof a_is_unwritten(as_tibetan.glyphs)
  if as_tibetan.doubts.is_empty() { return as_tibetan }

  // 2. A Sanskrit reading, since it needs no note.
  if sanskrit_reading(tibetan, rules) is some(glyphs) {
    return Choice { glyphs, doubts: [], is_sanskrit: true }
  }

  // 3. The root and vowels that it has without its emphasis, which would otherwise hide its ending.
  // The tables may list those marks, so a reading that they permit with them isn't overruled.
  if not verdict_of(as_tibetan.doubts).is_permitted and is_underlined(written) {
    bare = tibetan_reading(without_emphasis(written), rules)
    return judged(voice_like(written, bare.glyphs), rules)
  }

  // 4. The Tibetan reading, with its doubts.
  as_tibetan
}

// The reading that the Tibetan tables give these letters. It's the preferred one, unless that's
// misspelled and the other root is certain, since the fault is then the reading's and not the
// page's.
fn tibetan_reading(written: [Glyph], rules: Orthography) -> Choice {
  proved require is_in_script(written)
  claim is_voicing(result.glyphs, written) and is_judged(result.glyphs, result.doubts, rules)
  claim not result.is_sanskrit
  claim never panics

  preferred = judged(preferred_reading(written, rules), rules)
  if verdict_of(preferred.doubts).is_well_spelled { return preferred }
  rerooted = with_other_root(preferred.glyphs, rules) else return preferred
  other = judged(rerooted, rules)
  if verdict_of(other.doubts).has_certain_root { other } else { preferred }
}

// The reading that the tables of parts give, unless a word with these letters is listed whole. That
// list decides only what the parts leave in doubt. So adding a word at its end can't change a
// syllable that had no note and wasn't Sanskrit.
fn preferred_reading(written: [Glyph], rules: Orthography) -> List<Glyph> {
  proved require is_in_script(written)
  claim is_voicing(result, written)
  claim never panics

  usual = voice(written, rules)
  listed = rules.syllables.find_all(written) else return usual
  match (is_sound(usual, rules), other_reading(usual, rules)) {
    (true, none) => usual
    (false, some(other)) => other
    (true, some(_)) => listed.first_where(entry => is_sound(entry, rules)) else usual
    (false, none) => listed.first() else usual
  }
}

fn judged(take glyphs: List<Glyph>, rules: Orthography) -> Choice {
  proved require is_well_formed(glyphs)

  Choice { doubts: doubts_about(glyphs, rules), glyphs }
}
