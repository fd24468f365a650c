// Converts between a syllable's glyphs and its Tibetan code points.

import ./alphabet { Glyph, Letter, Sign, Unreadable, can_follow_in_script }

const glyphs_by_script: Map<Text, Glyph> = index_glyphs()

fn index_glyphs() -> Map<Text, Glyph> {
  var index = Map<Text, Glyph>()
  for letter in Letter.all {
    index[letter.head] = :head(letter)
    index[letter.below] = :below(letter)
  }

  for sign in Sign.all { index[sign.script] = :sign(sign) }
  index.retain((script, _) => not script.is_empty())
  index
}

pub fn encode(glyphs: [Glyph]) -> Text {
  claim result.bytes == glyphs.flat_map(glyph => glyph.script().bytes)

  var text = ""
  for glyph in glyphs { text.add(glyph.script()) }
  text
}

// Never normalizes. Unicode has one-piece forms of some stacks and vowels, which Wylie can't tell
// from the usual forms, so those are refused.
pub fn decode(syllable: Str) -> List<Glyph> fails Unreadable {
  var glyphs = List<Glyph>(), rest = syllable
  while rest.chars.first() is some(char) {
    glyph = first_glyph(rest) else fail Unreadable.unknown(char)
    if not can_follow_in_script(glyphs.last(), glyph) { fail Unreadable.misplaced(glyph.script()) }
    glyphs.push(glyph)
    rest = rest.strip_prefix(glyph.script()) else panic("a glyph is indexed by its script")
  }

  glyphs
}

// A long vowel has two code points.
fn first_glyph(text: Str) -> Glyph? {
  glyphs_by_script.get(text.first_chars(2)) else glyphs_by_script.get(text.first_chars(1))
}
