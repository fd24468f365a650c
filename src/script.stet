// Converts between a syllable's glyphs and its Tibetan code points.

part proofs/script

import ./alphabet {
  Glyph, Letter, Sign, Unreadable, can_follow_in_script, is_in_script, is_well_formed, script_of,
  without_a,
}

// For each byte, the glyphs whose first code point ends with it, longest first.
const glyphs_by_third_byte: List<List<Glyph>> = index_glyphs()

fn index_glyphs() -> List<List<Glyph>> {
  var all = List<Glyph>()
  for letter in Letter.all { all.extend([:head(letter), :below(letter)]) }
  for sign in Sign.all { all.push(:sign(sign)) }
  all.sort_by(glyph => -glyph.script().size)
  List.filled_by(256, byte => all.filter(glyph => glyph.script().get(2) == u8.of(byte)))
}

pub fn encode(glyphs: [Glyph]) -> Text {
  claim result.bytes == script_of(glyphs)

  var text = ""
  for glyph in glyphs { text.add(glyph.script()) }
  text
}

// Never normalizes. Unicode has one-piece forms of some stacks and vowels, which Wylie can't tell
// from the usual forms, so those are refused.
pub fn decode(syllable: Str) -> List<Glyph> fails Unreadable {
  claim if succeeds { script_of(result) == syllable.bytes and is_in_script(result) }
  claim if can_decode(none, syllable) { succeeds }
  claim never panics

  var glyphs = List<Glyph>(), rest = syllable
  while rest.chars.first() is some(char) {
    invariant script_of(glyphs) + rest.bytes == syllable.bytes and is_in_script(glyphs)
    invariant if can_decode(none, syllable) { can_decode(glyphs.last(), rest) }

    glyph = first_glyph(rest) else fail Unreadable.unknown(char)
    proof if can_decode(glyphs.last(), rest) { decodes_by_glyphs(glyphs.last(), glyph, rest) }
    if not can_follow_in_script(glyphs.last(), glyph) { fail Unreadable.misplaced(glyph.script()) }
    glyphs.push(glyph)
    rest = rest.strip_prefix(glyph.script()) else panic("a glyph is indexed by its script")
  }

  glyphs
}

// The longest wins, since a long vowel has two code points.
fn first_glyph(text: Str) -> Glyph? {
  claim if result is some(glyph) { begins(glyph, text) }
  claim every glyph: Glyph {
    if begins(glyph, text) { result is not none }
  }

  glyphs_by_third_byte[try text.get(2)].first_where(glyph => text.starts_with(glyph.script()))
}
