// Why `decode` accepts all that `encode` writes. It may not give the same glyphs back, since the
// two vowels of "A+i" have the code points of "I", so the proof goes a code point at a time.

part of script

spec fn begins(glyph: Glyph, text: [u8]) -> Bool {
  not glyph.script().is_empty() and text.starts_with(glyph.script())
}

// Whether each code point is a glyph that can follow the one before it.
pub spec fn can_decode(previous: Glyph?, text: [u8]) -> Bool {
  decreases text.size

  text.is_empty() or any glyph: Glyph {
    glyph.script().size == 3
      and begins(glyph, text)
      and can_follow_in_script(previous, glyph)
      and can_decode(glyph, text[3..])
  }
}

// So it doesn't matter to what follows whether a long vowel is read as one sign or two.
proof fn signs_are_alike(one: Sign, other: Sign, text: [u8]) {
  claim can_decode(:sign(one), text) == can_decode(:sign(other), text)
}

proof fn decodes_by_code_points(previous: Glyph?, glyph: Glyph, text: [u8]) {
  require begins(glyph, text), glyph.script().size == 3
  claim can_decode(previous, text)
    == (can_follow_in_script(previous, glyph) and can_decode(glyph, text[3..]))

  prove every other: Glyph {
    if other.script() == glyph.script() { other == glyph }
  } by {
    scripts_differ(glyph, other)
  }
}

proof fn scripts_differ(glyph: Glyph, other: Glyph) {
  claim if not glyph.script().is_empty() and glyph.script() == other.script() { glyph == other }
}

proof fn decodes_by_glyphs(previous: Glyph?, glyph: Glyph, text: [u8]) {
  require begins(glyph, text)
  claim can_decode(previous, text)
    == (can_follow_in_script(previous, glyph) and can_decode(glyph, text[glyph.script().size..]))

  if glyph is :sign(long) and long is :long_i | :long_u | :long_reversed_i {
    short = match long {
      :long_i => Sign.i
      :long_u => Sign.u
      else => Sign.reversed_i
    }

    decodes_by_code_points(previous, :sign(:long_a), text)
    decodes_by_code_points(:sign(:long_a), :sign(short), text[3..])
    signs_are_alike(long, short, text[6..])  // What follows sees just a sign, either way.
  }
}

pub proof fn a_is_unwritten(glyphs: [Glyph]) {
  claim script_of(without_a(glyphs)) == script_of(glyphs)
}

pub proof fn well_formed_can_be_decoded(glyphs: [Glyph]) {
  require is_well_formed(glyphs)
  claim can_decode(none, script_of(glyphs))

  rest_can_be_decoded(glyphs, 0)
}

proof fn rest_can_be_decoded(glyphs: [Glyph], at: Int) {
  require is_well_formed(glyphs), 0 <= at <= glyphs.size
  decreases glyphs.size - at

  spec previous = glyphs.get(if glyphs.get(at - 1) == :sign(:a) { at - 2 } else { at - 1 })
  claim can_decode(previous, script_of(glyphs[at..]))

  if at < glyphs.size {
    rest_can_be_decoded(glyphs, at + 1)
    script_of_first(glyphs[at..])
    if glyphs[at] != :sign(:a) {
      decodes_by_glyphs(previous, glyphs[at], script_of(glyphs[at..]))
    }
  }
}

proof fn script_of_first(glyphs: [Glyph]) {
  require glyphs.size > 0
  claim script_of(glyphs) == glyphs[0].script().bytes + script_of(glyphs[1..])
}
