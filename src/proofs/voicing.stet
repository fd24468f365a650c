// Why adding the a's a stack at a time gives a well-formed syllable.

part of voicing

spec fn adds_voicing(before: [Glyph], after: [Glyph], written: [Glyph]) -> Bool {
  not is_well_formed(before) or is_voicing(after, without_a(before) + written)
}

spec fn with_vowel(stack: Stack) -> [Glyph] {
  stack.letters + (if stack.has_vowel() { [] } else { [Glyph.sign(:a)] }) + stack.signs
}

proof fn voicings_join(before: [Glyph], more: [Glyph], written: [Glyph]) {
  require is_voicing(more, written)
  claim adds_voicing(before, before + more, written)
}

proof fn stack_is_voiced(stack: Stack) {
  require stack.is_whole_in_script()
  claim is_voicing(with_vowel(stack), stack.glyphs())

  prove every at, glyph in stack.letters { stack.glyphs()[at] == glyph }
  prove every at, glyph in stack.letters { can_follow_in_wylie(stack.letters.get(at - 1), glyph) }
  prove every glyph in stack.signs { glyph is :sign(sign) and sign != :a }
}

pub proof fn is_in_script_without_a(glyphs: [Glyph], count: Int) {
  require is_well_formed(glyphs), 0 <= count <= glyphs.size

  spec written = without_a(glyphs[..count])
  claim is_in_script(written)
  claim if count > 0 {
    written.size > 0 and (glyphs[count - 1] == :sign(:a) or written.last() == glyphs[count - 1])
  }

  if count > 0 {
    is_in_script_without_a(glyphs, count - 1)
    last = glyphs[count - 1]
    prove last == :sign(:a) or not last.script().is_empty()
  }
}
