// The marks U+0F35 and U+0F37 only underline a syllable, so it can be read without them.

import ./alphabet {
  Glyph, can_follow_in_script, can_follow_in_wylie, is_in_script, is_voicing, without_a,
}

fn is_emphasis(glyph: Glyph) -> Bool { glyph is :sign(:emphasis | :honorific) }

// Whether it has emphasis, and none of that comes before a vowel sign of its own stack.
pub fn is_underlined(written: [Glyph]) -> Bool {
  claim if result { has_vowels_first(written) }

  var is_stack_marked = false
  for glyph in written {
    if is_stack_marked and glyph.is_vowel() { return false }
    is_stack_marked = is_emphasis(glyph) or (is_stack_marked and glyph is :sign(_))
  }

  written.any(is_emphasis)
}

spec fn has_vowels_first(written: [Glyph]) -> Bool {
  every at in 1..written.size {
    not (is_emphasis(written[at - 1]) and written[at].is_vowel())
  }
}

spec fn bare(glyphs: [Glyph]) -> [Glyph] { glyphs.filter(glyph => not is_emphasis(glyph)) }

pub fn without_emphasis(written: [Glyph]) -> List<Glyph> {
  proved require is_in_script(written)
  claim result == bare(written) and is_in_script(result)

  written.filter(glyph => not is_emphasis(glyph))
}

// Gives `written` the a's of `reading`, which is how it's read without its emphasis.
pub fn voice_like(written: [Glyph], reading: [Glyph]) -> List<Glyph> {
  proved require is_in_script(written),
    has_vowels_first(written),
    is_voicing(reading, bare(written))
  claim is_voicing(result, written)
  claim bare(result) == reading

  var voiced = List<Glyph>(), at = 0
  for done, glyph in written {
    invariant 0 <= at <= reading.size and reading.get(at) != :sign(:a)
    invariant bare(voiced) == reading[..at] and without_a(reading[at..]) == bare(written[done..])
    invariant without_a(voiced) == written[..done]
    invariant every i, earlier in voiced { can_follow_in_wylie(voiced.get(i - 1), earlier) }
    invariant voiced.last()
      == if written.get(done - 1) is some(last) and is_emphasis(last) {
        some(last)
      } else {
        reading.get(at - 1)
      }

    proof if not is_emphasis(glyph) { starts_alike(written[done..], reading[at..]) }
    prove can_follow_in_script(written.get(done - 1), glyph)
    prove if at < reading.size { can_follow_in_wylie(reading.get(at - 1), reading[at]) }
    proof if is_emphasis(glyph) { no_vowel_follows(written[done..]) }
    prove if at < reading.size { without_a(reading[at..]).first() == reading[at] }
    prove can_follow_in_wylie(voiced.last(), glyph)
    voiced.push(glyph)
    if is_emphasis(glyph) { continue }
    at += 1
    if reading.get(at) == :sign(:a) {
      voiced.push(:sign(:a))
      at += 1
    }
  }

  voiced
}

proof fn starts_alike(written: [Glyph], reading: [Glyph]) {
  require without_a(reading) == bare(written), reading.first() != :sign(:a)
  require written.size > 0, not is_emphasis(written[0])
  claim reading.first() == written[0] and without_a(reading[1..]) == bare(written[1..])
}

// So emphasis never comes between an a-chen and its vowel.
proof fn no_vowel_follows(written: [Glyph]) {
  require has_vowels_first(written), written.size > 0, is_emphasis(written[0])
  claim bare(written).first() is not some(next) or not next.is_vowel()

  if written.size > 1 and is_emphasis(written[1]) { no_vowel_follows(written[1..]) }
}
