// Tibetan script doesn't write the vowel a, and Wylie does. This finds the stacks that have it,
// which mostly means finding the root.

part proofs/voicing

import ./alphabet {
  Glyph, Stack, can_follow_in_wylie, first_stack, is_in_script, is_voicing, is_well_formed,
  split_stacks, without_a,
}
import ./orthography { Orthography }

// Adds the a's to a syllable that was read from Tibetan script, going by the tables of parts.
pub fn voice(written: [Glyph], rules: Orthography) -> List<Glyph> {
  // It adds nothing else, and drops nothing.
  claim if is_in_script(written) { is_voicing(result, written) }
  claim never panics

  // If all but the first stack is an ending, the first is the root, as in "bags".
  first = first_stack(written) else return []
  has_prefix = rules.endings.find(written[first.size()..]) is none
    and (may_have_prefix(written, rules) or has_stray_prefix(written, rules))
  voice_from(written, if has_prefix { 1 } else { 0 }, rules)
}

// Whether a prefix comes before a whole Tibetan syllable, as in "gkar", even if the tables don't
// permit it there. Without an ending, it's likelier to be Sanskrit, as "mati" is.
fn has_stray_prefix(written: [Glyph], rules: Orthography) -> Bool {
  claim if result { written.size >= 2 }

  [:head(prefix), :head(_), ..] = written else return false
  second = first_stack(written[1..]) else return false
  rules.is_prefix(prefix)
    and rules.permits_stack(second.letters)
    and rules.endings.find(written[1 + second.size()..]) is not none
}

// Whether the first letter is a prefix that's permitted before the second stack.
pub fn may_have_prefix(written: [Glyph], rules: Orthography) -> Bool {
  claim if result { written.size >= 2 }
  claim if result and is_in_script(written) {
    is_voicing(written[..1], written[..1]) and is_in_script(written[1..])
  }

  if written is not [:head(_), :head(_), ..] { return false }
  second = first_stack(written[1..]) else return false
  rules.permits_prefix(written[..1 + second.letters.size])
}

// Adds the a's, given where the root's stack starts.
pub fn voice_from(written: [Glyph], root_at: Size, rules: Orthography) -> List<Glyph> {
  require root_at < written.size
  claim if is_voicing(written[..root_at], written[..root_at]) and is_in_script(written[root_at..]) {
    is_voicing(result, written)
  }

  claim if is_in_script(written) and root_at <= 1 and written is [:head(_), :head(_), ..] {
    (root_at == 0) == (result.get(1) == :sign(:a))
  }

  var voiced = copy written[..root_at]
  root = first_stack(written[root_at..]) else panic("the root is inside the syllable")
  add_voiced(edit voiced, root)
  ending = written[root_at + root.size()..]
  if rules.endings.find(ending) is some(listed) {
    voiced.extend(listed)
  } else {
    add_unlisted_ending(edit voiced, ending, rules)
  }

  voiced
}

// This is usually the rest of a Sanskrit word, where each stack has a vowel. Tibetan suffixes may
// follow that, as in "pad+mas".
fn add_unlisted_ending(edit voiced: List<Glyph>, ending: [Glyph], rules: Orthography) {
  claim (old voiced).is_prefix_of(voiced)
  claim if is_in_script(ending) { adds_voicing(old voiced, voiced, ending) }

  var end = ending.size
  while end > 0 and ending[end - 1] is :head(letter) and letter != :a_chen {
    invariant every at in end..ending.size { ending[at] is :head(suffix) and suffix != :a_chen }

    if not rules.endings.has(ending[end - 1..end]) { break }
    end -= 1
  }

  stacks = split_stacks(ending[..end])
  for done, stack in stacks {
    invariant if is_in_script(ending) {
      adds_voicing(old voiced, voiced, stacks[..done].flat_map(earlier => earlier.glyphs()))
    }

    add_voiced(edit voiced, stack)
  }

  proof if is_in_script(ending) { voicings_join(voiced, ending[end..], ending[end..]) }
  voiced.extend(ending[end..])
}

fn add_voiced(edit voiced: List<Glyph>, stack: Stack) {
  claim if stack.is_whole_in_script() { adds_voicing(old voiced, voiced, stack.glyphs()) }
  claim voiced == old voiced + with_vowel(stack)

  proof if stack.is_whole_in_script() {
    stack_is_voiced(stack)
    voicings_join(voiced, with_vowel(stack), stack.glyphs())
  }

  voiced.extend(stack.letters)
  if not stack.has_vowel() { voiced.push(:sign(:a)) }
  voiced.extend(stack.signs)
}
