// Tells a Sanskrit word from a slip, by the Sanskrit tables.

import ./alphabet { Glyph, Stack, is_well_formed, script_of, split_stacks }
import ./entries { is_one_vowel }
import ./orthography { Orthography }
import ./script { decode, encode }

// Whether a word is made of Sanskrit parts that aren't all Tibetan. Such a word is Sanskrit if its
// spelling would otherwise be flagged.
pub spec fn has_sanskrit_form(glyphs: [Glyph], rules: Orthography) -> Bool {
  has_form_with(glyphs, [], rules)
    or any ending in rules.sanskrit.endings { has_form_with(glyphs, ending, rules) }
}

spec fn has_form_with(glyphs: [Glyph], ending: [Glyph], rules: Orthography) -> Bool {
  opaque
  if not glyphs.ends_with(ending) or ending.size == glyphs.size { return false }
  cut = glyphs.size - ending.size
  stacks = split_stacks(glyphs[..cut])
  every stack in stacks {
    (stack.letters == [:head(:a_chen)] or rules.sanskrit.stacks.has(stack.letters))
      and rules.sanskrit.vowels.has(stack.signs)
  }
    and (ending.is_empty() or not follows_mark(glyphs, cut))
    and every at in 1..glyphs.size { glyphs[at] != :head(:a_chen) or follows_mark(glyphs, at) }
    and not are_all_tibetan(stacks, ending, rules)
}

spec fn follows_mark(glyphs: [Glyph], at: Int) -> Bool {
  glyphs.get(at - 1) is some(:sign(sign)) and not sign.is_vowel
}

spec fn are_all_tibetan(stacks: [Stack], ending: [Glyph], rules: Orthography) -> Bool {
  every stack in stacks {
    rules.permits_stack(stack.letters) and rules.permits_vowel(stack.signs)
  } and (ending.is_empty() or rules.endings.has(ending))
}

pub fn looks_sanskrit(glyphs: [Glyph], rules: Orthography) -> Bool {
  claim result == has_sanskrit_form(glyphs, rules)
  claim never panics

  looks_sanskrit_with(glyphs, [], rules)
    or rules.sanskrit.endings.any(ending => looks_sanskrit_with(glyphs, ending, rules))
}

fn looks_sanskrit_with(glyphs: [Glyph], ending: [Glyph], rules: Orthography) -> Bool {
  claim result == has_form_with(glyphs, ending, rules)
  claim never panics

  if not glyphs.ends_with(ending) { return false }
  stem = glyphs[..glyphs.size - ending.size]
  last = stem.last() else return false

  // A mark closes a word, so a new word may follow it, and an ending may not.
  if (last.is_mark() and not ending.is_empty()) or has_stray_vowel(glyphs) { return false }

  stacks = split_stacks(stem)
  if not stacks.all(stack => is_sanskrit_stack(stack, rules)) { return false }

  // If all its parts are Tibetan too, it may be Tibetan with a lost tsheg.
  stacks.any(
    stack => not rules.permits_stack(stack.letters) or not rules.permits_vowel(stack.signs)
  ) or not (ending.is_empty() or rules.endings.has(ending))
}

fn is_sanskrit_stack(stack: Stack, rules: Orthography) -> Bool {
  (stack.letters == [:head(:a_chen)] or rules.sanskrit.stacks.has(stack.letters))
    and rules.sanskrit.vowels.has(stack.signs)
}

// Whether a vowel has no consonant in the middle of a word, as in "pAa".
fn has_stray_vowel(glyphs: [Glyph]) -> Bool {
  for at in 1..glyphs.size {
    if glyphs[at] == :head(:a_chen) and not glyphs[at - 1].is_mark() { return true }
  }

  false
}

// Of the readings of a Tibetan syllable that look Sanskrit, returns the one with the longest
// ending.
pub fn sanskrit_reading(tibetan: Str, rules: Orthography) -> List<Glyph>? {
  claim if result is some(glyphs) {
    is_well_formed(glyphs)
      and script_of(glyphs) == tibetan.bytes
      and has_sanskrit_form(glyphs, rules)
  }

  claim never panics

  if rules.sanskrit.vowels.is_empty() { return none }  // This only saves time.
  for script, endings in rules.sanskrit.endings_by_code_points {
    stem = tibetan.strip_suffix(script) else continue
    for ending in endings {
      if reading_with(stem, ending, rules) is some(glyphs) { return glyphs }
    }
  }

  reading_with(tibetan, [], rules)
}

// Gives each stack of the stem a vowel, and adds the ending. Returns none unless that looks
// Sanskrit.
fn reading_with(stem: Str, ending: [Glyph], rules: Orthography) -> List<Glyph>? {
  proved require is_well_formed(ending)
  claim if result is some(glyphs) {
    is_well_formed(glyphs)
      and script_of(glyphs) == stem.bytes + script_of(ending)
      and has_form_with(glyphs, ending, rules)
  }

  written = decode(stem) catch _ { return none }
  var glyphs = List<Glyph>()
  stacks = split_stacks(written)
  for done, stack in stacks {
    invariant is_well_formed(glyphs)
    invariant script_of(glyphs) == script_of(stacks[..done].flat_map(earlier => earlier.glyphs()))

    vowel = try sanskrit_vowel(encode(stack.signs), rules)
    proof takes_any_vowel(glyphs, stack, vowel)
    glyphs.extend(stack.letters)
    glyphs.extend(vowel)
  }

  glyphs.extend(ending)
  if looks_sanskrit_with(glyphs, ending, rules) { glyphs } else { none }
}

// Of vowels with the same script, one that isn't Tibetan wins, as it may be all that makes a word
// Sanskrit.
fn sanskrit_vowel(script: Str, rules: Orthography) -> read List<Glyph>? {
  claim if result is some(signs) { script_of(signs) == script.bytes and is_one_vowel(signs) }

  vowels = try rules.sanskrit.vowels_by_code_points.get(script)
  vowels.first_where(vowel => not rules.permits_vowel(vowel)) else vowels.first()
}

proof fn takes_any_vowel(before: [Glyph], stack: Stack, vowel: [Glyph]) {
  require is_well_formed(before), stack.is_whole_in_script(), is_one_vowel(vowel)
  claim is_well_formed(before + stack.letters + vowel)
}
