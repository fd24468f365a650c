// The letters and signs that syllables are made of, in Extended Wylie and in Unicode.

// `head` is a letter's form at the top of a stack, and `below` is its form under another letter.
// It's empty if the letter has no such form, or if Wylie can't spell it. `is_native` marks the
// thirty letters of the Tibetan alphabet. The others are for Sanskrit.
pub table Letter | wylie: Str | head: Str  | below: Str | is_native: Bool {
  ka             | "k"        | "\u{0F40}" | "\u{0F90}" | true
  kha            | "kh"       | "\u{0F41}" | "\u{0F91}" | true
  ga             | "g"        | "\u{0F42}" | "\u{0F92}" | true
  nga            | "ng"       | "\u{0F44}" | "\u{0F94}" | true
  ca             | "c"        | "\u{0F45}" | "\u{0F95}" | true
  cha            | "ch"       | "\u{0F46}" | "\u{0F96}" | true
  ja             | "j"        | "\u{0F47}" | "\u{0F97}" | true
  nya            | "ny"       | "\u{0F49}" | "\u{0F99}" | true
  ta             | "t"        | "\u{0F4F}" | "\u{0F9F}" | true
  tha            | "th"       | "\u{0F50}" | "\u{0FA0}" | true
  da             | "d"        | "\u{0F51}" | "\u{0FA1}" | true
  na             | "n"        | "\u{0F53}" | "\u{0FA3}" | true
  pa             | "p"        | "\u{0F54}" | "\u{0FA4}" | true
  pha            | "ph"       | "\u{0F55}" | "\u{0FA5}" | true
  ba             | "b"        | "\u{0F56}" | "\u{0FA6}" | true
  ma             | "m"        | "\u{0F58}" | "\u{0FA8}" | true
  tsa            | "ts"       | "\u{0F59}" | "\u{0FA9}" | true
  tsha           | "tsh"      | "\u{0F5A}" | "\u{0FAA}" | true
  dza            | "dz"       | "\u{0F5B}" | "\u{0FAB}" | true
  wa             | "w"        | "\u{0F5D}" | "\u{0FAD}" | true
  zha            | "zh"       | "\u{0F5E}" | "\u{0FAE}" | true
  za             | "z"        | "\u{0F5F}" | "\u{0FAF}" | true
  a_chung        | "'"        | "\u{0F60}" | "\u{0FB0}" | true
  ya             | "y"        | "\u{0F61}" | "\u{0FB1}" | true
  ra             | "r"        | "\u{0F62}" | "\u{0FB2}" | true
  la             | "l"        | "\u{0F63}" | "\u{0FB3}" | true
  sha            | "sh"       | "\u{0F64}" | "\u{0FB4}" | true
  sa             | "s"        | "\u{0F66}" | "\u{0FB6}" | true
  ha             | "h"        | "\u{0F67}" | "\u{0FB7}" | true
  // A vowel with no consonant sits on this letter, so Wylie writes just the vowel.
  a_chen         | ""         | "\u{0F68}" | ""         | true
  tta            | "T"        | "\u{0F4A}" | "\u{0F9A}" | false
  ttha           | "Th"       | "\u{0F4B}" | "\u{0F9B}" | false
  dda            | "D"        | "\u{0F4C}" | "\u{0F9C}" | false
  nna            | "N"        | "\u{0F4E}" | "\u{0F9E}" | false
  ssa            | "Sh"       | "\u{0F65}" | "\u{0FB5}" | false
  fixed_wa       | "W"        | ""         | "\u{0FBA}" | false
  fixed_ya       | "Y"        | ""         | "\u{0FBB}" | false
  fixed_ra       | "R"        | "\u{0F6A}" | "\u{0FBC}" | false
}

// The vowels and marks that go on a stack. Tibetan script doesn't write the vowel a.
pub table Sign    | wylie: Str | script: Str        | is_vowel: Bool {
  a               | "a"        | ""                 | true
  i               | "i"        | "\u{0F72}"         | true
  u               | "u"        | "\u{0F74}"         | true
  e               | "e"        | "\u{0F7A}"         | true
  o               | "o"        | "\u{0F7C}"         | true
  long_a          | "A"        | "\u{0F71}"         | true
  long_i          | "I"        | "\u{0F71}\u{0F72}" | true
  long_u          | "U"        | "\u{0F71}\u{0F74}" | true
  ai              | "ai"       | "\u{0F7B}"         | true
  au              | "au"       | "\u{0F7D}"         | true
  reversed_i      | "-i"       | "\u{0F80}"         | true
  long_reversed_i | "-I"       | "\u{0F71}\u{0F80}" | true
  anusvara        | "M"        | "\u{0F7E}"         | false
  candrabindu     | "~M"       | "\u{0F83}"         | false
  nada            | "~M`"      | "\u{0F82}"         | false
  visarga         | "H"        | "\u{0F7F}"         | false
  virama          | "?"        | "\u{0F84}"         | false
  avagraha        | "&"        | "\u{0F85}"         | false
  tsa_phru        | "^"        | "\u{0F39}"         | false
  emphasis        | "X"        | "\u{0F37}"         | false
  honorific       | "~X"       | "\u{0F35}"         | false
}

// A syllable is a list of glyphs. Each stack in it is a head, then the letters below that, and then
// its signs.
pub type Glyph = head(Letter) | below(Letter) | sign(Sign)

pub fn Glyph.script(self) -> Str {
  match self {
    :head(letter) => letter.head
    :below(letter) => letter.below
    :sign(sign) => sign.script
  }
}

pub fn Glyph.is_vowel(self) -> Bool { self is :sign(sign) and sign.is_vowel }

pub fn Glyph.is_mark(self) -> Bool { self is :sign(sign) and not sign.is_vowel }

pub fn Glyph.letter(self) -> Letter? {
  match self {
    :head(letter) | :below(letter) => letter
    :sign(_) => none
  }
}

// Whether these glyphs are a syllable that both scripts can write, however unusual it is.
pub spec fn is_well_formed(glyphs: [Glyph]) -> Bool {
  every at, glyph in glyphs { can_follow_in_wylie(glyphs.get(at - 1), glyph) }
    and glyphs.last() != :head(:a_chen)
}

pub spec fn can_follow_in_wylie(previous: Glyph?, glyph: Glyph) -> Bool {
  if previous == :head(:a_chen) { return glyph.is_vowel() }
  match glyph {
    :head(letter) => not letter.head.is_empty()
    :below(letter) => letter != :a_chen and previous is some(:head(_) | :below(_))
    :sign(:a) => previous is some(:head(_) | :below(_))
    :sign(_) => previous is not none
  }
}

pub spec fn script_of(glyphs: [Glyph]) -> [u8] { glyphs.flat_map(glyph => glyph.script().bytes) }

pub spec fn without_a(glyphs: [Glyph]) -> [Glyph] { glyphs.filter(glyph => glyph != :sign(:a)) }

// Leaves out the vowel a, as Tibetan script does.
pub fn as_written(glyphs: [Glyph]) -> List<Glyph> { glyphs.filter(glyph => glyph != :sign(:a)) }

// Whether `glyphs` is a well-formed syllable that differs from `written` only by its a's.
pub spec fn is_voicing(glyphs: [Glyph], written: [Glyph]) -> Bool {
  is_well_formed(glyphs) and without_a(glyphs) == written
}

// Whether these glyphs are a syllable as Tibetan script shows it, with none of its a's.
pub spec fn is_in_script(glyphs: [Glyph]) -> Bool {
  every at, glyph in glyphs {
    can_follow_in_script(glyphs.get(at - 1), glyph) and not glyph.script().is_empty()
  }
}

pub fn can_follow_in_script(previous: Glyph?, glyph: Glyph) -> Bool {
  match glyph {
    :head(_) => true
    :below(_) => previous is some(:head(above) | :below(above)) and above != :a_chen
    :sign(_) => previous is not none
  }
}

// One stack of a syllable, as slices of its glyphs.
pub data Stack { letters: [Glyph], signs: [Glyph] }

pub fn Stack.size(self) -> Int { @letters.size + @signs.size }

pub fn Stack.has_vowel(self) -> Bool { @signs.first() is some(sign) and sign.is_vowel() }

pub spec fn Stack.glyphs(self) -> [Glyph] { @letters + @signs }

// Whether it's one whole stack of a well-formed syllable.
pub spec fn Stack.is_whole(self) -> Bool { @is_in_order() and is_well_formed(@glyphs()) }

pub spec fn Stack.is_whole_in_script(self) -> Bool { @is_in_order() and is_in_script(@glyphs()) }

pub spec fn Stack.is_in_order(self) -> Bool {
  @letters.first() is some(:head(_))
    and every at in 1..@letters.size { @letters[at] is :below(_) }
    and every glyph in @signs { glyph is :sign(_) }
}

// Returns the stack that `glyphs` starts with.
pub fn first_stack(glyphs: [Glyph]) -> Stack? {
  claim (result is none) == glyphs.is_empty()
  claim if result is some(stack) {
    stack.letters.size > 0 and stack.glyphs().is_prefix_of(glyphs)
  }

  claim if result is some(stack) and is_well_formed(glyphs) {
    stack.is_whole() and is_well_formed(glyphs[stack.size()..])
  }

  claim if result is some(stack) and is_in_script(glyphs) {
    stack.is_whole_in_script() and is_in_script(glyphs[stack.size()..])
  }

  claim never panics

  if glyphs.is_empty() { return none }
  var letters_end = 1
  while glyphs.get(letters_end) is some(:below(_)) { letters_end += 1 }
  var end = letters_end
  while glyphs.get(end) is some(:sign(_)) { end += 1 }
  Stack { letters: glyphs[..letters_end], signs: glyphs[letters_end..end] }
}

pub fn split_stacks(glyphs: [Glyph]) -> List<Stack> {
  claim result.flat_map(stack => stack.glyphs()) == glyphs
  claim if is_well_formed(glyphs) {
    every stack in result { stack.is_whole() }
  }

  claim if is_in_script(glyphs) {
    every stack in result { stack.is_whole_in_script() }
  }

  claim never panics
  claim terminates

  var stacks = List<Stack>(), rest = glyphs
  while first_stack(rest) is some(stack) {
    invariant stacks.flat_map(done => done.glyphs()) + rest == glyphs
    invariant if is_well_formed(glyphs) {
      is_well_formed(rest) and every done in stacks { done.is_whole() }
    }

    invariant if is_in_script(glyphs) {
      is_in_script(rest) and every done in stacks { done.is_whole_in_script() }
    }

    stacks.push(stack)
    rest = rest[stack.size()..]
  }

  stacks
}

// Why a syllable isn't accepted.
pub type Unreadable =
  // The character isn't one that Wylie has, or has a spelling for.
  | unknown(Char)
  // The letter, sign or separator can't stand where it does.
  | misplaced(Text)

Unreadable is Shown {
  fn text(self) -> Text {
    match self {
      :unknown(char) => {
        code = "U+{Int(char).hex(4).upper_ascii()}"
        if char.is_unsafe_to_print() {
          "Wylie has no {code}"
        } else {
          "Wylie has no \"{char}\" ({code})"
        }
      }
      :misplaced(what) => "\"{what}\" can't stand there"
    }
  }
}
