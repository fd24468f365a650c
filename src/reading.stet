// Reads a Wylie syllable, working out which of the letters in its row are stacked.

part proofs/reading

import ./alphabet { Glyph, Letter, Sign, Unreadable, is_well_formed }
import ./tokens { Token, is_written_as, stay_apart, tokenize }

// The stacks that Wylie writes in a row, with no plus signs.
pub type Stacks { rows: Set<List<Letter>>, tallest: Size }
  claim every row in @rows { row.size <= @tallest and is_row(row) }

// Whether these letters can be written with nothing between them, and be read back.
pub spec fn is_row(letters: [Letter]) -> Bool {
  every letter in letters { letter != :a_chen and not letter.head.is_empty() }
    and every at in 1..letters.size { stay_apart(:letter(letters[at - 1]), :letter(letters[at])) }
}

pub fn Stacks.new() -> Stacks { Stacks { rows: Set(), tallest: 0 } }

pub fn Stacks.add(edit self, letters: [Letter]) {
  proved require is_row(letters)

  @rows.add(letters)
  @tallest = max(@tallest, letters.size)
}

// How many of the letters before a vowel make its stack. It's as many as possible, so "brgya" is b
// and then rgy.
pub fn Stacks.height(self, row: [Letter]) -> Size {
  claim result <= row.size
  claim result == @tallest_in(row)

  for height in reverse 2..min(row.size, @tallest) + 1 {
    invariant @tallest_in(row) < max(height, 2)

    if @rows.has(row[row.size - height..]) { return height }
  }

  min(row.size, 1)
}

pub spec fn Stacks.tallest_in(self, row: [Letter]) -> Int {
  claim min(row.size, 1) <= result <= row.size
  claim if result > 1 {
    @lists(row[row.size - result..]) and is_row(row[row.size - result..])
  }

  claim every start in 0..row.size - result { not @lists(row[start..]) }

  if row.size <= 1 or @lists(row) { row.size } else { @tallest_in(row[1..]) }
}

pub spec fn Stacks.lists(self, row: [Letter]) -> Bool { @rows.has(row) }

// The letters and signs among some tokens. A-chen isn't one, since it's never typed.
spec fn typed(tokens: [Token]) -> [Token] {
  tokens.filter(token => token is :letter(_) | :sign(_) and token != :letter(:a_chen))
}

// A syllable's letters and signs, however they're stacked.
spec fn unstacked(glyphs: [Glyph]) -> [Token] { glyphs.map(glyph => token_of(glyph)) }

pub spec fn token_of(glyph: Glyph) -> Token {
  match glyph {
    :head(letter) | :below(letter) => :letter(letter)
    :sign(sign) => :sign(sign)
  }
}

// The letters and signs among some tokens, with an a-chen for each vowel that stands alone.
spec fn with_a_chens(tokens: [Token]) -> [Token] {
  last = tokens.last() else return []
  earlier = tokens[..tokens.size - 1]
  is_lone = last is :sign(sign) and sign.is_vowel and not awaits_vowel(earlier)
  with_a_chens(earlier) + a_chen_if(is_lone) + typed([last])
}

spec fn a_chen_if(is_there: Bool) -> [Token] {
  if is_there { [:letter(:a_chen)] } else { [] }
}

// Whether they end, apart from any marks, with a consonant or a plus. A virama says that its
// consonant has no vowel.
spec fn awaits_vowel(tokens: [Token]) -> Bool {
  match tokens.last() {
    some(:letter(_) | :plus) => true
    some(:sign(:virama)) => false
    some(:sign(sign)) => not sign.is_vowel and awaits_vowel(tokens[..tokens.size - 1])
    else => false
  }
}

// Whether the glyphs have just the letters and signs of the Wylie, in the same order.
pub spec fn is_uncorrected(wylie: [u8], glyphs: [Glyph]) -> Bool {
  opaque
  any tokens: List<Token> {
    is_written_as(tokens, wylie) and typed(unstacked(glyphs)) == typed(tokens)
  }
}

// Whether `read` accepts this Wylie, and returns these glyphs.
pub spec fn is_read_as(wylie: [u8], glyphs: [Glyph], stacks: Stacks) -> Bool {
  opaque
  any tokens: List<Token> {
    is_written_as(tokens, wylie) and all_fit(tokens) and reading_of(tokens, stacks).glyphs == glyphs
  }
}

pub fn read(syllable: Str, stacks: Stacks) -> List<Glyph> fails Unreadable {
  // Whatever the tables say, no letter or sign is added, dropped, changed or moved.
  claim if succeeds { typed(unstacked(result)) == typed(tokenize(syllable)) }

  // A-chen never takes a vowel from the consonant that it was typed after.
  claim if succeeds { unstacked(result) == with_a_chens(tokenize(syllable)) }
  claim if succeeds { is_well_formed(result) }
  claim if succeeds { is_read_as(syllable, result, stacks) }
  claim every glyphs: List<Glyph> {
    if is_read_as(syllable, glyphs, stacks) { succeeds and result == glyphs }
  }

  claim never panics

  claim terminates

  tokens = tokenize(syllable)
  proof if all_fit(tokens) {
    reads_well_formed(tokens, tokens.size, stacks)
    carries_lone_vowels(tokens, tokens.size, stacks)
  }

  arrange(tokens, stacks)
}

fn arrange(tokens: [Token], stacks: Stacks) -> List<Glyph> fails Unreadable {
  proved require not tokens.has(:letter(:a_chen))
  claim if succeeds { typed(unstacked(result)) == typed(tokens) } by {
    keeps_what_was_typed(tokens, stacks)
  }

  claim succeeds == all_fit(tokens)
  claim if succeeds { result == reading_of(tokens, stacks).glyphs }
  claim never panics

  var glyphs = List<Glyph>()
  var row = List<Letter>()  // The letters since the last sign or dot.
  for at, token in tokens {
    invariant glyphs == reading_of(tokens[..at], stacks).glyphs
    invariant row == reading_of(tokens[..at], stacks).row

    previous = tokens.get(at - 1)
    if not fits(previous, token, tokens.get(at + 1)) { fail Unreadable.misplaced(token.wylie()) }
    match token {
      :letter(letter) => {
        glyphs.push(if previous == :plus { :below(letter) } else { :head(letter) })
        row.push(letter)
      }
      :sign(sign) => {
        if sign.is_vowel { stack_up(edit glyphs, stacks.height(row)) }
        if needs_a_chen(previous, sign) { glyphs.push(:head(:a_chen)) }
        glyphs.push(:sign(sign))
        row.clear()
      }
      :dot => row.clear()
      :plus => {}
    }
  }

  glyphs
}

// Whether a token can stand between its neighbors.
fn fits(previous: Token?, token: Token, next: Token?) -> Bool {
  follows_glyph = previous is some(:letter(_) | :sign(_))
  match token {
    :letter(letter) => previous == :plus or not letter.head.is_empty()
    :sign(sign) => sign.is_vowel or (follows_glyph and not cuts_off_vowel(previous, sign, next))
    :dot => follows_glyph and next is not none
    :plus => match previous {
      some(:letter(_)) => next is some(:letter(_))
      some(:sign(_)) => next is some(:sign(sign)) and sign.is_vowel and sign != :a
      else => false
    }
  }
}

// A mark goes after its stack's vowel. In "ph^i", the i would start a stack of its own, as it
// should in "oMAH" and "k?a".
fn cuts_off_vowel(previous: Token?, mark: Sign, next: Token?) -> Bool {
  is_vowel(next) and not is_vowel(previous) and mark != :virama
}

fn is_vowel(token: Token?) -> Bool { token is some(:sign(sign)) and sign.is_vowel }

// A vowel that has no consonant of its own starts a new stack.
fn needs_a_chen(previous: Token?, sign: Sign) -> Bool {
  sign.is_vowel and previous is not some(:letter(_) | :plus)
}

// Makes one stack of the last `height` letters.
fn stack_up(edit glyphs: List<Glyph>, height: Size) {
  require height <= glyphs.size
  claim unstacked(glyphs) == unstacked(old glyphs)
  claim glyphs == stacked_up(old glyphs, height)

  for at in glyphs.size - height + 1..glyphs.size {
    if glyphs[at] is :head(letter) { glyphs[at] = :below(letter) }
  }
}
