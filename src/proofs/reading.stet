// What `arrange` does, a token at a time, so that a writer can be proved to undo it.

part of reading

// The glyphs so far, and the letters since the last sign or dot.
pub spec data Reading { glyphs: List<Glyph>, row: List<Letter> }

pub spec fn reading_of(tokens: [Token], stacks: Stacks) -> Reading {
  claim result.row.size <= result.glyphs.size

  last = tokens.last() else return Reading { glyphs: [], row: [] }
  earlier = tokens[..tokens.size - 1]
  reading_of(earlier, stacks).then(earlier.last(), last, stacks)
}

pub spec fn Reading.then(self, previous: Token?, token: Token, stacks: Stacks) -> Reading {
  match token {
    :letter(letter) => {
      glyph = if previous == :plus { Glyph.below(letter) } else { Glyph.head(letter) }
      Reading { glyphs: @glyphs + [glyph], row: @row + [letter] }
    }
    :sign(sign) => {
      stacked = if sign.is_vowel { stacked_up(@glyphs, stacks.tallest_in(@row)) } else { @glyphs }
      carrier: [Glyph] = if needs_a_chen(previous, sign) { [:head(:a_chen)] } else { [] }
      Reading { glyphs: stacked + carrier + [Glyph.sign(sign)], row: [] }
    }
    :dot => Reading { glyphs: @glyphs, row: [] }
    :plus => self
  }
}

pub spec fn stacked_up(glyphs: [Glyph], height: Int) -> [Glyph] {
  claim result.size == glyphs.size
  claim every at, glyph in glyphs {
    result[at] == if at > glyphs.size - height { lowered(glyph) } else { glyph }
  }

  if height <= 1 or glyphs.is_empty() { return glyphs }
  stacked_up(glyphs[..glyphs.size - 1], height - 1) + [lowered(glyphs[glyphs.size - 1])]
}

pub spec fn lowered(glyph: Glyph) -> Glyph {
  if glyph is :head(letter) { :below(letter) } else { glyph }
}

pub spec fn all_fit(tokens: [Token]) -> Bool {
  every at, token in tokens { fits(tokens.get(at - 1), token, tokens.get(at + 1)) }
}

proof fn reads_well_formed(tokens: [Token], count: Int, stacks: Stacks) {
  require all_fit(tokens), not tokens.has(:letter(:a_chen)), 0 <= count <= tokens.size

  spec so_far = reading_of(tokens[..count], stacks)
  claim is_sound(so_far, tokens.get(count - 2), tokens.get(count - 1))

  if count > 0 {
    reads_well_formed(tokens, count - 1, stacks)
    stays_sound(
      reading_of(tokens[..count - 1], stacks),
      tokens.get(count - 3),
      tokens.get(count - 2),
      tokens[count - 1],
      tokens.get(count),
      stacks,
    )
  }
}

// What's true of a reading, given the last two tokens that went into it.
spec fn is_sound(reading: Reading, earlier: Token?, last: Token?) -> Bool {
  glyphs = reading.glyphs
  is_well_formed(glyphs)
    and glyphs.is_empty() == (last is none)
    and reading.row.size <= glyphs.size
    and (reading.row.size > 0)
      == (last is some(:letter(_)) or (last == :plus and earlier is some(:letter(_))))
    and every at in glyphs.size - reading.row.size..glyphs.size {
      glyphs[at] is :head(letter) | :below(letter) and letter != :a_chen
    }
}

proof fn stays_sound(
  reading: Reading,
  earlier: Token?,
  previous: Token?,
  token: Token,
  next: Token?,
  stacks: Stacks,
) {
  require is_sound(reading, earlier, previous), token != :letter(:a_chen)
  require fits(previous, token, next), if previous is some(last) { fits(earlier, last, token) }
  claim is_sound(reading.then(previous, token, stacks), previous, token)
}

pub proof fn reading_corrects_nothing(wylie: [u8], glyphs: [Glyph], stacks: Stacks) {
  require is_read_as(wylie, glyphs, stacks)
  claim is_uncorrected(wylie, glyphs)

  prove every tokens: List<Token> {
    typed(unstacked(reading_of(tokens, stacks).glyphs)) == typed(tokens)
  } by {
    keeps_what_was_typed(tokens, stacks)
  }
}

proof fn keeps_what_was_typed(tokens: [Token], stacks: Stacks) {
  claim typed(unstacked(reading_of(tokens, stacks).glyphs)) == typed(tokens)

  if tokens.size > 0 {
    earlier = tokens[..tokens.size - 1]
    last = tokens[tokens.size - 1]
    keeps_what_was_typed(earlier, stacks)
    keeps_one_token(reading_of(earlier, stacks), earlier.last(), last, stacks)
  }
}

proof fn keeps_one_token(reading: Reading, previous: Token?, token: Token, stacks: Stacks) {
  claim typed(unstacked(reading.then(previous, token, stacks).glyphs))
    == typed(unstacked(reading.glyphs)) + typed([token])

  stacked = stacked_up(reading.glyphs, stacks.tallest_in(reading.row))
  prove unstacked(stacked) == unstacked(reading.glyphs)
  cases token
}

proof fn carries_lone_vowels(tokens: [Token], count: Int, stacks: Stacks) {
  require all_fit(tokens), not tokens.has(:letter(:a_chen)), 0 <= count <= tokens.size
  claim unstacked(reading_of(tokens[..count], stacks).glyphs) == with_a_chens(tokens[..count])

  if count > 0 {
    earlier = tokens[..count - 1]
    carries_lone_vowels(tokens, count - 1, stacks)
    carries_one_token(reading_of(earlier, stacks), earlier.last(), tokens[count - 1], stacks)

    // One token back is far enough to look, since a mark that would cut a vowel off doesn't fit.
    if tokens[count - 1] is :sign(sign) and sign.is_vowel {
      prove needs_a_chen(earlier.last(), sign) == not awaits_vowel(earlier)
    }
  }
}

proof fn carries_one_token(reading: Reading, previous: Token?, token: Token, stacks: Stacks) {
  require token != :letter(:a_chen)
  claim unstacked(reading.then(previous, token, stacks).glyphs)
    == unstacked(reading.glyphs)
      + a_chen_if(token is :sign(sign) and needs_a_chen(previous, sign))
      + typed([token])
}
