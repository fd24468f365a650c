// Why what `spell` writes is read back: each letter, sign and separator that it adds keeps
// `spells`.

part of spelling

// The tokens can be written out, and are then read as `glyphs`, with `row` still open to a vowel.
spec fn spells(tokens: [Token], glyphs: [Glyph], row: [Letter], stacks: Stacks) -> Bool {
  all_stay_apart(tokens)
    and all_fit(tokens)
    and reading_of(tokens, stacks) == Reading { glyphs, row }
    and match tokens.last() {
      some(:letter(letter)) => row.last() == letter
      some(:sign(_)) | none => row.is_empty()
      else => false
    }
}

spec fn only_if(is_there: Bool, token: Token) -> [Token] {
  if is_there { [token] } else { [] }
}

pub spec fn letter_tokens(letters: [Letter], is_plain: Bool) -> [Token] {
  last = letters.last() else return []
  letter_tokens(letters[..letters.size - 1], is_plain)
    + only_if(letters.size > 1 and not is_plain, :plus)
    + only_if(last != :a_chen, :letter(last))
}

pub spec fn sign_tokens(signs: [Glyph]) -> [Token] {
  last = signs.last() else return []
  sign_tokens(signs[..signs.size - 1])
    + only_if(signs.size > 1 and last.is_vowel(), :plus)
    + only_if(last is :sign(_), token_of(last))
}

spec fn stack_tokens(letters: [Letter], signs: [Glyph], is_plain: Bool, has_dot: Bool) -> [Token] {
  only_if(has_dot, :dot) + letter_tokens(letters, is_plain) + sign_tokens(signs)
}

// How letters are read until their vowel comes. With no plus signs, they're still side by side.
spec fn placed(letters: [Letter], is_plain: Bool) -> [Glyph] {
  claim result.size == letters.size
  claim every at, letter in letters {
    result[at] == if at == 0 or is_plain { Glyph.head(letter) } else { Glyph.below(letter) }
  }

  last = letters.last() else return []
  placed(letters[..letters.size - 1], is_plain)
    + [if letters.size == 1 or is_plain { Glyph.head(last) } else { Glyph.below(last) }]
}

pub spec fn are_letters_of(letters: [Letter], glyphs: [Glyph]) -> Bool {
  letters.size == glyphs.size and every at, glyph in glyphs { glyph.letter() == letters[at] }
}

pub proof fn has_its_letters(glyphs: [Glyph]) {
  require every glyph in glyphs { glyph is not :sign(_) }
  claim are_letters_of(glyphs.filter_map(glyph => glyph.letter()), glyphs)

  if glyphs.size > 0 { has_its_letters(glyphs[..glyphs.size - 1]) }
}

proof fn is_no_shorter(tokens: [Token]) {
  require every token in tokens { token != :letter(:a_chen) }
  claim wylie_of(tokens).size >= tokens.size

  if tokens.size > 0 { is_no_shorter(tokens[..tokens.size - 1]) }
}

proof fn adds_head(
  tokens: [Token],
  glyphs: [Glyph],
  row: [Letter],
  letter: Letter,
  has_dot: Bool,
  stacks: Stacks,
) {
  require spells(tokens, glyphs, row, stacks), letter != :a_chen, not letter.head.is_empty()
  require may_start(tokens, row, letter, has_dot)
  claim spells(
    tokens + only_if(has_dot, :dot) + [Token.letter(letter)],
    glyphs + [Glyph.head(letter)],
    left_of(row, has_dot) + [letter],
    stacks,
  )
}

spec fn may_start(tokens: [Token], row: [Letter], letter: Letter, has_dot: Bool) -> Bool {
  if has_dot { return tokens.size > 0 }
  row.last() is not some(last) or stay_apart(:letter(last), :letter(letter))
}

spec fn left_of(row: [Letter], has_dot: Bool) -> [Letter] {
  if has_dot { [] } else { row }
}

proof fn adds_below(
  tokens: [Token],
  glyphs: [Glyph],
  row: [Letter],
  letter: Letter,
  stacks: Stacks,
) {
  require spells(tokens, glyphs, row, stacks), letter != :a_chen, row.size > 0
  claim spells(
    tokens + [Token.plus] + [Token.letter(letter)],
    glyphs + [Glyph.below(letter)],
    row + [letter],
    stacks,
  )
}

proof fn adds_letters(
  tokens: [Token],
  glyphs: [Glyph],
  row: [Letter],
  letters: [Letter],
  is_plain: Bool,
  has_dot: Bool,
  stacks: Stacks,
) {
  require spells(tokens, glyphs, row, stacks), letters.size > 0, not letters.has(:a_chen)
  require not letters[0].head.is_empty(), may_start(tokens, row, letters[0], has_dot)
  require not is_plain or letters.size == 1 or is_row(letters)
  decreases letters.size
  claim spells(
    tokens + only_if(has_dot, :dot) + letter_tokens(letters, is_plain),
    glyphs + placed(letters, is_plain),
    left_of(row, has_dot) + letters,
    stacks,
  )

  last = letters[letters.size - 1]
  others = letters[..letters.size - 1]
  if others.is_empty() {
    adds_head(tokens, glyphs, row, last, has_dot, stacks)
    prove letters == [last] and placed(letters, is_plain) == [Glyph.head(last)]
    prove letter_tokens(letters, is_plain) == [Token.letter(last)]
    return
  }

  adds_letters(tokens, glyphs, row, others, is_plain, has_dot, stacks)
  so_far = tokens + only_if(has_dot, :dot) + letter_tokens(others, is_plain)
  read_so_far = glyphs + placed(others, is_plain)
  open = left_of(row, has_dot) + others
  prove open + [last] == left_of(row, has_dot) + letters
  if is_plain {
    adds_head(so_far, read_so_far, open, last, false, stacks)
  } else {
    adds_below(so_far, read_so_far, open, last, stacks)
  }
}

proof fn adds_first_sign(
  tokens: [Token],
  glyphs: [Glyph],
  row: [Letter],
  sign: Sign,
  stacks: Stacks,
) {
  require spells(tokens, glyphs, row, stacks), row.size > 0

  spec stacked = if sign.is_vowel { stacked_up(glyphs, stacks.tallest_in(row)) } else { glyphs }
  claim spells(tokens + [Token.sign(sign)], stacked + [Glyph.sign(sign)], [], stacks)
}

// The dot keeps the vowel off the letter or mark before it.
proof fn adds_lone_vowel(
  tokens: [Token],
  glyphs: [Glyph],
  row: [Letter],
  sign: Sign,
  stacks: Stacks,
) {
  require spells(tokens, glyphs, row, stacks), sign.is_vowel
  claim spells(
    tokens + only_if(tokens.size > 0, :dot) + [Token.sign(sign)],
    glyphs + [Glyph.head(:a_chen)] + [Glyph.sign(sign)],
    [],
    stacks,
  )
}

proof fn adds_later_sign(tokens: [Token], glyphs: [Glyph], sign: Sign, stacks: Stacks) {
  require spells(tokens, glyphs, [], stacks), tokens.size > 0, sign != :a
  claim spells(
    tokens + only_if(sign.is_vowel, :plus) + [Token.sign(sign)],
    glyphs + [Glyph.sign(sign)],
    [],
    stacks,
  )
}

proof fn adds_later_signs(tokens: [Token], glyphs: [Glyph], signs: [Glyph], stacks: Stacks) {
  require signs.first() is some(:sign(_))
  require every at in 1..signs.size { signs[at] is :sign(sign) and sign != :a }
  require spells(tokens + [token_of(signs[0])], glyphs + [signs[0]], [], stacks)
  decreases signs.size
  claim spells(tokens + sign_tokens(signs), glyphs + signs, [], stacks)

  others = signs[..signs.size - 1]

  if others.size > 0 and signs[others.size] is :sign(last) {
    adds_later_signs(tokens, glyphs, others, stacks)
    adds_later_sign(tokens + sign_tokens(others), glyphs + others, last, stacks)
  }
}

// More letters in front can only make a stack taller.
proof fn only_grows(row: [Letter], letters: [Letter], stacks: Stacks) {
  claim stacks.tallest_in(row + letters) >= stacks.tallest_in(letters)

  if row.size > 0 { only_grows(row[1..], letters, stacks) }
}

proof fn starts_with_first_letter(letters: [Letter], is_plain: Bool) {
  require letters.size > 0, letters[0] != :a_chen
  claim wylie_of(letter_tokens(letters, is_plain)).get(0) == letters[0].wylie.get(0)

  if letters.size > 1 {
    starts_with_first_letter(letters[..letters.size - 1], is_plain)
  }
}

proof fn adds_stack(
  tokens: [Token],
  glyphs: [Glyph],
  row: [Letter],
  stack: Stack,
  letters: [Letter],
  is_plain: Bool,
  has_dot: Bool,
  stacks: Stacks,
) {
  require spells(tokens, glyphs, row, stacks),
    stack.is_whole(),
    are_letters_of(letters, stack.letters)
  require if is_plain {
    stack.has_vowel() and stacks.tallest_in(letters) == letters.size
  }

  require if has_dot { tokens.size > 0 }

  // These are the three ways to be misread for want of a dot.
  require if tokens.size > 0 and not has_dot {
    letters != [:a_chen]
      and not (row.last() is some(last)
        and wylie_of(letter_tokens(letters, is_plain)).get(0) is some(byte)
        and runs_into(:letter(last), byte))
      and not (stack.has_vowel() and stacks.tallest_in(row + letters) > letters.size)
  }

  claim spells(
    tokens + stack_tokens(letters, stack.signs, is_plain, has_dot),
    glyphs + stack.glyphs(),
    if stack.signs.is_empty() { left_of(row, has_dot) + letters } else { [] },
    stacks,
  )

  so_far = tokens + only_if(has_dot, :dot) + letter_tokens(letters, is_plain)
  open = left_of(row, has_dot) + letters
  what_a_stack_holds(stack, letters)
  if letters == [:a_chen] {
    prove letter_tokens(letters, is_plain) == [] and stack.letters == [Glyph.head(:a_chen)]

    // A-chen has no Wylie, so its vowel stands for both.
    if stack.signs[0] is :sign(vowel) { adds_lone_vowel(tokens, glyphs, row, vowel, stacks) }
  } else {
    starts_with_first_letter(letters, is_plain)
    adds_letters(tokens, glyphs, row, letters, is_plain, has_dot, stacks)
    if stack.signs.first() is some(:sign(sign)) {
      only_grows(left_of(row, has_dot), letters, stacks)
      if sign.is_vowel {
        stacks_up(glyphs, letters, is_plain, stacks.tallest_in(open))
      }

      adds_first_sign(so_far, glyphs + placed(letters, is_plain), open, sign, stacks)
    }
  }

  if stack.signs.size > 0 {
    adds_later_signs(so_far, glyphs + stack.letters, stack.signs, stacks)
  }
}

proof fn stacks_up(glyphs: [Glyph], letters: [Letter], is_plain: Bool, height: Int) {
  require height == letters.size or (height < letters.size and not is_plain)
  claim stacked_up(glyphs + placed(letters, is_plain), height) == glyphs + placed(letters, false)
}

proof fn what_a_stack_holds(stack: Stack, letters: [Letter]) {
  require stack.is_whole(), are_letters_of(letters, stack.letters)
  claim stack.letters == placed(letters, false) and not letters[0].head.is_empty()
  claim if letters.has(:a_chen) { letters == [:a_chen] and stack.has_vowel() }
  claim every at in 1..stack.signs.size { stack.signs[at] is :sign(sign) and sign != :a }
}
