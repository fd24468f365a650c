test "a syllable is split into heads, letters below and signs" {
  glyphs = decode("བསྒྲུབས")
  expect glyphs
    == [:head(:ba), :head(:sa), :below(:ga), :below(:ra), :sign(:u), :head(:ba), :head(:sa)]
  expect encode(glyphs) == "བསྒྲུབས"
}

expect decode("ཧཱུྃ") == [:head(:ha), :sign(:long_u), :sign(:candrabindu)]
expect encode([:head(:ka), :sign(:a)]) == "ཀ"

test "one-piece forms are refused, and not normalized" {
  expect decode("\u{0F57}") fails :unknown('\u{0F57}')
  expect decode("ཧ\u{0F75}") fails :unknown('\u{0F75}')
  expect decode("\u{0F00}") fails :unknown('\u{0F00}')
}

test "a sign or a letter below needs a letter to hang on" {
  expect decode("\u{0F72}") fails :misplaced("\u{0F72}")
  expect decode("\u{0FB1}") fails :misplaced("\u{0FB1}")
  expect decode("ཀི\u{0FB1}") fails :misplaced("\u{0FB1}")
  expect decode("ཨ\u{0FB1}") fails :misplaced("\u{0FB1}")
}

test "no two glyphs have the same code points" {
  for letter in Letter.all {
    expect letter.head.is_empty() or first_glyph(letter.head) == :head(letter)
    expect letter.below.is_empty() or first_glyph(letter.below) == :below(letter)
  }

  for sign in Sign.all { expect sign == :a or first_glyph(sign.script) == :sign(sign) }
}
