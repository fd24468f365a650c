expect tokenize("tshai") == [:letter(:tsha), :sign(:ai)]
expect tokenize("t.s+ha") == [:letter(:ta), :dot, :letter(:sa), :plus, :letter(:ha), :sign(:a)]
expect tokenize("hU~M`") == [:letter(:ha), :sign(:long_u), :sign(:nada)]
expect tokenize("bqa") fails :unknown('q')
expect tokenize("kā") fails :unknown('ā')

test "no two tokens have the same spelling" {
  for letter in Letter.all {
    expect letter == :a_chen or tokenize(letter.wylie) == [:letter(letter)]
  }

  for sign in Sign.all { expect tokenize(sign.wylie) == [:sign(sign)] }
}
