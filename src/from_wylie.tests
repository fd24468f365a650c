import ./classical { classical_tables }

fn first(text: Str, previous: Role = :gap) -> Piece {
  next_piece(text, previous, Orthography.new(classical_tables()))
}

test "a syllable ends at a space, a mark, a digit, an escape or a line break" {
  expect first("bkra" + each("", " shis", "/", "1", "\\k", "\r\n"))
    == Piece { size: 4, text: "བཀྲ", role: :syllable, word: :other }
}

test "a space is a tsheg unless it follows a gap" {
  expect first(" ", each(Role.syllable, Role.closer, Role.digit, Role.foreign)).text == "་"
  expect first(" ", :gap).text == " "
  expect first("_", :syllable).text == " "
}

test "a syllable with a stray character is copied whole" {
  expect first("bqra shis") == unreadable_piece("bqra", :unknown('q'))
  expect first("kཀ ") == unreadable_piece("kཀ", :unknown('ཀ'))
}

test "an escape gives any character" {
  expect first(`\u0F0E1`) == Piece { size: 6, text: "༎", role: :gap }
  expect first(`\u0f00`) == Piece { size: 6, text: "ༀ", role: :syllable }
  expect first(`\U00020000`) == Piece { size: 10, text: "𠀀", role: :foreign }
  expect first(`\ka`) == Piece { size: 2, text: "k", role: :foreign }
}

test "a backslash that starts no escape is copied" {
  text = each(`\`, `\ `, `\ཀ`, `\u0F0`, `\u0F0G`, `\u+F0E`, `\uD800`, `\UFFFFFFFF`, `\u0Fཀ`)
  expect first(text) == copied_piece(`\`, :gap, :bad_escape)
}

expect first("@#").text == "༄"
expect first("@12 ka") == copied_piece("@12", :gap, :unfinished_marker)
