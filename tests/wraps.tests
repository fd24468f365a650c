// Examples of lines that wrap, as a caller sees them.

import ./helpers { classical_only, expect_unflagged, text_at, with_standard_sanskrit }

fn expect_tibetan(page: Str, text: Str) {
  expect_unflagged(classical_only().to_tibetan(page), text)
}

test "a line that ends in a syllable gets a tsheg, before any kind of line break" {
  expect_tibetan("sangs rgyas\nchos dang\r\ntshogs/", "སངས་རྒྱས་\nཆོས་དང་\r\nཚོགས།")
  expect_tibetan("sangs\rrgyas", "སངས་\rརྒྱས")
  expect_tibetan("\\u0F00\nma", "ༀ་\nམ")
}

test "a line that ends in anything else gets none" {
  expect_tibetan("sangs rgyas \nchos/\ndge 'dun_\n12\nka", "སངས་རྒྱས་\nཆོས།\nདགེ་འདུན \n༡༢\nཀ")
  expect_tibetan("ka\t\nka*\n\\k\n[1b]\nka", "ཀ\t\nཀ༌\nk\n[1b]\nཀ")
}

test "the tsheg goes after markers and notes, and the next line's spaces are real" {
  expect_tibetan("sangs\n[1b]rgyas[sic]\n  chos\n/", "སངས་\n[1b]རྒྱས[sic]་\n  ཆོས་\n།")
}

test "no tsheg is added before a blank line or the page's end" {
  expect_tibetan("le'u dang po\n\nsangs rgyas\n \t\nchos\n", "ལེའུ་དང་པོ\n\nསངས་རྒྱས\n \t\nཆོས\n")

  blank = each("\r\n\r\n", "\r\r", "\n\r", "\r\r\n", "\r\n \r\n")
  expect_tibetan("ka{blank}ga", "ཀ{blank}ག")
  expect_tibetan("ka\r\n \t", "ཀ\r\n \t")
}

test "a line with anything but spaces and tabs isn't blank" {
  (wylie, tibetan) = each((" [1b]", " [1b]"), ("@1b", "@1b"), ("_", " "), ("\u{0C}", "\u{0C}"))
  expect_tibetan("ka\n{wylie}", "ཀ་\n{tibetan}")
}

test "a flagged syllable gets a tsheg, which is outside its note" {
  there = classical_only().to_tibetan("gkar\nshiq\nkund/")
  expect there.text == "གཀར་\nshiq་\nཀུནད།"
  expect there.notes.map(note => (note.line, note.column, text_at(there.text, note.output)))
    == [(1, 1, "གཀར"), (2, 1, "shiq"), (3, 1, "ཀུནད")]
}

test "a passage runs over an added tsheg, and doesn't end with one" {
  there = with_standard_sanskrit().to_tibetan("oM ma Ni\npad+me hU~M/")
  expect there.text == "ཨོཾ་མ་ཎི་\nཔདྨེ་ཧཱུྃ།" and there.notes == []
  expect there.passages.map(passage => text_at(there.text, passage.output)) == ["ཨོཾ་མ་ཎི་\nཔདྨེ་ཧཱུྃ"]

  short = with_standard_sanskrit().to_tibetan("oM\nka")
  expect short.text == "ཨོཾ་\nཀ"
  expect short.passages.map(passage => text_at(short.text, passage.output)) == ["ཨོཾ"]
}

test "an unmatched bracket may come before the tsheg, unless it takes the rest of the line" {
  for (aside, tsheg) in [
    ("]", "་"),
    ("[sic [1b]", "་"),
    ("[sic [two\nlines]", "་"),
    ("[", ""),
    ("[sic", ""),
    ("[sic [torn]", ""),
  ] {
    expect classical_only().to_tibetan("ka{aside}\nga").text == "ཀ{aside}{tsheg}\nག"
  }
}

test "a Tibetan line break is escaped just where it would come back with a tsheg" {
  for (tibetan, wylie) in [
    ("ཀ\nག", `ka\u000Aga`),
    ("ཀ\rག", `ka\u000Dga`),
    ("ཀ\r\nག", "ka\\u000D\nga"),
    ("ཀ[1b]\nག", `ka[1b]\u000Aga`),
    ("ཀ\n \nག", "ka\\u000A_\nga"),
    ("ཀ་\nག", "ka \nga"),
    ("ཀ།\n༡\nག", "ka/\n1\nga"),
    ("ཀ\n\nག\n\t\nང\n", "ka\n\nga\n\t\nnga\n"),
  ] {
    expect_unflagged(classical_only().to_wylie(tibetan), wylie)
    expect_tibetan(wylie, tibetan)
  }
}

test "a Tibetan line that ends in the text of an unclosed [ makes the round trip" {
  aside = each("[", "[sic", "[sic་")
  expect classical_only().to_wylie("ཀ{aside}\nག").text == "ka{aside}\nga"
  expect classical_only().to_tibetan("ka{aside}\nga").text == "ཀ{aside}\nག"
}
