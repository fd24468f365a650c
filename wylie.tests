fn standard() -> Transliterator { Transliterator.new(classical.classical_tables()) }

// Shows prefix, superscript, root, subscripts, vowel and endings, with a bar between them.
fn parts_row(syllable: Str) -> Text {
  found = standard().parts(syllable) else return "no vowel"
  stack = "{found.superscript}|{found.root}|{found.subscripts.join(",")}"
  "{found.prefix}|{stack}|{found.vowel}|{found.endings.join(",")}"
}

test "finds each part of a syllable" {
  expect parts_row("bsgrubs") == "b|s|g|r|u|b,s"
  expect parts_row("ka") == "||k||a|"
  expect parts_row("phywa") == "||ph|y,w|a|"
  expect parts_row("spre'u'i") == "|s|p|r|e|'u,'i"
  expect parts_row("oM") == "||a||oM|"
  expect parts_row("bsg") == "no vowel"
  expect parts_row("bqa") fails Unreadable.unknown('q')
}

test "tells a prefix, a superscript and a root apart" {
  expect parts_row("gyag") == "||g|y|a|g"
  expect parts_row("g.yag") == "g||y||a|g"
  expect parts_row("bla") == "||b|l|a|"
  expect parts_row("brlabs") == "b||r|l|a|b,s"
  expect parts_row("lha") == "|l|h||a|"
  expect parts_row("sra") == "||s|r|a|"
}
