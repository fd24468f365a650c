// A first look at what the library does. tests/ has a file for each subject.

import ./tests/helpers { classical_only, in_tibetan, in_wylie, tibetan_notes, wylie_notes }

const refuge_wylie = """
  @##/_/sangs rgyas chos dang tshogs kyi mchog rnams la/_/byang chub bar du bdag ni skyabs su mchi/
  /bdag gis sbyin sogs bgyis pa'i bsod nams kyis/_/'gro la phan phyir sangs rgyas 'grub par shog
  """

const refuge_tibetan = """
  ༄༅༅། །སངས་རྒྱས་ཆོས་དང་ཚོགས་ཀྱི་མཆོག་རྣམས་ལ། །བྱང་ཆུབ་བར་དུ་བདག་ནི་སྐྱབས་སུ་མཆི།
  །བདག་གིས་སྦྱིན་སོགས་བགྱིས་པའི་བསོད་ནམས་ཀྱིས། །འགྲོ་ལ་ཕན་ཕྱིར་སངས་རྒྱས་འགྲུབ་པར་ཤོག
  """

test "a verse converts to Tibetan with no notes" {
  expect classical_only().to_tibetan(refuge_wylie)
    == Conversion { text: refuge_tibetan, notes: [], asides: [] }
}

test "a verse converts to Wylie with no notes" {
  expect classical_only().to_wylie(refuge_tibetan)
    == Conversion { text: refuge_wylie, notes: [], asides: [] }
}

expect in_tibetan("") == ""
expect in_tibetan(`\e \d_\.`) == "e་d ."
expect in_tibetan("dang / /de  ni 108 \r\n lo") == "དང་། །དེ་ ནི་༡༠༨་\r\n ལོ"
expect in_tibetan("\u{FEFF}ka") == "\u{FEFF}ཀ"

test "an unusual spelling is converted as it stands, and flagged" {
  expect wylie_notes("kund tu gkar oM") == [
    ("kund", "ཀུནད", :doubtful(:unlisted_ending("nd"))),
    ("gkar", "གཀར", :doubtful(:unlisted_prefix("g"))),
    ("oM", "ཨོཾ", :doubtful(:unlisted_vowel("oM"))),
  ]
}

test "what can't be read stays in the text, and is flagged" {
  page = "ka bqra @12 kha] \\ [ga\nnga"
  expect in_tibetan(page) == "ཀ་bqra་@12 ཁ]་\\ [ga\nང"
  expect wylie_notes(page) == [
    ("bqra", "bqra", :unreadable(:unknown('q'))),
    ("@12", "@12", :unfinished_marker),
    ("]", "]", :unmatched_bracket),
    ("\\", "\\", :bad_escape),
    ("[ga", "[ga", :unmatched_bracket),
  ]
}

test "separators are added where the Latin letters could be misread" {
  expect in_wylie("གཡག་གྱག་ཏསི་ཙི་ཀཨི་ཀཻ་སྷ་ཤ") == "g.yag gyag tasi tsi ka.i kai s+ha sha"
  expect in_wylie("ཀ ཁ་་ག༎༄༡ཨ") == `ka_kha \u0F0Bga\u0F0E\u0F041a`
}

test "a Tibetan page has its notes and its asides too" {
  page = "[1a]ཀུནད་[ཀུན]ཏུ་ཧ\u{0F75}་p.2"
  expect in_wylie(page) == "[1a]kund [ཀུན]tu ཧ\u{0F75} \\p\\.\\2"
  expect tibetan_notes(page) == [
    ("ཀུནད", "kund", :doubtful(:unlisted_ending("nd"))),
    ("ཧ\u{0F75}", "ཧ\u{0F75}", :unreadable(:unknown('\u{0F75}'))),
    ("p.2", `\p\.\2`, :foreign_text),
  ]
}
