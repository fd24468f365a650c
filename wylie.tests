import ./src/asides { Span }
import ./src/pieces { Concern }

fn standard() -> Transliterator { Transliterator.new(classical.classical_tables()) }

// Shows prefix, superscript, root, subscripts, vowel and endings, with a bar between them.
fn parts_row(syllable: Str) -> Text {
  found = standard().parts(syllable) else return "no vowel"
  stack = "{found.superscript}|{found.root}|{found.subscripts.join(",")}"
  "{found.prefix}|{stack}|{found.vowel}|{found.endings.join(",")}"
}

test "finds each part of a syllable" {
  expect parts_row("bsgrubs") == "b|s|g|r|u|b,s"
  expect parts_row("ka") == "||k||a|"
  expect parts_row("phywa") == "||ph|y,w|a|"
  expect parts_row("spre'u'i") == "|s|p|r|e|'u,'i"
  expect parts_row("oM") == "||a||oM|"
  expect parts_row("bsg") == "no vowel"
  expect parts_row("bqa") fails Unreadable.unknown('q')
}

test "tells a prefix, a superscript and a root apart" {
  expect parts_row("gyag") == "||g|y|a|g"
  expect parts_row("g.yag") == "g||y||a|g"
  expect parts_row("bla") == "||b|l|a|"
  expect parts_row("brlabs") == "b||r|l|a|b,s"
  expect parts_row("lha") == "|l|h||a|"
  expect parts_row("sra") == "||s|r|a|"
}

fn at(text: Str, span: Span) -> Text { text[span.start..span.end] }

fn tibetan(page: Str) -> Text { standard().to_tibetan(page).text }

// Each note's concern, with what it points at on the page and in the output.
fn flagged(page: Str, converted: Conversion) -> List<(Text, Text, Concern)> {
  converted.notes.map(
    note => (at(page, note.source), at(converted.text, note.output), note.concern)
  )
}

fn wylie_notes(page: Str) -> List<(Text, Text, Concern)> {
  flagged(page, standard().to_tibetan(page))
}

const refuge_wylie = """
  @##/_/sangs rgyas chos dang tshogs kyi mchog rnams la/_/byang chub bar du bdag ni skyabs su mchi/
  /bdag gis sbyin sogs bgyis pa'i bsod nams kyis/_/'gro la phan phyir sangs rgyas 'grub par shog
  """

const refuge_tibetan = """
  ༄༅༅། །སངས་རྒྱས་ཆོས་དང་ཚོགས་ཀྱི་མཆོག་རྣམས་ལ། །བྱང་ཆུབ་བར་དུ་བདག་ནི་སྐྱབས་སུ་མཆི།
  །བདག་གིས་སྦྱིན་སོགས་བགྱིས་པའི་བསོད་ནམས་ཀྱིས། །འགྲོ་ལ་ཕན་ཕྱིར་སངས་རྒྱས་འགྲུབ་པར་ཤོག
  """

test "a verse converts to Tibetan with no notes" {
  expect standard().to_tibetan(refuge_wylie)
    == Conversion { text: refuge_tibetan, notes: [], asides: [] }
}

expect tibetan("") == ""
expect tibetan("dang / /de  ni 108 \r\n lo") == "དང་། །དེ་ ནི་༡༠༨་\r\n ལོ"
expect tibetan("\u{FEFF}ka") == "\u{FEFF}ཀ"

test "an unusual spelling is converted as it stands, and flagged" {
  expect wylie_notes("kund tu gkar oM") == [
    ("kund", "ཀུནད", :doubtful(:unlisted_ending("nd"))),
    ("gkar", "གཀར", :doubtful(:unlisted_prefix("g"))),
    ("oM", "ཨོཾ", :doubtful(:unlisted_vowel("oM"))),
  ]
}

test "what can't be read stays in the text, and is flagged" {
  page = "ka bqra @12 kha] \\ [ga\nnga"
  expect tibetan(page) == "ཀ་bqra་@12 ཁ]་\\ [ga\nང"
  expect wylie_notes(page) == [
    ("bqra", "bqra", :unreadable(:unknown('q'))),
    ("@12", "@12", :unfinished_marker),
    ("]", "]", :unmatched_bracket),
    ("\\", "\\", :bad_escape),
    ("[ga", "[ga", :unmatched_bracket),
  ]
}

test "markers and notes keep their places" {
  page = "[1a] bkra[or bgra] shis @001B bde"
  converted = standard().to_tibetan(page)
  expect converted.text == "[1a] བཀྲ[or bgra]་ཤིས་@001B བདེ"
  expect converted.notes == []
  expect converted.asides.map(aside => at(converted.text, aside.output))
    == ["[1a]", "[or bgra]", "@001B"]
}

test "a syllable that's cut by a marker or a digit is flagged" {
  expect wylie_notes("bsg[1b]rubs")
    == [("bsg", "བསག", :doubtful(:no_vowel)), ("rubs", "རུབས", :runs_on)]
  expect wylie_notes("1o") == [("o", "ཨོ", :runs_on)]
}

test "a note has its line, its column and the last page marker" {
  page = "gkar [1a]\r\n[ཀ\n] gkar [1b][é] gkar"
  notes = standard().to_tibetan(page).notes
  expect notes.map(note => (note.line, note.column)) == [(1, 1), (3, 3), (3, 16)]
  expect notes.map(note => note.marker.map(span => at(page, span)) else "none")
    == ["none", "[1a]", "[1b]"]
}

fn wylie(page: Str) -> Text { standard().to_wylie(page).text }

fn tibetan_notes(page: Str) -> List<(Text, Text, Concern)> {
  flagged(page, standard().to_wylie(page))
}

test "a verse converts to Wylie with no notes" {
  expect standard().to_wylie(refuge_tibetan)
    == Conversion { text: refuge_wylie, notes: [], asides: [] }
}

test "separators are added where the Latin letters could be misread" {
  expect wylie("གཡག་གྱག་ཏསི་ཙི་ཀཨི་ཀཻ་སྷ་ཤ") == "g.yag gyag tasi tsi ka.i kai s+ha sha"
  expect wylie("ཀ ཁ་་ག༎༄༡ཨ") == `ka_kha \u0F0Bga\u0F0E\u0F041a`
}

test "a Tibetan page has its notes and its asides too" {
  page = "[1a]ཀུནད་[ཀུན]ཏུ་ཧ\u{0F75}་p.2"
  expect wylie(page) == "[1a]kund [ཀུན]tu ཧ\u{0F75} \\p\\.\\2"
  expect tibetan_notes(page) == [
    ("ཀུནད", "kund", :doubtful(:unlisted_ending("nd"))),
    ("ཧ\u{0F75}", "ཧ\u{0F75}", :unreadable(:unknown('\u{0F75}'))),
    ("p.2", `\p\.\2`, :foreign_text),
  ]
}

fn expect_page_round_trip(page: Str, converter: Transliterator) {
  expect converter.to_tibetan(converter.to_wylie(page).text).text == page
}

test "any two characters of the Tibetan block or ASCII make the round trip" {
  converter = standard()
  var chars: List<Text> = ["é", "\u{FEFF}", "𠀀"]
  for code in 0..0x1000 {
    if code < 0x80 or code >= 0xF00 {
      chars.push("{Char.of(u32(code)) else panic("it's a character")}")
    }
  }

  for first in chars {
    for second in chars {
      expect_page_round_trip(first + second, converter)
      expect_page_round_trip("ག{first}{second}ཡ", converter)
    }
  }
}

// Whatever has a meaning of its own in either direction.
const fragments: List<Text> = [
  "ཀ",
  "ཨ",
  "བ",
  "\u{0FB1}",
  "\u{0F72}",
  "\u{0F75}",
  "་",
  " ",
  "།",
  "༄",
  "༡",
  "༎",
  "\n",
  "[",
  "]",
  "@",
  "1",
  "a",
  "b",
  "u",
  "\\",
  "_",
  ".",
  "+",
  "@1a",
  "[1b]",
  "gkar",
]

type Fragment = Int where 0 <= it < 27

fn page_of(chosen: [Fragment]) -> Text { chosen.map(index => fragments[index]).join("") }

test "every short page makes the round trip" {
  converter = standard()
  for a in fragments {
    for b in fragments {
      for c in fragments {
        for d in fragments { expect_page_round_trip(a + b + c + d, converter) }
      }
    }
  }
}

test "any Tibetan page makes the round trip" (chosen: [Fragment], other: Text) {
  expect_page_round_trip(page_of(chosen) + other, standard())
}
