// The claims share the alphabet and the kinds of character with the code, and a slip in those would
// still make the round trip. So these try each character against README.md, NOTES.md and Unicode.

import ./helpers { char_of, classical_only, in_tibetan, in_wylie, wylie_notes }
import /src/alphabet { Letter }
import /src/conversion { Span }

const layout = "\n\r\t\u{0C}\u{FEFF}"
const wylie_marks = "0123456789/;|!:=@#$%<>()*_"

// All of ASCII and the Tibetan block, and a few others. The brackets are left to asides.tests.
fn characters() -> List<Char> {
  var all: List<Char> = ['é', '\u{A0}', '\u{EFF}', '\u{1000}', '\u{FEFF}', '𠀀']
  for code in 0..0x80 { all.push(char_of(code)) }
  for code in 0xF00..0x1000 { all.push(char_of(code)) }
  all.filter(char => char is not '[' | ']')
}

test "every letter, sign and mark has its code point" {
  for (latin, script) in [
    ("ka kha ga nga ca cha ja nya ta tha da na pa pha ba ma", "ཀ་ཁ་ག་ང་ཅ་ཆ་ཇ་ཉ་ཏ་ཐ་ད་ན་པ་ཕ་བ་མ"),
    ("tsa tsha dza wa zha za 'a ya ra la sha sa ha a", "ཙ་ཚ་ཛ་ཝ་ཞ་ཟ་འ་ཡ་ར་ལ་ཤ་ས་ཧ་ཨ"),
    ("Ta Tha Da Na Sha Ra k+Sha r+Wa r+Ya k+Ra", "ཊ་ཋ་ཌ་ཎ་ཥ་ཪ་ཀྵ་རྺ་རྻ་ཀྼ"),
    ("ki ku ke ko kA kI kU kai kau k-i k-I", "ཀི་ཀུ་ཀེ་ཀོ་ཀཱ་ཀཱི་ཀཱུ་ཀཻ་ཀཽ་ཀྀ་ཀཱྀ"),
    ("kaM ka~M ka~M` kaH ka? ka& ka^ kaX ka~X", "ཀཾ་ཀྃ་ཀྂ་ཀཿ་ཀ྄་ཀ྅་ཀ༹་ཀ༷་ཀ༵"),
    ("0123456789/;|!:=@#$%<>()*_", "༠༡༢༣༤༥༦༧༨༩།༏༑༈༔༴༄༅༆༇༺༻༼༽༌ "),
  ] {
    expect in_tibetan(latin) == script
    expect in_wylie(script) == latin
  }
}

test "Wylie has no f or v, and capitals aren't folded" {
  page = "fa va pha^ ba^ bKra"
  expect in_tibetan(page) == "fa་va་ཕ༹་བ༹་bKra"
  expect wylie_notes(page) == [
    ("fa", "fa", :unreadable(:unknown('f'))),
    ("va", "va", :unreadable(:unknown('v'))),
    ("pha^", "ཕ༹", :doubtful(:unlisted_vowel("a^"))),
    ("ba^", "བ༹", :doubtful(:unlisted_vowel("a^"))),
    ("bKra", "bKra", :unreadable(:unknown('K'))),
  ]
}

test "a letter below has the code point that Unicode gives it" {
  converter = classical_only()
  for letter in Letter.all {
    if letter is :a_chen | :fixed_wa | :fixed_ya | :fixed_ra { continue }
    head = letter.head.chars.first() else panic("it has a form at the top of a stack")
    (wylie, tibetan) = ("T+{letter.wylie}a", "ཊ{char_of(Int(head) + 0x50)}")
    expect converter.to_tibetan(wylie).text == tibetan
    expect converter.to_wylie(tibetan).text == wylie
  }
}

test "layout is copied both ways, with no note, and only a line break stands for a tsheg" {
  converter = classical_only()
  for char in layout.chars {
    (tsheg, space) = if char is '\n' | '\r' { ("་", " ") } else { ("", "") }
    (there, back) = (converter.to_tibetan("ka{char}ga"), converter.to_wylie("ཀ{tsheg}{char}ག"))
    expect there.text == "ཀ{tsheg}{char}ག" and there.notes == []
    expect back.text == "ka{space}{char}ga" and back.notes == []
  }
}

// The word can't be read, so its note shows where it ends.
test "a Wylie word ends only at a space, a mark, an escape or layout" {
  converter = classical_only()
  for char in characters() {
    page = "q{char}ka"
    ends_word = " \\{wylie_marks}{layout}".chars.has(char)
    expect converter.to_tibetan(page).notes[0].source.end == if ends_word { 1 } else { page.size }
  }
}

test "a Tibetan syllable runs through every letter and sign, and through nothing else" {
  converter = classical_only()
  for char in characters() {
    page = "ༀ{char}ཀ"
    is_inside = Int(char) is 0xF00 | 0xF35 | 0xF37 | 0xF39 | 0xF40..=0xFBC
    expect converter.to_wylie(page).notes[0].source.end
      == if is_inside { page.size } else { "ༀ".size }
  }
}

test "all that isn't Tibetan, a space or layout is flagged as foreign" {
  converter = classical_only()
  for char in characters() {
    is_foreign = Int(char) is not 0xF00..=0xFFF and not " {layout}".chars.has(char)
    expect converter.to_wylie("{char}").notes.any(note => note.concern == :foreign_text)
      == is_foreign
  }
}

test "an escape gives its code point, and isn't judged" {
  converter = classical_only()
  for char in characters() {
    converted = converter.to_tibetan("\\U{Int(char).hex(8)}")
    expect converted.text == "{char}" and converted.notes == []
  }
}

test "a syllable that touches another, or a digit on either side, has a note on the second" {
  converter = classical_only()
  digits = "0123456789".chars.map(char => "{char}")
  keys = "{wylie_marks}{layout} ".chars.map(char => "{char}").filter(key => key != "@") + ["ka"]
  between = each("", "[1b]", "@1b", "[sic]", "[1b][sic]")
  for first in keys {
    for second in keys {
      page = "{first}{between}{second}"
      if page == "kaka" { continue }  // That's one word.
      touches = (first == "ka" or second == "ka")
        and [first, second].all(key => key == "ka" or digits.has(key))

      there = converter.to_tibetan(page)
      back = converter.to_wylie(there.text)
      on_second = Span { start: page.size - second.size, end: page.size }
      expected: List<Span> = if touches { [on_second] } else { [] }
      expect there.notes.map(note => note.source) == expected
      expect back.notes.map(note => note.source) == there.notes.map(note => note.output)
    }
  }
}
