// A whole Tibetan page comes back from Wylie with the same code points. The claims say that only of
// a syllable.

import ../wylie { Transliterator }
import ./helpers { char_of, classical_only, expect_unflagged }
import ./odd_pages { OddFragment, bracket_pages, odd_fragments, odd_page }

fn expect_page_round_trip(page: Str, converter: Transliterator) {
  expect converter.to_tibetan(converter.to_wylie(page).text).text == page
}

test "any two characters of the Tibetan block or ASCII make the round trip" {
  converter = classical_only()
  var chars: List<Text> = ["é", "\u{FEFF}", "𠀀"]
  for code in 0..0x1000 {
    if code < 0x80 or code >= 0xF00 { chars.push("{char_of(code)}") }
  }

  for first in chars {
    for second in chars {
      expect_page_round_trip(first + second, converter)
      expect_page_round_trip("ག{first}{second}ཡ", converter)
    }
  }
}

test "every short page makes the round trip" {
  converter = classical_only()
  for a in odd_fragments {
    for b in odd_fragments {
      for c in odd_fragments {
        for d in odd_fragments { expect_page_round_trip(a + b + c + d, converter) }
      }
    }
  }
}

test "every short page of brackets makes the round trip" {
  converter = classical_only()
  for page in bracket_pages() { expect_page_round_trip(page, converter) }
}

test "any Tibetan page makes the round trip" (chosen: [OddFragment], other: Text) {
  expect_page_round_trip(odd_page(chosen) + other, classical_only())
}

test "a Wylie page comes back in the usual spelling, and not always as it was typed" {
  expect_unflagged(classical_only().to_tibetan("ka// r+ga"), "ཀ།། རྒ")
  expect_unflagged(classical_only().to_wylie("ཀ།། རྒ"), "ka//_rga")
}
