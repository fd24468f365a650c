// The tsheg after a syllable's closing brackets, as a caller sees it.

import ../wylie { Transliterator }
import /src/classical { classical_tables }
import /src/page { Conversion }

fn classical() -> Transliterator { Transliterator.new(classical_tables()) }

fn expect_unflagged(converted: Conversion, text: Str) {
  expect converted.text == text and converted.notes == []
}

test "a space after a bracketed gloss is a tsheg, and comes back as a space" {
  wylie = "(sangs rgyas) chos <(dge 'dun)>[sic] dang"
  tibetan = "༼སངས་རྒྱས༽་ཆོས་༺༼དགེ་འདུན༽༻[sic]་དང"
  expect_unflagged(classical().to_tibetan(wylie), tibetan)
  expect_unflagged(classical().to_wylie(tibetan), wylie)
}

test "a line that ends in a bracketed gloss gets a tsheg" {
  expect_unflagged(classical().to_tibetan("(sangs rgyas)\nchos"), "༼སངས་རྒྱས༽་\nཆོས")
  expect_unflagged(classical().to_wylie("༼ཀ༽\nག"), `(ka)\u000Aga`)
}

test "brackets after anything but a syllable, or before a blank line, bring no tsheg" {
  expect_unflagged(
    classical().to_tibetan("(1) ka (kha/) ga (nga ) ca (cha)ja= (nya)_ta (tha)\n\nda"),
    "༼༡༽ ཀ་༼ཁ།༽ ག་༼ང་༽ ཅ་༼ཆ༽ཇ༴ ༼ཉ༽ ཏ་༼ཐ༽\n\nད",
  )
}
