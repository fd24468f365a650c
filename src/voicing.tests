import ./classical { classical_tables }
import ./script
import ./spelling { spell }

fn wylie(tibetan: Str) -> Text {
  rules = Orthography.new(classical_tables())
  spell(voice(script.decode(tibetan), rules), rules.plain_stacks)
}

test "the root of one or two plain letters is the first" {
  expect ["ཀ", "ཨ", "དག", "བར", "གས"].map(wylie) == ["ka", "a", "dag", "bar", "gas"]
}

test "a stack or a vowel sign shows the root" {
  expect ["བརྒྱད", "དགེ", "གཡུ", "གྱང", "བསྒྲུབས"].map(wylie)
    == ["brgyad", "dge", "g.yu", "gyang", "bsgrubs"]
}

test "the tables show the root of three or four plain letters" {
  expect ["བདག", "དགའ", "ལགས", "གནས", "གཡག", "བསགས"].map(wylie)
    == ["bdag", "dga'", "lags", "gnas", "g.yag", "bsags"]
}

test "a particle isn't taken for the root" {
  expect ["བའི", "དགའི", "བའམ", "མདའང", "ལེའུར"].map(wylie)
    == ["ba'i", "dga'i", "ba'am", "mda'ang", "le'ur"]
}

test "Sanskrit and old spellings get their usual Wylie" {
  expect ["པདྨ", "པདྨས", "ཀརྨ", "བཛྲ", "མཎི", "ཨཾ"].map(wylie)
    == ["pad+ma", "pad+mas", "karma", "badz+ra", "maNi", "aM"]
  expect ["ཀུནད", "བསྒྱུརད", "སྭཱཧཱ"].map(wylie) == ["kund", "bsgyurd", "swAhA"]
}

test "a prefix that isn't permitted is still a prefix before a Tibetan syllable" {
  expect ["གཀར", "དསྒྲུབ", "བལག", "མཏི", "ཀཀར"].map(wylie)
    == ["gkar", "dsgrub", "b.lag", "mati", "kakar"]
}

expect wylie("གཊར") == "gaTar"  // With a letter that isn't permitted, it's likelier to be Sanskrit.
