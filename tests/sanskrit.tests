// Examples of Sanskrit syllables and passages, as a caller sees them.

import ../wylie { Transliterator }
import ./helpers {
  classical_only, passage_places, quoted_notes, text_at, with_sanskrit, with_standard_sanskrit,
  words,
}
import /src/classical { classical_tables }
import /src/conversion { Conversion }
import /src/standard_sanskrit { standard_sanskrit_tables }
import /src/tables { SanskritTables, Tables }

const few = SanskritTables {
  stacks: words("k g t n p ph b m s h N r+m d+m"),
  vowels: words("a i e A I aM oM aH AH U~M"),
  endings: words("'i s T N"),
}

test "a mantra is one passage, with no notes" {
  page = "oM ma Ni pad+me hU~M/"
  there = with_sanskrit(few).to_tibetan(page)
  expect there.text == "ཨོཾ་མ་ཎི་པདྨེ་ཧཱུྃ།" and there.notes == []
  expect passage_places(page, there) == [(1, 1, "oM ma Ni pad+me hU~M")]
  expect text_at(there.text, there.passages[0].output) == "ཨོཾ་མ་ཎི་པདྨེ་ཧཱུྃ"

  back = with_sanskrit(few).to_wylie(there.text)
  expect back.text == page and back.notes == []
  expect passage_places(there.text, back) == [(1, 1, "ཨོཾ་མ་ཎི་པདྨེ་ཧཱུྃ")]

  plain = classical_only().to_tibetan(page)
  expect plain.notes.size == 4 and plain.passages == []
}

test "a Sanskrit word may have an ending, or run on after a mark" {
  page = "pad+ma'i pad+mas phaT paN oM.AHhU~M"
  there = with_sanskrit(few).to_tibetan(page)
  expect there.text == "པདྨའི་པདྨས་ཕཊ་པཎ་ཨོཾཨཱཿཧཱུྃ" and there.notes == []
  expect passage_places(page, there) == [(1, 1, page)]

  back = with_sanskrit(few).to_wylie(there.text)
  expect back.text == page and back.notes == []
  expect passage_places(there.text, back) == [(1, 1, there.text)]
}

test "slips keep their notes" {
  page = "padma sAngs bkA kapa karma zhA pad+ba pAa haMs"
  there = with_sanskrit(few).to_tibetan(page)
  expect there.text == "པདམ་སཱངས་བཀཱ་ཀཔ་ཀརྨ་ཞཱ་པདྦ་པཱཨ་ཧཾས" and there.notes.size == 10
  expect there == classical_only().to_tibetan(page) and there.passages == []
}

test "a Sanskrit syllable keeps the notes that aren't on its spelling" {
  expect quoted_notes("oM1", with_sanskrit(few).to_tibetan("oM1"))
    == [("1", "༡", :digit_after_syllable)]
  expect quoted_notes("12oM", with_sanskrit(few).to_tibetan("12oM")) == [("oM", "ཨོཾ", :runs_on)]
  expect passage_places("oM1", with_sanskrit(few).to_tibetan("oM1")) == [(1, 1, "oM")]
  expect passage_places("12oM", with_sanskrit(few).to_tibetan("12oM")) == [(1, 3, "oM")]
}

test "Sanskrit tables don't change a syllable's parts" {
  word = each("pad+ma'i", "padma", "phaT", "oM.AHhU~M")
  expect with_sanskrit(few).parts(word) == classical_only().parts(word)
}

test "five other words may come inside a passage, and six part it" {
  five = "oM ka kha gkar nga ca/\n[sic] phaT"
  six = five.replace("ca/", "ca cha/")
  expect passage_places(five, with_sanskrit(few).to_tibetan(five)) == [(1, 1, five)]
  expect passage_places(six, with_sanskrit(few).to_tibetan(six)) == [(1, 1, "oM"), (2, 7, "phaT")]
  for page in [copy five, six] {
    expect quoted_notes(page, with_sanskrit(few).to_tibetan(page))
      == [("gkar", "གཀར", :doubtful(:unlisted_prefix("g")))]
  }
}

test "a page marker parts two passages, and each names its own" {
  page = "[1a] oM [1b] phaT"
  there = with_sanskrit(few).to_tibetan(page)
  expect passage_places(page, there) == [(1, 6, "oM"), (1, 14, "phaT")]
  expect there.passages.filter_map(passage => passage.marker.map(span => text_at(page, span)))
    == ["[1a]", "[1b]"]
}

test "only words count between two Sanskrit syllables, even those that can't be read" {
  no_word =
    each("/_/", "108", `\u0F40`, `\k`, `\`, "\r\n", "[sic ka]", "[see [3a]]", "@12", "]", "[ka\n")
  expect with_sanskrit(few).to_tibetan("oM ka ka ka ka ka {no_word} phaT").passages.size == 1
  expect with_sanskrit(few).to_tibetan("oM ka ka ka ka ka bqra {no_word} phaT").passages.size == 2
}

test "each half of a word that an editor's note cuts counts between two Sanskrit syllables" {
  converter = with_standard_sanskrit()
  (five, six) = ("oM ka ka ka ka[sic]ga phaT", "oM ka ka ka ka ka[sic]ga phaT")
  expect passage_places(five, converter.to_tibetan(five)) == [(1, 1, five)]
  expect passage_places(six, converter.to_tibetan(six)) == [(1, 1, "oM"), (1, 26, "phaT")]
  for page in [five, six] {
    expect quoted_notes(page, converter.to_tibetan(page)) == [("ga", "ག", :runs_on)]
  }
}

test "a word that's listed whole isn't Sanskrit" {
  var tables = Tables { ..classical_tables(), sanskrit: few }
  tables.syllables.extend(["pad+ma", "phaTa"])
  listing = Transliterator.new(tables)
  page = "pad+ma dang pad+ma'i"
  there = listing.to_tibetan(page)
  expect there.notes == [] and passage_places(page, there) == [(1, 13, "pad+ma'i")]
  expect listing.to_wylie("ཕཊ") == Conversion { text: "phaTa", notes: [], asides: [], passages: [] }
}

test "Tibetan letters that would be flagged are given their Sanskrit reading" {
  page = "ཕཊ་པཎ་ཆེན་གཏཱི་ན་མཿས"
  back = with_sanskrit(few).to_wylie(page)
  expect back.text == "phaT paN chen gatI na maHsa" and back.notes == []
  expect passage_places(page, back) == [(1, 1, page)]

  plain = classical_only().to_wylie(page)
  expect plain.text == "phaTa paNa chen gtI na maHs" and plain.notes.size == 4
}

test "the reading with the longest ending is written, and of two as long, the first listed" {
  for (endings, wylie) in [
    ("s Ts", "phaTs"),
    ("Ts s", "phaTs"),
    ("s", "phaTas"),
    ("", "phaTasa"),
    ("s sa", "phaTas"),
    ("sa s", "phaTasa"),
  ] {
    sanskrit = SanskritTables { stacks: words("ph T s"), vowels: ["a"], endings: words(endings) }
    back = with_sanskrit(sanskrit).to_wylie("ཕཊས")
    expect back.text == wylie and back.notes == []
  }
}

test "a word that's Sanskrit only by a later ending with the same letters comes back" {
  back = with_sanskrit(SanskritTables { ..few, endings: ["s", "sa"] }).to_wylie("ཀཔས")
  expect back.text == "kapasa" and back.notes == []
}

test "a Sanskrit vowel comes back, even if a Tibetan one has its code points" {
  (usual, odd) = each(("I", "A+i"), ("i", "a+i"))
  var tables = Tables { ..classical_tables(), sanskrit: few }
  tables.vowels.push(usual)
  tables.sanskrit.vowels.push(odd)
  both = Transliterator.new(tables)
  there = both.to_tibetan("kap{odd}")
  back = both.to_wylie(there.text)
  expect there.notes == [] and back.notes == [] and back.text == "kap{odd}"
}

test "on a Tibetan page, a syllable that can't be read is a word, and foreign text isn't" {
  expect with_sanskrit(few).to_wylie("ཨོཾ་ཀ་ཀ་ཀ་ཀ་ཀ་ༀ་ཕཊ").passages.size == 2
  expect with_sanskrit(few).to_wylie("ཨོཾ་ཀ་ཀ་ཀ་ཀ་ཀ་sic་ཕཊ").passages.size == 1
}

const hundred_syllables = """
  oM badz+ra sat+t+wa sa ma ya ma nu pA la ya/_badz+ra sat+t+wa twe no pa tiSh+Tha/
  dr-i D+ho me b+ha wa/_su to Sh+yo me b+ha wa/_su po Sh+yo me b+ha wa/_a nu rak+to me b+ha wa/
  sarba sid+d+him+me pra yats+tsha/_sarba karma su tsa me/_tsit+taM shrI yaM ku ru hU~M/
  ha ha ha ha hoH b+ha ga wAn/_sarba ta thA ga ta badz+ra mA me muny+tsa/
  badz+rI b+ha wa ma hA sa ma ya sat+t+wa AH
  """

test "in the hundred-syllable mantra, only the words that could be Tibetan are flagged" {
  page = hundred_syllables
  there = with_standard_sanskrit().to_tibetan(page)
  expect quoted_notes(page, there).map(note => note.0) == ["sarba", "sarba", "karma", "sarba"]
  expect passage_places(page, there) == [(1, 1, page)]
}

test "the standard tables pass well-known Sanskrit, both ways" {
  page = each(
    "oM AH hU~M badz+ra gu ru pad+ma sid+d+hi hU~M/",
    "b+ha ga ba tI pradz+nyA pA ra mi tA hr-i da ya/",
    "tad+ya thA/ oM ga te ga te pA ra ga te pA ra saM ga te bo d+hi swA hA/",
    "shAkya'i paN+Di ta/ maN+Dal/ ut+pal/ rat+na/ many+dzu shrI/ tiSh+Tha/ sat+t+wa/ lak+Sh+mI/",
  )
  standard = with_standard_sanskrit()
  there = standard.to_tibetan(page)
  back = standard.to_wylie(there.text)
  expect there.notes == [] and there.passages.size == 1
  expect back.notes == [] and back.passages.size == 1
  expect back.text == page.replace("/ ", "/_")
}

test "the standard tables leave slips flagged" {
  slip = each("padma", "badzra", "sAngs", "Dang", "zhA", "sangsrgyas", "pad+zha")
  there = with_standard_sanskrit().to_tibetan(slip)
  expect there.notes != [] and there.passages == []
}

test "a slip that makes good Sanskrit is a passage, with no note" {
  standard = with_standard_sanskrit()
  there = standard.to_tibetan("byas pA yin")
  expect there.notes == [] and passage_places("byas pA yin", there) == [(1, 6, "pA")]

  back = standard.to_wylie("བཀཱ")
  expect back.text == "bakA" and back.notes == [] and back.passages.size == 1
}

test "in the standard tables, ng is Sanskrit only in a conjunct" {
  standard = with_standard_sanskrit()
  slips = standard.to_wylie("ཌང་སཱངས")
  expect slips.text == "Dang sAngs" and slips.passages == []
  expect slips.notes.map(note => text_at(slips.text, note.output)) == ["Dang", "sAngs"]

  alone = standard.to_tibetan("ngaM")
  expect alone.text == "ངཾ" and alone.notes.size == 1 and alone.passages == []

  page = "gang+gA shang+kha"
  there = standard.to_tibetan(page)
  back = standard.to_wylie(there.text)
  expect there.text == "གངྒཱ་ཤངྑ" and there.notes == [] and there.passages.size == 1
  expect back.text == page and back.notes == [] and back.passages.size == 1
}

test "'am and 'ang lose their vowel after a Sanskrit word, until they're Sanskrit endings" {
  page = "པདྨའམ་ཤཱཀྱའང"
  back = with_standard_sanskrit().to_wylie(page)
  expect back.text == "pad+ma'm shAkya'ng" and back.passages == []
  expect quoted_notes(page, back).map(note => note.1) == ["pad+ma'm", "shAkya'ng", "shAkya'ng"]

  var sanskrit = standard_sanskrit_tables()
  sanskrit.endings.extend(["'am", "'ang"])
  mended = with_sanskrit(sanskrit).to_wylie(page)
  expect mended.text == "pad+ma'am shAkya'ang" and mended.notes == []
  expect passage_places(page, mended) == [(1, 1, page)]
}
