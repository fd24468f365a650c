// Examples of doubtful spellings, and of approving them, as a caller sees them.

import ../wylie { Transliterator }
import ./helpers {
  classical_only, expect_unflagged, in_tibetan, in_wylie, quoted_notes, tibetan_notes, wylie_notes,
}
import /src/alphabet { Unreadable }
import /src/classical { classical_tables }
import /src/conversion { Conversion }

// The classical tables, with these words at the end of their list.
fn approving(words: [Text]) -> Transliterator {
  var tables = classical_tables()
  tables.syllables.extend(words)
  Transliterator.new(tables)
}

fn just_text(text: Str) -> Conversion { Conversion { text, notes: [], asides: [] } }

test "a needless final a-chung is converted, and flagged" {
  page = "pa' mdo' brda' dge'"
  script = "པའ་མདོའ་བརྡའ་དགེའ"
  expect in_tibetan(page) == script and in_wylie(script) == page
  expect wylie_notes(page).map(note => note.0) == ["pa'", "mdo'", "brda'", "dge'"]
  expect tibetan_notes(script).map(note => note.1) == ["pa'", "mdo'", "brda'", "dge'"]
  expect approving(["brda'"]).to_tibetan(page).notes.size == 3
  expect approving(["brda'"]).to_wylie(script).notes.size == 3

  sound = "dga' mkha' g.ya' pa'i mdo'i"
  expect wylie_notes(sound) == [] and tibetan_notes(in_tibetan(sound)) == []
}

test "a mark between a consonant and its vowel doesn't add a letter" {
  word = each("ph^i", "gr^a")
  expect wylie_notes(word) == [(word, word, :unreadable(:misplaced("^")))]
  expect classical_only().parts(word) fails Unreadable.misplaced("^")
}

test "the deer's two readings are left for a catalog to settle" {
  expect in_wylie("རི་དགས") == "ri dags"
  expect tibetan_notes("རི་དགས") == [("དགས", "dags", :doubtful(:other_reading("dgas")))]
  expect wylie_notes("dgas") == [("dgas", "དགས", :doubtful(:other_reading("dags")))]
  expect approving(["dags"]).to_wylie("རི་དགས") == just_text("ri dags")
  expect approving(["dgas"]).to_wylie("རི་དགས") == just_text("ri dgas")
  expect classical_only().to_wylie("དམས་མངས") == just_text("dmas mangs")
}

test "listing the ending nd makes gnad doubtful, until it's listed whole" {
  var tables = classical_tables()
  tables.endings.push("nd")
  back = Transliterator.new(tables).to_wylie("གནད")
  expect back.text == "gand"
  expect quoted_notes("གནད", back) == [("གནད", "gand", :doubtful(:other_reading("gnad")))]

  tables.syllables.push("gnad")
  expect Transliterator.new(tables).to_wylie("གནད") == just_text("gnad")
}

test "approving a Sanskrit word leaves the Tibetan one with its letters alone" {
  converter = approving(["nama", "kamala"])
  expect converter.to_wylie("ནམ་མཁའ་ཀམལ") == just_text("nam mkha' kamala")
  expect converter.to_tibetan("nam nama") == just_text("ནམ་ནམ")
}

test "a curled apostrophe is an a-chung" {
  expect in_tibetan("‘gro ba’i") == "འགྲོ་བའི"
  expect classical_only().parts("ba’i") == classical_only().parts("ba'i")
  expect wylie_notes("q’i") == [("q’i", "q’i", :unreadable(:unknown('q')))]
}

test "a single quotation mark is an a-chung too" {
  expect_unflagged(classical_only().to_tibetan("‘ga’ zhig"), "འགའ་ཞིག")
}

test "a flagged word with a curled apostrophe can be added to the tables" {
  var tables = classical_tables()
  tables.syllables.push("pa’ir")
  expect Transliterator.new(tables).to_tibetan("pa’ir pa'ir").notes == []
}
