// Examples of Sanskrit syllables and passages, as a caller sees them.

import ../wylie { Transliterator }
import /src/asides { Span }
import /src/classical { classical_tables }
import /src/page { Conversion }
import /src/pieces { Concern }
import /src/tables { SanskritTables, Tables }

fn words(text: Str) -> List<Text> { text.words().map(word => copy word) }

const few = SanskritTables {
  stacks: words("k g t n p ph b m s h N r+m d+m"),
  vowels: words("a i e A I aM oM aH AH U~M"),
  endings: words("'i s T N"),
}

// The classical tables, with these Sanskrit ones, and these words listed whole.
fn converter(sanskrit: SanskritTables = few, listed: Str = "") -> Transliterator {
  var tables = Tables { ..classical_tables(), sanskrit }
  tables.syllables.extend(words(listed))
  Transliterator.new(tables)
}

fn without_sanskrit() -> Transliterator { Transliterator.new(classical_tables()) }

fn at(text: Str, span: Span) -> Text { text[span.start..span.end] }

fn flagged(page: Str, converted: Conversion) -> List<(Text, Concern)> {
  converted.notes.map(note => (at(page, note.source), note.concern))
}

test "a mantra has no notes" {
  page = "oM ma Ni pad+me hU~M/"
  there = converter().to_tibetan(page)
  expect there.text == "ཨོཾ་མ་ཎི་པདྨེ་ཧཱུྃ།" and there.notes == []
  expect without_sanskrit().to_tibetan(page).notes.size == 4
}

test "a Sanskrit word may have an ending, or run on after a mark" {
  page = "pad+ma'i pad+mas phaT paN oM.AHhU~M"
  there = converter().to_tibetan(page)
  expect there.text == "པདྨའི་པདྨས་ཕཊ་པཎ་ཨོཾཨཱཿཧཱུྃ" and there.notes == []
}

test "slips keep their notes" {
  page = "padma sAngs bkA kapa karma zhA pad+ba pAa haMs"
  there = converter().to_tibetan(page)
  expect there.text == "པདམ་སཱངས་བཀཱ་ཀཔ་ཀརྨ་ཞཱ་པདྦ་པཱཨ་ཧཾས" and there.notes.size == 10
  expect there == without_sanskrit().to_tibetan(page)
}

test "a Sanskrit syllable keeps the notes that aren't on its spelling" {
  expect flagged("oM1", converter().to_tibetan("oM1")) == [("1", :digit_after_syllable)]
  expect flagged("12oM", converter().to_tibetan("12oM")) == [("oM", :runs_on)]
}

test "Sanskrit tables don't change a syllable's parts" {
  word = each("pad+ma'i", "padma", "phaT", "oM.AHhU~M")
  expect converter().parts(word) == without_sanskrit().parts(word)
}
