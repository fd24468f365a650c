// What the tests share: their converters, and ways to look at a conversion.

import ../wylie { Transliterator }
import /src/classical { classical_tables }
import /src/conversion { Concern, Conversion, Span }
import /src/standard_sanskrit { standard_sanskrit_tables }
import /src/tables { SanskritTables, Tables }

pub const empty_tables = Tables { stacks: [], prefixes: [], vowels: [], endings: [], syllables: [] }

// The classical tables, which have no Sanskrit.
pub fn classical_only() -> Transliterator { Transliterator.new(classical_tables()) }

// The classical tables, with these Sanskrit ones.
pub fn with_sanskrit(sanskrit: SanskritTables) -> Transliterator {
  Transliterator.new(Tables { ..classical_tables(), sanskrit })
}

pub fn with_standard_sanskrit() -> Transliterator { with_sanskrit(standard_sanskrit_tables()) }

pub fn with_and_without_sanskrit(tables: Tables) -> (Transliterator, Transliterator) {
  (Transliterator.new(tables), Transliterator.new(Tables { ..tables, sanskrit: SanskritTables {} }))
}

pub fn to_other_script(converter: Transliterator, page: Str, is_wylie: Bool) -> Conversion {
  if is_wylie { converter.to_tibetan(page) } else { converter.to_wylie(page) }
}

pub fn words(text: Str) -> List<Text> { text.words().map(word => copy word) }

pub fn char_of(code: Int) -> Char { Char.of(u32(code)) else panic("it's a character") }

pub fn text_at(text: Str, span: Span) -> Text { text[span.start..span.end] }

// What each note points at on the page and in the output, and its concern.
pub fn quoted_notes(page: Str, converted: Conversion) -> List<(Text, Text, Concern)> {
  converted.notes.map(
    note => (text_at(page, note.source), text_at(converted.text, note.output), note.concern)
  )
}

// Each note's line and column, and what it points at on the page.
pub fn note_places(page: Str, converted: Conversion) -> List<(Int, Int, Text)> {
  converted.notes.map(note => (note.line, note.column, text_at(page, note.source)))
}

// Each passage's line and column, and what it covers on the page.
pub fn passage_places(page: Str, converted: Conversion) -> List<(Int, Int, Text)> {
  converted.passages.map(passage => (passage.line, passage.column, text_at(page, passage.source)))
}

// The page marker that each note names.
pub fn note_markers(page: Str, converted: Conversion) -> List<Text> {
  converted.notes.map(note => note.marker.map(span => text_at(page, span)) else "none")
}

pub fn expect_unflagged(converted: Conversion, text: Str) {
  expect converted.text == text and converted.notes == [] and converted.passages == []
}

// The rest are for short examples, and use the classical tables.

pub fn in_tibetan(wylie: Str) -> Text { classical_only().to_tibetan(wylie).text }

pub fn in_wylie(tibetan: Str) -> Text { classical_only().to_wylie(tibetan).text }

pub fn wylie_notes(wylie: Str) -> List<(Text, Text, Concern)> {
  quoted_notes(wylie, classical_only().to_tibetan(wylie))
}

pub fn tibetan_notes(tibetan: Str) -> List<(Text, Text, Concern)> {
  quoted_notes(tibetan, classical_only().to_wylie(tibetan))
}
