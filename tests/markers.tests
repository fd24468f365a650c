// Editors' notes that look like page markers, as a caller sees them.

import ../wylie { Transliterator }
import /src/asides { Span }
import /src/classical { classical_tables }
import /src/page { Conversion }

fn classical() -> Transliterator { Transliterator.new(classical_tables()) }

fn at(text: Str, span: Span) -> Text { text[span.start..span.end] }

// Each note's column, what it points at, and the page marker that it names.
fn places(page: Str, converted: Conversion) -> List<(Int, Text, Text)> {
  converted.notes.map(
    note => (
      note.column,
      at(page, note.source),
      note.marker.map(span => at(page, span)) else "none",
    )
  )
}

test "a mistyped marker is copied and flagged, and isn't taken for a marker" {
  page = "[12a]ka [12b3]gkar"
  there = classical().to_tibetan(page)
  expect there.text == "[12a]ཀ་[12b3]གཀར"
  expect places(page, there) == [(9, "[12b3]", "[12a]"), (15, "gkar", "[12a]")]

  back = classical().to_wylie(there.text)
  expect back.text == page
  expect places(there.text, back) == [(8, "[12b3]", "[12a]"), (14, "གཀར", "[12a]")]
}

fn expect_copied(page: Str, notes: Int) {
  for converted in [classical().to_tibetan(page), classical().to_wylie(page)] {
    expect converted.text == page and converted.notes.size == notes
  }
}

test "what starts with a digit and has at most one letter has one note" {
  expect_copied(each("[13 a]", "[13b.]", "[ 14a]", "[14r]", "[13\na]", "[13 [3]]", "[13 a"), 1)
}

test "other notes, those inside them and good markers have none" {
  expect_copied(each("[2 lines lost]", "[see [13 a]]", "[12b.3]", "[1984]"), 0)
}
