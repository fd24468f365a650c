fn found(page: Str) -> List<(AsideKind, Text)> {
  find_asides(page).map(aside => (aside.kind, copy page[aside.span.start..aside.span.end]))
}

test "page markers are told from notes" {
  marker = each("[12]", "[12a]", "[12b.3]", "[7.1]", "@012A", "@3b")
  expect found("ka{marker}kha") == [(:page_marker, marker)]
}

test "anything else in brackets is a note" {
  note =
    each("[]", "[a]", "[12c]", "[12a.]", "[sic]", "[ཀ་]", "[two\nlines]", "[see [12a] and @3b]")
  expect found("ka {note} kha") == [(:editors_note, note)]
}

expect found("@#/ @12 @a") == []
expect found("[a][b]") == [(:editors_note, "[a]"), (:editors_note, "[b]")]

test "an unmatched bracket spoils no more than its own line" {
  expect found("ka [oops [sic] @12 kha\r\nga [1b]")
    == [(:unmatched_bracket, "[oops [sic] @12 kha"), (:page_marker, "[1b]")]
  expect found("ka] [") == [(:unmatched_bracket, "]"), (:unmatched_bracket, "[")]
}

test "an unclosed bracket stops before a page marker" {
  marker = each("[1a]", "@001A")
  expect found("ka [oops {marker} kha\r\nga [1b]")
    == [(:unmatched_bracket, "[oops "), (:page_marker, marker), (:page_marker, "[1b]")]
}

test "an unclosed bracket doesn't stop inside an editor's note" {
  expect found("[oops [see [3a] too] ka [1b]")
    == [(:unmatched_bracket, "[oops [see [3a] too] ka "), (:page_marker, "[1b]")]
  expect found("[oops [two\nlines] ka")
    == [(:unmatched_bracket, "[oops "), (:editors_note, "[two\nlines]")]
}

test "a marker may have any digit and either side" {
  (digit, side) = (each(0..10), each("a", "b", "A", "B"))
  for marker in ["@{digit}{side}", "[{digit}{side}.{digit}]"] {
    expect found(marker) == [(:page_marker, marker)]
  }
}

test "of all short texts in brackets, just the page numbers are markers" {
  var markers = Set<Text>()
  keys = ["", "1", "a", ".", "x"]
  for a in keys {
    for b in keys {
      for c in keys {
        for d in keys {
          inside = "{a}{b}{c}{d}"
          if found("[{inside}]")[0].0 == :page_marker { markers.add(inside) }
        }
      }
    }
  }

  expect markers.keys().sorted().join(" ") == "1 1.1 1.11 11 11.1 111 1111 111a 11a 1a 1a.1"
}
