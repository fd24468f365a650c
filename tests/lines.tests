// The lines and columns of notes and passages, with each kind of line break.

import ../wylie { Transliterator }
import ./helpers {
  classical_only, note_places, passage_places, to_other_script, with_standard_sanskrit,
}

test "every line break starts a note's line, and a carriage return and a line feed are one" {
  (wylie, tibetan) = ("gkar/\rgkar/\r\nka gkar/\n\rgkar", "ཀ།\rགཀར")
  expect note_places(wylie, classical_only().to_tibetan(wylie))
    == [(1, 1, "gkar"), (2, 1, "gkar"), (3, 4, "gkar"), (5, 1, "gkar")]
  expect note_places(tibetan, classical_only().to_wylie(tibetan)) == [(2, 1, "གཀར")]
}

test "a carriage return starts a passage's line" {
  (wylie, tibetan) = ("ka/\rka oM", "ཀ།\rཀ་ཨོཾ")
  expect passage_places(wylie, with_standard_sanskrit().to_tibetan(wylie)) == [(2, 4, "oM")]
  expect passage_places(tibetan, with_standard_sanskrit().to_wylie(tibetan)) == [(2, 3, "ཨོཾ")]
}

table Fragment         | wylie: Str | tibetan: Str {
  slip                 | "gkar"     | "གཀར"
  sanskrit             | "oM"       | "ཨོཾ"
  tsheg                | " "        | "་"
  closer               | ")"        | "༽"
  digit                | "1"        | "༡"
  backslash_or_foreign | "\\"       | "é"
  marker               | "[1b]"     | "[1b]"
  note_start           | "["        | "["
  note_end             | "]"        | "]"
  line_break           | "\n"       | "\n"
}

// This quotes nothing from the page, since a quote may hold a line break.
fn unquoted_report(page: Str, is_wylie: Bool, converter: Transliterator) -> List<Text> {
  converted = to_other_script(converter, page, is_wylie)
  converted.notes.map(note => "{note.line}:{note.column}: {note.concern}")
    + converted.passages.map(passage => "{passage.line}:{passage.column}")
}

test "a page has the same notes and passages, whichever line break it's saved with" (
  lines: [List<Fragment>],
  is_wylie: Bool,
) {
  converter = with_standard_sanskrit()
  page = lines
    .flat_map(line => line + [Fragment.line_break])
    .map(fragment => if is_wylie { fragment.wylie } else { fragment.tibetan })
    .join("")
  for line_break in ["\r", "\r\n"] {
    expect unquoted_report(page.replace("\n", line_break), is_wylie, converter)
      == unquoted_report(page, is_wylie, converter)
  }
}
