// The lines and columns of notes and passages, with each kind of line break.

import ../wylie { Transliterator }
import ./helpers { classical_only, to_other_script, with_standard_sanskrit }
import /src/page { Conversion }

fn note_places(converted: Conversion) -> List<(Int, Int)> {
  converted.notes.map(note => (note.line, note.column))
}

fn passage_places(converted: Conversion) -> List<(Int, Int)> {
  converted.passages.map(passage => (passage.line, passage.column))
}

test "every line break starts a note's line, and a carriage return and a line feed are one" {
  converter = classical_only()
  expect note_places(converter.to_tibetan("gkar/\rgkar/\r\nka gkar/\n\rgkar"))
    == [(1, 1), (2, 1), (3, 4), (5, 1)]
  expect note_places(converter.to_wylie("ཀ།\rགཀར")) == [(2, 1)]
}

test "a carriage return starts a passage's line" {
  expect passage_places(with_standard_sanskrit().to_tibetan("ka/\rka oM")) == [(2, 4)]
  expect passage_places(with_standard_sanskrit().to_wylie("ཀ།\rཀ་ཨོཾ")) == [(2, 3)]
}

table Fragment         | wylie: Str | tibetan: Str {
  slip                 | "gkar"     | "གཀར"
  sanskrit             | "oM"       | "ཨོཾ"
  tsheg                | " "        | "་"
  closer               | ")"        | "༽"
  digit                | "1"        | "༡"
  backslash_or_foreign | "\\"       | "é"
  marker               | "[1b]"     | "[1b]"
  note_start           | "["        | "["
  note_end             | "]"        | "]"
  line_break           | "\n"       | "\n"
}

fn shown(page: Str, is_wylie: Bool, converter: Transliterator) -> List<Text> {
  converted = to_other_script(converter, page, is_wylie)
  converted.notes.map(note => "{note.line}:{note.column}: {note.concern}")
    + converted.passages.map(passage => "{passage.line}:{passage.column}")
}

test "a page has the same notes and passages, whichever line break it's saved with" (
  lines: [List<Fragment>],
  is_wylie: Bool,
) {
  converter = with_standard_sanskrit()
  page = lines
    .flat_map(line => line + [Fragment.line_break])
    .map(fragment => if is_wylie { fragment.wylie } else { fragment.tibetan })
    .join("")
  for line_break in ["\r", "\r\n"] {
    expect shown(page.replace("\n", line_break), is_wylie, converter)
      == shown(page, is_wylie, converter)
  }
}
