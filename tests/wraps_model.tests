// Tries wrapped lines on every short page and on random ones. The model types back the spaces that
// an editor dropped, where the library adds the tshegs.

import ../wylie { Transliterator }
import ./helpers { with_standard_sanskrit }
import /src/conversion { Conversion, Span }

type Kind = syllable | closer | aside | blank | line_break | other

table Fragment    | wylie: Str      | kind: Kind {
  sound           | "ka"            | :syllable
  slip            | "gkar"          | :syllable
  sanskrit        | "oM"            | :syllable
  unreadable      | "shiq"          | :syllable
  escaped_letter  | "\\u0F40"       | :syllable
  closer          | ")"             | :closer
  marker          | "[1b]"          | :aside
  long_note       | "[sic ka\nkha]" | :aside
  stray_bracket   | "]"             | :aside
  space           | " "             | :blank
  tab             | "\t"            | :blank
  line_feed       | "\n"            | :line_break
  carriage_return | "\r"            | :line_break
  shad            | "/"             | :other
  digit           | "1"             | :other
  real_space      | "_"             | :other
}

fn page_of(fragments: [Fragment]) -> Text { fragments.map(fragment => fragment.wylie).join("") }

fn ends_in_syllable(fragments: [Fragment]) -> Bool {
  fragments.last_where(fragment => fragment.kind is not :aside | :closer)?.kind == :syllable
}

// The page with a space typed at the end of each line that NOTES.md gives a tsheg. Every other
// line that ends in a syllable ends in a form feed, so that the library has nothing to add.
fn model_typed(fragments: [Fragment]) -> Text {
  var page = ""
  for at, fragment in fragments {
    if fragment.kind == :line_break and ends_in_syllable(fragments[..at]) {
      lines = page_of(fragments[at..]).replace("\r\n", "\n").replace("\r", "\n")
      next_line = lines.split('\n').get(1) else panic("a line break starts a line")
      page.add(if next_line.chars.all(char => char is ' ' | '\t') { "\u{0C}" } else { " " })
    }

    page.add(fragment.wylie)
  }

  page
}

fn expect_model(fragments: [Fragment], converter: Transliterator) {
  there = converter.to_tibetan(page_of(fragments))
  expect there.text == converter.to_tibetan(model_typed(fragments)).text.replace("\u{0C}", "")
}

test "every short page has the model's tshegs" {
  converter = with_standard_sanskrit()
  var pages: List<List<Fragment>> = [[:sound]]
  for _ in 0..4 {
    pages = pages.flat_map(page => Fragment.all.map(fragment => page + [fragment]))
    for page in pages { expect_model(page, converter) }
  }
}

test "any page has the model's tshegs" (fragments: [Fragment]) {
  expect_model(fragments, with_standard_sanskrit())
}

// What a span covers, without the tshegs and form feeds that end its lines.
fn covered(text: Str, span: Span) -> Text {
  text[span.start..span.end].replace("\u{0C}", "").replace("་\n", "\n").replace("་\r", "\r")
}

// All that a proofreader is shown.
fn quoted_report(converted: Conversion) -> List<Text> {
  converted.notes.map(
    note => "{note.line}:{note.column}: {covered(converted.text, note.output)}: {note.concern}"
  )
    + converted.passages.map(
      passage => "{passage.line}:{passage.column}: {covered(converted.text, passage.output)}"
    )
}

test "the added tshegs change no note or passage" (lines: [List<Fragment>]) {
  converter = with_standard_sanskrit()
  page = lines.map(line => page_of(line)).join("\n")

  // A form feed before each line break keeps out its tsheg, and moves no line or column.
  fed = page.replace("\n", "\u{0C}\n").replace("\r", "\u{0C}\r").replace("\r\u{0C}\n", "\r\n")
  expect quoted_report(converter.to_tibetan(page)) == quoted_report(converter.to_tibetan(fed))
}

test "wrapping at a space between two syllables adds only the line break" (
  before: [Fragment],
  after: [Fragment],
) {
  converter = with_standard_sanskrit()
  for last in Fragment.all.filter(fragment => fragment.kind == :syllable) {
    for between in ["", "[1b]", "[sic]", "]", ")", ">[sic])"] {
      (line, rest) = (page_of(before + [last]) + between, between + page_of([last] + after))
      whole = converter.to_tibetan("{line} {rest}").text
      cut = converter.to_tibetan("{line} ").text.size
      for line_break in ["\n", "\r", "\r\n"] {
        expect converter.to_tibetan(line + line_break + rest).text
          == whole[..cut] + line_break + whole[cut..]
      }
    }
  }
}

test "every short Tibetan page of lines makes the round trip, with no needless escape" {
  converter = with_standard_sanskrit()
  ends: List<Text> = ["ག", "་", "\n", "\r", " ", "\t", "[", "]", "@1a"]
  var pages: List<Text> = [each("ཀ", "ཀ༽")]
  for _ in 0..6 {
    pages = pages.flat_map(page => ends.map(end => page + end))
    for page in pages {
      wylie = converter.to_wylie(page).text
      expect converter.to_tibetan(wylie).text == page

      unescaped = wylie.replace(`\u000A`, "\n").replace(`\u000D`, "\r")
      expect wylie == unescaped or converter.to_tibetan(unescaped).text != page
    }
  }
}
