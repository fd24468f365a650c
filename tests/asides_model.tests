// Tries page markers, editors' notes and unmatched brackets on odd pages. The model counts brackets
// afresh from each place, where the library pairs them all in one pass.

import ./helpers { classical_only, text_at, to_other_script }
import ./odd_pages { OddFragment, bracket_pages, odd_page }
import /src/conversion { Span }

// The asides of a page, found the slow way, from the words of README.md and NOTES.md.
fn model_asides(page: Str) -> List<Text> {
  var found = List<Text>(), rest = page
  while not rest.is_empty() {
    size = model_aside_size(rest.bytes)
    if size > 0 { found.push(rest[..size]) }
    rest = rest[if size > 0 { size } else { rest.first_chars(1).size }..]
  }

  found
}

fn model_aside_size(text: [u8]) -> Int {
  if text[0] == ']' { return 1 }
  if model_whole_size(text) is some(size) { return size }
  if text[0] != '[' { return 0 }
  line_end = min(text.find_or_end('\n'), text.find_or_end('\r'))
  stop = model_whole_asides(text)
    .first_where(span => model_is_marker(text[span.start..span.end]) or span.end > line_end)
  min(stop?.start else line_end, line_end)
}

// The markers and the matched brackets that aren't inside others, whatever is left unclosed.
fn model_whole_asides(page: [u8]) -> List<Span> {
  var spans = List<Span>()
  for start in 0..page.size {
    if spans.last() is some(last) and start < last.end { continue }
    if model_whole_size(page[start..]) is some(size) {
      spans.push(Span { start, end: start + size })
    }
  }

  spans
}

// The size of the marker or the matched brackets that the text starts with.
fn model_whole_size(text: [u8]) -> Int? {
  for size in 1..=text.size {
    start = text[..size]
    if text[0] == '[' and start.count(byte => byte == '[') == start.count(byte => byte == ']') {
      return size
    }

    if start is ['@', _, .., 'a' | 'b' | 'A' | 'B']
        and start[1..size - 1].all(byte => byte.is_digit()) {
      return size
    }
  }

  none
}

fn model_is_marker(text: [u8]) -> Bool {
  var form = text.map(byte => if byte.is_digit() { u8('0') } else { byte.lower_ascii() })
  while form.contains("00") { form = form.replace("00", "0") }
  "@0a @0b [0] [0a] [0b] [0.0] [0a.0] [0b.0]".words().any(marker => marker.bytes == form)
}

fn model_has_marker(text: [u8]) -> Bool {
  for start in 0..text.size {
    size = model_whole_size(text[start..]) else continue
    if model_is_marker(text[start..start + size]) { return true }
  }

  false
}

fn has_line_break(text: [u8]) -> Bool { text.has('\n') or text.has('\r') }

test "every aside is found, and is in the output" (chosen: [OddFragment], is_wylie: Bool) {
  page = odd_page(chosen)
  converted = to_other_script(classical_only(), page, is_wylie)
  expect converted.asides.map(aside => text_at(page, aside.source)) == model_asides(page)
  expect converted.asides.map(aside => text_at(converted.text, aside.output)) == model_asides(page)
}

test "an unmatched bracket hides no page marker, and cuts no editor's note" {
  converter = classical_only()
  for page in bracket_pages() {
    whole = model_whole_asides(page)
    for converted in [converter.to_tibetan(page), converter.to_wylie(page)] {
      expect converted.asides.filter(aside => aside.kind == :page_marker).map(aside => aside.source)
        == whole.filter(span => model_is_marker(text_at(page, span)))
      for span in whole {
        expect converted.asides.any(
          aside => aside.source.start <= span.start and span.end <= aside.source.end
        )
      }
    }
  }
}

test "an editor's note is flagged, once and whole, just if it's long or looks like a marker" {
  converter = classical_only()
  for page in bracket_pages() {
    for converted in [converter.to_tibetan(page), converter.to_wylie(page)] {
      for aside in converted.asides.filter(aside => aside.kind == :editors_note) {
        text = text_at(page, aside.source)
        inside =
          converted.notes.filter(note => aside.source.start <= note.source.start < aside.source.end)

        // On these pages, only a marker has a letter.
        is_flagged = has_line_break(text) or model_has_marker(text) or text.starts_with("[3")
        expect inside.size == if is_flagged { 1 } else { 0 }
        expect inside.all(note => note.source == aside.source and note.output == aside.output)
      }
    }
  }
}

test "a note between two syllables moves nothing else" (
  before: [OddFragment],
  after: [OddFragment],
  is_wylie: Bool,
) {
  // An open bracket or an unfinished line would affect the second half.
  first = odd_page(before).replace("[", "[]") + "\n"
  second = odd_page(after)

  // The note's line isn't blank, so a form feed, which is copied, stands in for it.
  first_half =
    copy to_other_script(classical_only(), first + "\u{0C}", is_wylie).text.trim_suffix("\u{0C}")
  expect to_other_script(classical_only(), "{first}[note]{second}", is_wylie).text
    == first_half + "[note]" + to_other_script(classical_only(), second, is_wylie).text
}
