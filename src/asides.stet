// Finds what isn't scripture: page markers and editors' notes. They look the same in both scripts.

import ./conversion { AsideKind, Concern, Span }
import ./lines { line_breaks }

pub data Found { kind: AsideKind, span: Span }

pub const digits = ascii_set("0123456789")
const sides = ascii_set("abAB")
const brackets = ascii_set("[]")

// Whether it starts at a bracket or an @, and ends between two characters.
pub spec fn Found.is_on(self, page: [u8]) -> Bool {
  @span.start < @span.end <= page.size
    and page[@span.start] is '[' | ']' | '@'
    and page.is_boundary(@span.end)
}

// Whether it's an unclosed [ that takes the rest of its line, as it would a space or an escape
// there.
pub fn Found.takes_line(self, page: [u8]) -> Bool {
  @kind == :unmatched_bracket
    and page.get(@span.start) == '['
    and page.get(@span.end) is some(byte)
    and line_breaks.has(byte)
}

// Whether each square bracket before byte `end` is in one of the asides.
pub spec fn has_each_bracket(asides: [Found], page: [u8], end: Int) -> Bool {
  every at in 0..end {
    page.get(at) is not some('[' | ']')
      or any found in asides { found.span.start <= at < found.span.end }
  }
}

// Returns the asides in order. They don't overlap.
pub fn find_asides(page: Str) -> List<Found> {
  claim every found in result { found.is_on(page) }
  claim every i in 1..result.size { result[i - 1].span.end <= result[i].span.start }
  claim has_each_bracket(result, page, page.size)
  claim never panics
  claim terminates

  pairs = match_brackets(page)
  var asides = List<Found>(), at = 0
  while at < page.size {
    invariant every earlier in asides { earlier.is_on(page) and earlier.span.end <= at }
    invariant every i in 1..asides.size { asides[i - 1].span.end <= asides[i].span.start }

    if aside_at(page, at, pairs) is some(found) {
      asides.push(found)
      at = found.span.end
    } else {
      at += 1
    }
  }

  asides
}

spec fn are_bracket_pairs(pairs: Map<Int, Size>, page: [u8]) -> Bool {
  every left_at, right_at in pairs { left_at < right_at and page.get(right_at) == ']' }
}

// Maps the position of each [ to that of its ]. Searching from each [ instead would take quadratic
// time on a page of unclosed ones.
fn match_brackets(page: [u8]) -> Map<Int, Size> {
  claim are_bracket_pairs(result, page)

  var pairs = Map<Int, Size>(), open = List<Int>()
  for at, byte in page {
    invariant are_bracket_pairs(pairs, page) and every unclosed in open { unclosed < at }

    if byte == '[' { open.push(at) }
    if byte == ']' and open.pop() is some(left_at) { pairs[left_at] = at }
  }

  pairs
}

fn aside_at(page: Str, start: Size, pairs: Map<Int, Size>) -> Found? {
  require start < page.size
  proved require are_bracket_pairs(pairs, page)
  claim if result is some(found) { found.span.start == start and found.is_on(page) }
  claim if page[start] is '[' | ']' { result is not none }
  claim never panics

  if marker_end(page, start) is some(end) {
    return Found { kind: :page_marker, span: Span { start, end } }
  }

  (kind, end) = match page[start] {
    '[' => if pairs.get(start) is some(right_at) {
      (AsideKind.editors_note, right_at + 1)
    } else {
      (AsideKind.unmatched_bracket, unclosed_end(page, start, pairs))
    }
    ']' => (AsideKind.unmatched_bracket, start + 1)
    else => return none
  }

  Found { kind, span: Span { start, end } }
}

// Where the text that's copied with an unclosed [ ends: at the next line break or page marker, but
// never inside an editor's note, since the rest of that would be converted.
fn unclosed_end(page: [u8], left_at: Size, pairs: Map<Int, Size>) -> Int {
  require left_at < page.size
  proved require are_bracket_pairs(pairs, page)
  claim left_at < result <= page.size and page.is_boundary(result)

  var at = left_at + 1
  while at < page.size and not ends_line_or_page(page, at) {
    if page[at] == '[' and pairs.get(at) is some(right_at) {
      if page[at..right_at].find_in(line_breaks) is not none { break }
      at = right_at
    }

    at += 1
  }

  at
}

// `text` is the whole aside, with its brackets.
pub fn concern_about_aside(kind: AsideKind, text: [u8]) -> Concern? {
  match kind {
    :unmatched_bracket => :unmatched_bracket
    :editors_note if is_long_note(text) => :long_note
    :editors_note if is_like_marker(text) => :like_marker
    :editors_note | :page_marker => none
  }
}

// Whether an editor's note holds a line break, or a page marker at any depth. Such a note may
// really be scripture, between a forgotten ] and a stray one.
pub fn is_long_note(note: [u8]) -> Bool {
  for at in 0..note.size {
    if ends_line_or_page(note, at) { return true }
  }

  false
}

// Whether an editor's note starts with a digit, after any spaces, and holds at most one letter.
pub fn is_like_marker(note: [u8]) -> Bool {
  inside = note.strip_prefix("[") else return false
  inside.get(inside.skip(0, " ")) is some(first)
    and first.is_digit()
    and inside.count(byte => byte.is_letter()) <= 1
}

fn ends_line_or_page(text: [u8], at: Size) -> Bool {
  require at < text.size

  line_breaks.has(text[at]) or marker_end(text, at) is not none
}

// Returns none if no page marker starts here.
fn marker_end(page: [u8], start: Size) -> Int? {
  require start < page.size

  number_at = start + 1
  match page[start] {
    '[' => {
      // Stopping at a [ too keeps a run of them from taking quadratic time.
      right_at = number_at + (try page[number_at..].find_in(brackets))
      if page[right_at] == ']' and is_page_number(page[number_at..right_at]) {
        right_at + 1
      } else {
        none
      }
    }
    // With no brackets it has to have its side, since nothing else would show where it ends.
    '@' => {
      side_at = page.skip(number_at, digits)
      if side_at > number_at and sides.has(try page.get(side_at)) { side_at + 1 } else { none }
    }
    else => none
  }
}

// A number, then perhaps a side, then perhaps a dot and a line's number.
fn is_page_number(text: [u8]) -> Bool {
  (folio, line) = text.cut('.')
  number = if folio.last() is some(side) and sides.has(side) {
    folio[..folio.size - 1]
  } else {
    folio
  }

  is_number(number) and (line is not some(line_number) or is_number(line_number))
}

fn is_number(text: [u8]) -> Bool { not text.is_empty() and text.all(byte => byte.is_digit()) }
