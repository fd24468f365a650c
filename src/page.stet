// Converts a whole page, keeping its asides in their places and saying where each note belongs.

import ./asides { AsideKind, Found, Span, find_asides }
import ./pieces { Concern, Piece, Role }

// A converted page. Its notes and asides are each in the page's order.
pub data Conversion { text: Text, notes: List<Note>, asides: List<Aside> }

// A page marker or an editor's note. `source` is its place on the page, and `output` is its place
// in the converted text.
pub data Aside { kind: AsideKind, source: Span, output: Span }

// Something for the proofreader to look at. A syllable has a note for each concern.
pub data Note {
  concern: Concern,
  // Its place on the page.
  source: Span,
  // Its place in the converted text.
  output: Span,
  // Where it starts on the page. Both count from 1, and a column is a code point.
  line: Int,
  column: Int,
  // The place on the page of the last page marker before it.
  marker: Span?,
}

// Each aside that's found on the page is in the output, byte for byte, and they're in the same
// order.
pub spec fn keeps_asides(page: Str, conversion: Conversion) -> Bool {
  are_copies(page.bytes, find_asides(page), conversion.text.bytes, conversion.asides)
}

spec fn are_copies(page: [u8], found: [Found], text: [u8], asides: [Aside]) -> Bool {
  asides.size == found.size
    and every i, aside in asides { aside.source == found[i].span and is_copy(page, text, aside) }
    and every i in 1..asides.size { asides[i - 1].output.end <= asides[i].output.start }
}

spec fn is_copy(page: [u8], text: [u8], aside: Aside) -> Bool {
  aside.source.start <= aside.source.end <= page.size
    and aside.output.start <= aside.output.end <= text.size
    and text[aside.output.start..aside.output.end] == page[aside.source.start..aside.source.end]
}

// `next_piece` converts the start of some text, given the role of the piece before it.
pub fn convert(page: Str, next_piece: fn(Str, Role) -> Piece) -> Conversion {
  claim keeps_asides(page, result)

  var draft = Draft {}, asides = List<Aside>()
  all_found = find_asides(page)
  for done, found in all_found {
    invariant are_copies(page.bytes, all_found[..done], draft.text.bytes, asides)

    draft.convert_until(page, found.span.start, next_piece)
    asides.push(draft.copy_aside(page, found))
  }

  draft.convert_until(page, page.size, next_piece)
  Conversion { text: take draft.text, notes: take draft.notebook.notes, asides }
}

// The conversion of a page up to byte `at`. An aside leaves `previous` alone, so the space in
// "ka[1a] kha" is still a tsheg.
type Draft {
  at: Size = 0,
  text: Text = "",
  previous: Role = :gap,
  notebook: Notebook = Notebook {},
}

fn Draft.convert_until(edit self, page: Str, end: Size, next_piece: fn(Str, Role) -> Piece) {
  claim (old @text).bytes.is_prefix_of(@text.bytes)

  while @at < end {
    piece = next_piece(slice(page, Span { start: @at, end }), @previous)
    if not (0 < piece.size <= end - @at) { panic("a piece is part of the text that's left") }
    source = Span { start: @at, end: @at + piece.size }
    output = append(edit @text, piece.text)
    if piece.role == :syllable and @previous != :gap {
      @notebook.add(page, :runs_on, source, output)
    }

    for concern in piece.concerns { @notebook.add(page, concern, source, output) }
    @previous = piece.role
    @at = source.end
  }
}

fn Draft.copy_aside(edit self, page: Str, found: Found) -> Aside {
  claim (old @text).bytes.is_prefix_of(@text.bytes)
  claim result.source == found.span and result.output.start == old @text.size
  claim is_copy(page.bytes, @text.bytes, result)

  output = append(edit @text, slice(page, found.span))
  match found.kind {
    :page_marker => @notebook.marker = found.span
    :unmatched_bracket => @notebook.add(page, :unmatched_bracket, found.span, output)
    :editors_note => {}
  }

  @at = found.span.end
  Aside { kind: found.kind, source: found.span, output }
}

fn append(edit text: Text, more: Str) -> Span {
  start = text.size
  text.add(more)
  Span { start, end: text.size }
}

fn slice(page: Str, span: Span) -> Str {
  page.slice(span.start, span.end) else panic("a span holds whole characters of the page")
}

// `line` and `column` are those of byte `at`, so that the page is counted only once.
type Notebook {
  notes: List<Note> = [],
  marker: Span? = none,
  at: Size = 0,
  line: Int = 1,
  column: Int = 1,
}

fn Notebook.add(edit self, page: Str, take concern: Concern, source: Span, output: Span) {
  for char in slice(page, Span { start: @at, end: source.start }).chars {
    if char == '\n' {
      @line += 1
      @column = 1
    } else {
      @column += 1
    }
  }

  @at = source.start
  @notes.push(Note { concern, source, output, line: @line, column: @column, marker: @marker })
}
