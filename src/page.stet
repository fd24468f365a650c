// Walks over a whole page, copying its asides and converting the pieces between them.

import ./asides { Found, concern_about_aside, find_asides }
import ./conversion { Aside, Conversion, Span }
import ./direction { Direction }
import ./ledger {
  Point, Segment, add_up, are_copies, are_faithful, are_located, are_passages_located, asides_of,
  end_of, extents_in, is_accounted_for, is_copy, keeps_asides, may_end_scripture, one_more_adds_up,
  passages_of, words_since_sanskrit,
}
import ./notebook { Notebook }
import ./orthography { Orthography }
import ./pieces { Piece }
import ./tshegs { Role, missing_tsheg, role_after_aside }
import ./wraps { starts_with_wrap, wrap_piece }

pub fn convert(page: Str, direction: Direction, rules: Orthography) -> Conversion {
  claim keeps_asides(page, result)
  claim is_accounted_for(page, result, direction, rules)
  claim are_located(result.notes, page)
  claim are_passages_located(result.passages, page)
  claim never panics

  var draft = Draft {}, asides = List<Aside>()
  all_found = find_asides(page)
  for done, found in all_found {
    invariant are_copies(page.bytes, all_found[..done], draft.text.bytes, asides)
    invariant draft.at == if done == 0 { 0 } else { all_found[done - 1].span.end }
    invariant asides == asides_of(draft.segments)

    // The segments so far account for the page so far, and at the end they're the ledger.
    invariant draft.is_of(page) and are_faithful(draft.segments, page, direction, rules)

    draft.convert_until(page, found.span.start, direction, rules)
    asides.push(draft.copy_aside(page, found))
  }

  draft.convert_until(page, page.size, direction, rules)
  (notes, passages) = (take draft.notebook).finish()
  Conversion { text: take draft.text, notes, asides, passages }
}

// The conversion of a page up to byte `at`. `previous` is the role of what ends there.
type Draft {
  at: Size = 0,
  text: Text = "",
  previous: Role = :gap,
  notebook: Notebook = Notebook.new(),
  segments: ProofOnly<List<Segment>> = proof_only([]),
}

spec fn Draft.point(self) -> Point {
  Point { source: @at, output: @text.size, role: @previous, marker: @notebook.marker }
}

spec fn Draft.is_of(self, page: [u8]) -> Bool {
  add_up(@segments, page, @text, @notebook.notes)
    and @point() == end_of(@segments)
    and extents_in(@notebook.passages.all) == passages_of(@segments)
    and @notebook.passages.words_since_sanskrit == words_since_sanskrit(@segments)
    and (@notebook.passages.words_since_sanskrit is not some(count) or count <= @at)
    and page.is_boundary(@at)
    and @notebook.is_of(page, @at)
}

fn Draft.convert_until(edit self, page: Str, end: Size, direction: Direction, rules: Orthography) {
  proved require @is_of(page),
    are_faithful(@segments, page, direction, rules),
    @at <= end,
    may_end_scripture(page, end)
  claim @is_of(page) and @at == end
  claim are_faithful(@segments, page, direction, rules)
  claim asides_of(@segments) == asides_of(old @segments)
  claim (old @text).bytes.is_prefix_of(@text.bytes)
  claim never panics

  while @at < end {
    invariant asides_of(@segments) == asides_of(old @segments)

    ahead = slice(page, Span { start: @at, end })
    piece = if @previous.has_tsheg_at_wrap and starts_with_wrap(page.bytes[@at..], direction) {
      wrap_piece(page[@at], direction)
    } else {
      direction.next_piece(ahead, @previous, rules)
    }

    @add_piece(page, piece, ahead)
  }
}

// `piece` is the start of `ahead`, which is the page from here to the next aside.
fn Draft.add_piece(edit self, page: Str, piece: Piece, ahead: Str) {
  proved require @is_of(page), piece.is_in(ahead)
  proved require page.bytes[@at..].starts_with(ahead), may_end_scripture(page, @at + ahead.size)
  claim @is_of(page) and @at == old @at + piece.size
  claim @text.bytes == (old @text).bytes + piece.text.bytes
  claim @segments.last() is some(last)
    and @segments == old @segments + [last]
    and last.start == (old self).point()
    and last.content == :piece(piece, ahead)
  claim never panics

  spec before = self
  source = Span { start: @at, end: @at + piece.size }
  output = append(edit @text, piece.text)
  if missing_tsheg(@previous, piece.role) is some(concern) {
    @notebook.add(page, [concern], source, output)
  }

  @notebook.add(page, piece.concerns, source, output)
  if piece.word is some(word) { @notebook.add_word(page, word, source, output) }
  @previous = piece.role.after(@previous)
  @at = source.end

  spec segment = Segment {
    start: before.point(),
    end: @point(),
    text: piece.text,
    content: :piece(piece, ahead),
  }

  // The piece's text and notes are just what its segment adds to the ledger.
  proof one_more_adds_up(
    @segments, segment, page, before.text, before.notebook.notes, @notebook.notes,
  )
  @segments = proof_only(@segments + [segment])
}

fn Draft.copy_aside(edit self, page: Str, found: Found) -> Aside {
  proved require @is_of(page), found.is_on(page), found.span.start == @at
  claim (old @text).bytes.is_prefix_of(@text.bytes)
  claim result.source == found.span and result.output.start == old @text.size
  claim is_copy(page.bytes, @text.bytes, result)
  claim @is_of(page) and @at == found.span.end
  claim @segments.last() is some(last)
    and @segments == old @segments + [last]
    and last.asides() == [result]
  claim never panics

  spec before = self
  text = slice(page, found.span)
  output = append(edit @text, text)
  if found.kind == :page_marker { @notebook.add_marker(found.span) }
  if concern_about_aside(found.kind, text) is some(concern) {
    @notebook.add(page, [concern], found.span, output)
  }

  @previous = role_after_aside(found, page, @previous)
  @at = found.span.end

  spec segment = Segment { start: before.point(), end: @point(), text, content: :aside(found.kind) }
  proof one_more_adds_up(
    @segments, segment, page, before.text, before.notebook.notes, @notebook.notes,
  )
  @segments = proof_only(@segments + [segment])
  Aside { kind: found.kind, source: found.span, output }
}

fn append(edit text: Text, more: Str) -> Span {
  start = text.size
  text.add(more)
  Span { start, end: text.size }
}

fn slice(page: Str, span: Span) -> Str {
  page.slice(span.start, span.end) else panic("a span holds whole characters of the page")
}
