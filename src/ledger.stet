// What the claims about a whole page mean. A ledger cuts a page into segments, and says what each
// became. It's only for proofs, so no call builds one.

part proofs/ledger

import ./asides { Found, find_asides, is_like_marker, is_long_note }
import ./conversion { Aside, AsideKind, Concern, Conversion, Note, Passage, Span }
import ./direction { Direction }
import ./lines { is_position }
import ./orthography { Orthography }
import ./pieces { Piece, Word }
import ./tshegs { Role }
import ./wraps { is_faithful_wrap, is_wrap }

// Each aside that's found on the page is in the output, byte for byte, and they're in the same
// order.
pub spec fn keeps_asides(page: Str, conversion: Conversion) -> Bool {
  are_copies(page.bytes, find_asides(page), conversion.text.bytes, conversion.asides)
}

pub spec fn are_copies(page: [u8], found: [Found], text: [u8], asides: [Aside]) -> Bool {
  asides.size == found.size
    and every i, aside in asides { aside.source == found[i].span and is_copy(page, text, aside) }
    and every i in 1..asides.size { asides[i - 1].output.end <= asides[i].output.start }
}

pub spec fn is_copy(page: [u8], text: [u8], aside: Aside) -> Bool {
  aside.source.start <= aside.source.end <= page.size
    and aside.output.start <= aside.output.end <= text.size
    and text[aside.output.start..aside.output.end] == page[aside.source.start..aside.source.end]
}

// Whether each note has the line and the column that its source starts at.
pub spec fn are_located(notes: [Note], page: [u8]) -> Bool {
  every note in notes { is_position(page, note.source.start, note.line, note.column) }
}

pub spec fn are_passages_located(passages: [Passage], page: [u8]) -> Bool {
  every passage in passages {
    is_position(page, passage.source.start, passage.line, passage.column)
  }
}

// A point between segments: its byte on the page and in the output, the role of the last piece
// before it, and the last page marker before it. The role is a gap after an unclosed line, and
// after closers that follow no syllable.
pub data Point { source: Size = 0, output: Size = 0, role: Role = :gap, marker: Span? = none }

// A piece is kept with the text that it's the start of, up to the next aside.
pub type Content = aside(AsideKind) | piece(Piece, Text)

pub data Segment { start: Point, end: Point, text: Text, content: Content }

pub spec data Ledger { segments: List<Segment> }

// Whether the page can be cut into asides and pieces, each of which became what it has to.
pub spec fn is_accounted_for(
  page: [u8],
  conversion: Conversion,
  direction: Direction,
  rules: Orthography,
) -> Bool {
  any ledger: Ledger {
    ledger.accounts_for(page, conversion) and are_faithful(ledger.segments, page, direction, rules)
  }
}

pub spec fn are_faithful(
  segments: [Segment],
  page: [u8],
  direction: Direction,
  rules: Orthography,
) -> Bool {
  every segment in segments {
    segment.content is not :piece(piece, ahead)
      or if segment.start.is_wrap_after_syllable(page, direction) {
        is_faithful_wrap(piece, page[segment.start.source], direction)
      } else {
        direction.is_faithful(piece, ahead, segment.start.role, rules)
      }
  }
}

spec fn Point.is_wrap_after_syllable(self, page: [u8], direction: Direction) -> Bool {
  @role is :syllable | :closer and @source <= page.size and is_wrap(page[@source..], direction)
}

// The segments are the whole page, in order. The converted text, the notes, the asides and the
// passages are theirs, in the same order, with nothing added and nothing left out.
pub spec fn Ledger.accounts_for(self, page: [u8], conversion: Conversion) -> Bool {
  end_of(@segments).source == page.size
    and add_up(@segments, page, conversion.text, conversion.notes)
    and conversion.asides == asides_of(@segments)
    and extents_in(conversion.passages) == passages_of(@segments)
}

pub spec fn add_up(segments: [Segment], page: [u8], text: [u8], notes: [Note]) -> Bool {
  opaque
  every at, segment in segments {
    segment.start == end_of(segments[..at]) and segment.is_on(page)
  }
    and text == segments.flat_map(segment => segment.text.bytes)
    and text.size == end_of(segments).output
    and remarks_in(notes) == segments.flat_map(segment => segment.remarks())
}

pub spec fn end_of(segments: [Segment]) -> Point { segments.last()?.end else Point {} }

pub spec fn Segment.source(self) -> Span { Span { start: @start.source, end: @end.source } }

pub spec fn Segment.output(self) -> Span { Span { start: @start.output, end: @end.output } }

pub spec fn Segment.is_on(self, page: [u8]) -> Bool {
  @start.source < @end.source <= page.size
    and @end.output == @start.output + @text.size
    and match @content {
      :aside(kind) => @text.bytes == page[@start.source..@end.source]
        and @end.role == if @is_unclosed_line(page) { :gap } else { @start.role }
        and @end.marker == if kind == :page_marker { some(@source()) } else { @start.marker }
      :piece(piece, ahead) => page[@start.source..].starts_with(ahead)
        and may_end_scripture(page, @start.source + ahead.size)
        and @end.source == @start.source + piece.size
        and @text == piece.text
        and @end.role == if @is_lone_closer() { :gap } else { piece.role }
        and @end.marker == @start.marker
    }
}

spec fn Segment.is_lone_closer(self) -> Bool {
  @content is :piece(piece, _) and piece.role == :closer and @start.role is :digit | :foreign | :gap
}

// Whether it's an unclosed [ with all the rest of its line.
spec fn Segment.is_unclosed_line(self, page: [u8]) -> Bool {
  @content == :aside(:unmatched_bracket)
    and @text.get(0) == '['
    and page.get(@end.source) is some('\n' | '\r')
}

// Whether the page ends here, or an aside could start.
pub spec fn may_end_scripture(page: [u8], at: Int) -> Bool {
  at == page.size or page.get(at) is some('[' | ']' | '@')
}

pub spec fn Segment.concerns(self) -> [Concern] {
  match @content {
    :aside(:unmatched_bracket) => [:unmatched_bracket]
    :aside(:editors_note) if is_long_note(@text) => [:long_note]
    :aside(:editors_note) if is_like_marker(@text) => [:like_marker]
    :aside(_) => []
    :piece(piece, _) if piece.role == :syllable and @start.role is not :gap | :closer =>
      [Concern.runs_on] + piece.concerns
    :piece(piece, _) if piece.role == :digit and @start.role == :syllable =>
      [Concern.digit_after_syllable] + piece.concerns
    :piece(piece, _) => piece.concerns
  }
}

// A note without its line and column, which have a claim of their own.
pub spec data Remark { concern: Concern, source: Span, output: Span, marker: Span? }

pub spec fn Segment.remarks(self) -> [Remark] {
  remarks_on(@concerns(), @source(), @output(), @start.marker)
}

pub spec fn remarks_on(concerns: [Concern], source: Span, output: Span, marker: Span?) -> [Remark] {
  concerns.map(concern => Remark { concern, source, output, marker })
}

pub spec fn remarks_in(notes: [Note]) -> [Remark] {
  notes.map(note => Remark {
    concern: note.concern,
    source: note.source,
    output: note.output,
    marker: note.marker,
  })
}

pub spec fn asides_of(segments: [Segment]) -> [Aside] {
  segments.flat_map(segment => segment.asides())
}

pub spec fn Segment.asides(self) -> [Aside] {
  if @content is :aside(kind) { [Aside { kind, source: @source(), output: @output() }] } else { [] }
}

// A passage without its line and column, which have a claim of their own.
pub spec data Extent { source: Span, output: Span, marker: Span? }

pub spec fn extents_in(passages: [Passage]) -> [Extent] {
  passages.map(passage => Extent {
    source: passage.source,
    output: passage.output,
    marker: passage.marker,
  })
}

pub spec fn Segment.word(self) -> Word? {
  if @content is :piece(piece, _) { piece.word } else { none }
}

// The number of words after the last Sanskrit syllable, unless a page marker comes after it too.
pub spec fn words_since_sanskrit(segments: [Segment]) -> Int? {
  last = try segments.last()
  if last.content == :aside(:page_marker) { return none }
  if last.word() == :sanskrit { return 0 }
  earlier = try words_since_sanskrit(segments[..segments.size - 1])
  if last.word() == :other { earlier + 1 } else { earlier }
}

pub spec fn passages_of(segments: [Segment]) -> [Extent] {
  last = segments.last() else return []
  earlier = segments[..segments.size - 1]
  passages = passages_of(earlier)
  if last.word() != :sanskrit { return passages }
  if words_since_sanskrit(earlier) is some(count) and count <= 5 and passages.last() is some(open) {
    passages[..passages.size - 1] + [open.extended_to(last.end)]
  } else {
    passages + [Extent { source: last.source(), output: last.output(), marker: last.start.marker }]
  }
}

spec fn Extent.extended_to(self, end: Point) -> Extent {
  Extent {
    source: Span { start: @source.start, end: end.source },
    output: Span { start: @output.start, end: end.output },
    marker: @marker,
  }
}

pub proof fn one_more_adds_up(
  segments: [Segment],
  next: Segment,
  page: [u8],
  text: [u8],
  notes: [Note],
  all_notes: [Note],
) {
  require add_up(segments, page, text, notes), next.start == end_of(segments), next.is_on(page)
  require remarks_in(all_notes) == remarks_in(notes) + next.remarks()
  claim add_up(segments + [next], page, text + next.text.bytes, all_notes)
}
