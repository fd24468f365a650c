// Collects a page's notes and passages, and gives each its line, its column and its page marker.

import ./conversion { Concern, Note, Passage, Span }
import ./ledger { are_located, are_passages_located, remarks_in, remarks_on }
import ./lines { Position }
import ./passages { Passages }
import ./pieces { Word }

// Everything has to be added in the page's order.
pub type Notebook {
  pub readonly notes: List<Note> = [],
  pub readonly passages: Passages = Passages.new(),
  // The last page marker so far.
  pub readonly marker: Span? = none,
  position: Position = Position.new(),
}

pub fn Notebook.new() -> Notebook { Notebook {} }

// Whether it's right about the page, and hasn't counted past byte `limit`.
pub spec fn Notebook.is_of(self, page: [u8], limit: Int) -> Bool {
  @position.at <= limit
    and @position.is_on(page)
    and are_located(@notes, page)
    and are_passages_located(@passages.all, page)
}

// Most pieces have no concerns, so this is inline to spare them the call.
pub inline fn Notebook.add(edit self, page: Str, concerns: [Concern], source: Span, output: Span) {
  proved require @is_of(page, source.start), source.start <= page.size
  claim @is_of(page, source.start) and @marker == old @marker
  claim remarks_in(@notes) == remarks_in(old @notes) + remarks_on(concerns, source, output, @marker)
  claim never panics

  for concern in concerns {
    @position.move_to(page, source.start)
    (line, column) = (@position.line, @position.column)
    @notes.push(Note { concern, source, output, line, column, marker: @marker })
  }
}

// A Sanskrit syllable joins the last passage if that's near enough, and otherwise starts one.
pub fn Notebook.add_word(edit self, page: Str, word: Word, source: Span, output: Span) {
  proved require @is_of(page, source.start), source.start <= page.size
  proved require if @passages.words_since_sanskrit is some(count) { count <= source.start }
  claim @is_of(page, source.start)

  if word == :other {
    @passages.count_other_word()
  } else if not @passages.join_last(source, output) {
    @position.move_to(page, source.start)
    (line, column) = (@position.line, @position.column)
    @passages.start(Passage { source, output, line, column, marker: @marker })
  }
}

// Later notes and passages name this marker, and no passage runs past it.
pub fn Notebook.add_marker(edit self, source: Span) {
  @marker = source
  @passages.end_last()
}

pub fn Notebook.finish(take self) -> (List<Note>, List<Passage>) {
  (take @notes, (take @passages).into_list())
}
