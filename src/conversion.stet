// What a caller gets back for a page.

import ./alphabet { Unreadable }
import ./doubts { Doubt }

// A converted page. Its notes, asides and passages are each in the page's order.
pub data Conversion {
  text: Text,
  notes: List<Note>,
  asides: List<Aside>,
  passages: List<Passage> = [],
}

// A part of a text, in bytes. It includes `start` and not `end`.
pub data Span { start: Size, end: Size }

// A page marker or an editor's note. `source` is its place on the page, and `output` is its place
// in the converted text.
pub data Aside { kind: AsideKind, source: Span, output: Span }

pub type AsideKind =
  // Such as [12], [12a], [12b.3] or @012A.
  | page_marker
  // Anything else in square brackets. It may have several lines, and other notes inside it.
  | editors_note
  // A [ that's never closed, with its line up to any page marker, or a ] that was never opened.
  | unmatched_bracket

// Something for the proofreader to look at. A syllable has a note for each concern.
pub data Note {
  concern: Concern,
  // Its place on the page.
  source: Span,
  // Its place in the converted text.
  output: Span,
  // Where it starts on the page. Both count from 1, and a column is a code point.
  line: Int,
  column: Int,
  // The place on the page of the last page marker before it.
  marker: Span?,
}

// A stretch of Sanskrit for someone to read through, such as a mantra. It starts and ends with a
// Sanskrit syllable, and is located as a note is.
pub data Passage { source: Span, output: Span, line: Int, column: Int, marker: Span? }

// What a note tells the proofreader.
pub type Concern =
  // The syllable was converted just as it's spelled.
  | doubtful(Doubt)
  // The syllable wasn't converted, and is in the output as it stands.
  | unreadable(Unreadable)
  // No tsheg or punctuation comes between this syllable and the syllable or digit before it. If an
  // aside cuts a syllable in two, this is the second half, and each half was converted by itself.
  | runs_on
  // This digit directly follows a syllable, so it may be a slip for a letter. It was converted.
  | digit_after_syllable
  // A ], or a [ with its line up to any page marker, which is in the output as it stands.
  | unmatched_bracket
  // An editor's note that holds a line break or a page marker. It's in the output as it stands.
  | long_note
  // An editor's note that may be a mistyped page marker. It's in the output as it stands, and later
  // notes name the marker before it.
  | like_marker
  // An @ and a number with no side, which are in the output as they stand.
  | unfinished_marker
  // A backslash that starts no escape, which is in the output as it stands.
  | bad_escape
  // Text in another script on a Tibetan page. It's escaped, so that it isn't taken for Wylie.
  | foreign_text

Concern is Shown {
  fn text(self) -> Text {
    match self {
      :doubtful(doubt) => "{doubt}"
      :unreadable(why) => "not converted, since {why}"
      :runs_on => "no tsheg comes between it and what's before it"
      :digit_after_syllable => "no tsheg comes between this digit and the syllable before it"
      :unmatched_bracket => "not converted, since its bracket has no partner"
      :long_note => "copied as an editor's note, though it holds a line break or a page marker"
      :like_marker => "copied as an editor's note, though it looks like a page marker"
      :unfinished_marker => "not converted, since it looks like a page marker with no side"
      :bad_escape => "not converted, since it starts no escape"
      :foreign_text => "it isn't in Tibetan script"
    }
  }
}
