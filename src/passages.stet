// Groups a page's Sanskrit syllables into passages.

import ./conversion { Passage, Span }

// How many other words may come between two Sanskrit syllables of one passage.
const max_words_between = 5

pub type Passages {
  pub readonly all: List<Passage> = [],
  // It's none if there's been no Sanskrit since the last page marker.
  pub readonly words_since_sanskrit: Int? = none,
}

pub fn Passages.new() -> Passages { Passages {} }

pub fn Passages.start(edit self, first_syllable: Passage) {
  @all.push(first_syllable)
  @words_since_sanskrit = 0
}

// Adds a Sanskrit syllable to the last passage. Returns false if there's none near enough.
pub fn Passages.join_last(edit self, source: Span, output: Span) -> Bool {
  is_near = @words_since_sanskrit is some(count) and count <= max_words_between
  if not is_near { return false }
  edit passage = @all.last() else return false
  passage.source.end = source.end
  passage.output.end = output.end
  @words_since_sanskrit = 0
  true
}

pub fn Passages.count_other_word(edit self) {
  proved require @words_since_sanskrit != Int.max_value()

  if edit @words_since_sanskrit is some(count) { count += 1 }
}

// No later syllable can join it, however near.
pub fn Passages.end_last(edit self) { @words_since_sanskrit = none }

pub fn Passages.into_list(take self) -> List<Passage> { take @all }
