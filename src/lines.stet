// Line breaks, and the lines and columns that they make. A line break is a line feed, a carriage
// return, or a carriage return and then a line feed.

pub const line_breaks = ascii_set_where(is_line_break)

fn is_line_break(byte: u8) -> Bool { byte is '\n' | '\r' }

// Whether byte `at` is the line feed that makes one line break with the carriage return before it.
fn continues_line_break(text: [u8], at: Size) -> Bool {
  text.get(at - 1) == '\r' and text.get(at) == '\n'
}

// The size of the line break that the text starts with, if it does.
pub fn line_break_size(text: [u8]) -> Size? {
  if not is_line_break(try text.first()) { return none }
  if continues_line_break(text, 1) { 2 } else { 1 }
}

// The line and the column of byte `at`. It only moves forward, so a page is counted just once.
pub type Position {
  pub readonly at: Size = 0,
  pub readonly line: Int = 1,
  pub readonly column: Int = 1,
}

pub fn Position.new() -> Position { Position {} }

pub spec fn Position.is_on(self, page: [u8]) -> Bool { is_position(page, @at, @line, @column) }

pub fn Position.move_to(edit self, page: Str, end: Size) {
  proved require @is_on(page), @at <= end <= page.size
  claim @is_on(page) and @at == end
  claim never panics

  while @at < end {
    if is_line_break(page[@at]) {
      if not continues_line_break(page, @at) { @line += 1 }
      @column = 1
    } else if page.is_boundary(@at) {
      @column += 1
    }

    @at += 1
  }
}

// Lines and columns count from 1, and a column is a code point.
pub spec fn is_position(page: [u8], at: Int, line: Int, column: Int) -> Bool {
  0 <= at <= page.size
    and line == 1 + with_line_feeds(page[..at]).count_of('\n')
    and column == 1 + last_line(with_line_feeds(page[..at])).char_count()
}

// The text as it would be saved with one line feed for each line break.
spec fn with_line_feeds(text: [u8]) -> [u8] {
  claim result.size <= text.size

  last = text.last() else return []
  earlier = with_line_feeds(text[..text.size - 1])
  if text.ends_with("\r\n") {
    earlier
  } else {
    earlier + [if last == '\r' { u8('\n') } else { last }]
  }
}

spec fn last_line(text: [u8]) -> [u8] {
  claim result.size <= text.size

  last = text.last() else return []
  if last == '\n' { [] } else { last_line(text[..text.size - 1]) + [last] }
}
