// Makes pages that no typist would, for the tests of rules that hold of any page.

// Whatever has a meaning of its own in either direction.
pub const odd_fragments: List<Text> = [
  "ཀ",
  "ཨ",
  "བ",
  "\u{0FB1}",
  "\u{0F72}",
  "\u{0F75}",
  "་",
  " ",
  "།",
  "༄",
  "༡",
  "༎",
  "\n",
  "\r",
  "[",
  "]",
  "@",
  "1",
  "a",
  "b",
  "u",
  "\\",
  "_",
  ".",
  "+",
  "@1a",
  "[1b]",
  "gkar",
]

pub type OddFragment = Int where 0 <= it < 28

pub fn odd_page(chosen: [OddFragment]) -> Text {
  chosen.map(index => odd_fragments[index]).join("")
}

// Every page of up to six of these pieces. Random pages seldom nest their brackets.
pub fn bracket_pages() -> List<Text> {
  var pages: List<Text> = [""]
  for _ in 0..6 {
    pages =
      pages.flat_map(page => ["[", "]", "[2b]", "@1a", "3", "\n", "\r"].map(end => page + end))
    pages.push("")
  }

  pages
}
