// Splits a Wylie syllable into its letters, signs and separators.

import ./alphabet { Letter, Sign, Unreadable }

// A plus stacks two letters or two vowels, and a dot keeps two letters apart.
pub type Token = letter(Letter) | sign(Sign) | plus | dot

pub fn Token.wylie(self) -> Str {
  match self {
    :letter(letter) => letter.wylie
    :sign(sign) => sign.wylie
    :plus => "+"
    :dot => "."
  }
}

// For each byte, the tokens that start with it, longest first.
const tokens_by_initial: List<List<Token>> = index_tokens()

fn index_tokens() -> List<List<Token>> {
  var all: List<Token> = [:plus, :dot]
  for letter in Letter.all { all.push(:letter(letter)) }
  for sign in Sign.all { all.push(:sign(sign)) }
  all.sort_by(token => -token.wylie().size)
  List.filled_by(256, byte => all.filter(token => token.wylie().get(0) == u8.of(byte)))
}

// The longest spelling wins, so "tsh" is one letter.
pub fn first_token(text: Str) -> Token? {
  tokens_by_initial[try text.get(0)].first_where(token => text.starts_with(token.wylie()))
}

pub fn tokenize(syllable: Str) -> List<Token> fails Unreadable {
  // No character is skipped or changed.
  claim if succeeds {
    result.flat_map(token => token.wylie().bytes) == syllable.bytes
  }

  var tokens = List<Token>(), rest = syllable
  while rest.chars.first() is some(char) {
    invariant tokens.flat_map(token => token.wylie().bytes) + rest.bytes == syllable.bytes

    token = first_token(rest) else fail Unreadable.unknown(char)
    tokens.push(token)
    rest = rest.strip_prefix(token.wylie()) else panic("the text starts with its first token")
  }

  tokens
}
