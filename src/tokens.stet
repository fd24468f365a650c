// Splits a Wylie syllable into its letters, signs and separators.

part proofs/tokens

import ./alphabet { Letter, Sign, Unreadable }

// A plus stacks two letters or two vowels, and a dot keeps two letters apart.
pub type Token = letter(Letter) | sign(Sign) | plus | dot

pub fn Token.wylie(self) -> Str {
  match self {
    :letter(letter) => letter.wylie
    :sign(sign) => sign.wylie
    :plus => "+"
    :dot => "."
  }
}

// For each byte, the tokens that start with it, longest first.
const tokens_by_initial: List<List<Token>> = index_tokens()

fn index_tokens() -> List<List<Token>> {
  var all: List<Token> = [:plus, :dot]
  for letter in Letter.all { all.push(:letter(letter)) }
  for sign in Sign.all { all.push(:sign(sign)) }
  all.sort_by(token => -token.wylie().size)
  List.filled_by(256, byte => all.filter(token => token.wylie().get(0) == u8.of(byte)))
}

pub spec fn wylie_of(tokens: [Token]) -> [u8] { tokens.flat_map(token => token.wylie().bytes) }

// Whether a token's spelling and one more byte start a longer token, as t and s do. A new
// letter or sign may need a row here, or `first_token`'s claims won't be proved.
pub spec fn runs_into(token: Token, byte: u8) -> Bool {
  match token {
    :letter(:ka | :ca | :pa | :tsa | :za | :sa | :tta) => byte == 'h'
    :letter(:ta) => byte is 'h' | 's'
    :letter(:na) => byte is 'g' | 'y'
    :letter(:da) => byte == 'z'
    :sign(:a) => byte is 'i' | 'u'
    :sign(:candrabindu) => byte == '`'
    else => false
  }
}

// Whether the text starts with this token, and with no longer one.
pub spec fn begins(token: Token, text: [u8]) -> Bool {
  token != :letter(:a_chen)
    and text.starts_with(token.wylie())
    and not (text.get(token.wylie().size) is some(byte) and runs_into(token, byte))
}

// Whether one token can be written straight after another, and both be read back.
pub spec fn stay_apart(token: Token, next: Token) -> Bool {
  next.wylie().get(0) is some(byte) and not runs_into(token, byte)
}

pub spec fn all_stay_apart(tokens: [Token]) -> Bool {
  every token in tokens { token != :letter(:a_chen) }
    and every at in 1..tokens.size { stay_apart(tokens[at - 1], tokens[at]) }
}

pub spec fn is_written_as(tokens: [Token], text: [u8]) -> Bool {
  all_stay_apart(tokens) and wylie_of(tokens) == text
}

// The longest spelling wins, so "tsh" is one letter.
pub fn first_token(text: Str) -> Token? {
  claim if result is some(token) { begins(token, text) }
  claim every token: Token {
    if begins(token, text) { result == token }
  }

  tokens_by_initial[try text.get(0)].first_where(token => text.starts_with(token.wylie()))
}

pub fn tokenize(syllable: Str) -> List<Token> fails Unreadable {
  // No character is skipped or changed.
  claim if succeeds { is_written_as(result, syllable) }

  // Tokens that were written apart are read back.
  claim every written: List<Token> {
    if is_written_as(written, syllable) { succeeds and result == written }
  }

  claim never panics

  var tokens = List<Token>(), rest = syllable
  while rest.chars.first() is some(char) {
    invariant wylie_of(tokens) + rest.bytes == syllable.bytes
    invariant all_stay_apart(tokens)
    invariant if tokens.last() is some(last) and rest.size > 0 { not runs_into(last, rest[0]) }
    invariant every written: List<Token> {
      if is_written_as(written, syllable) { is_partway(written, tokens, rest) }
    }

    prove every written: List<Token> {
      if is_written_as(written, syllable) { goes_on(written, tokens, rest) }
    } by {
      next_token_begins(written, tokens, rest)
    }

    token = first_token(rest) else fail Unreadable.unknown(char)
    tokens.push(token)
    rest = rest.strip_prefix(token.wylie()) else panic("the text starts with its first token")
  }

  prove every written: List<Token> {
    if is_written_as(written, syllable) { tokens == written }
  } by {
    next_token_begins(written, tokens, rest)
  }

  tokens
}

// Word processors curl the apostrophe that stands for a-chung.
pub fn straighten(word: Str) -> Text { word.replace("’", "'").replace("‘", "'") }
