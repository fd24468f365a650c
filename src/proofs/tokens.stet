// Why `tokenize` finds the very tokens that were written, if no two of them run together.

part of tokens

// Of some tokens that were written out, `done` have been read, and `rest` spells the others.
spec fn is_partway(written: [Token], done: [Token], rest: [u8]) -> Bool {
  done.is_prefix_of(written) and rest == wylie_of(written[done.size..])
}

// The next token that's read from `rest` is the next that was written.
spec fn goes_on(written: [Token], done: [Token], rest: [u8]) -> Bool {
  written.get(done.size) is some(next)
    and begins(next, rest)
    and is_partway(written, done + [next], rest[next.wylie().size..])
}

proof fn first_token_begins(tokens: [Token]) {
  require all_stay_apart(tokens), tokens.size > 0
  claim begins(tokens[0], wylie_of(tokens))
  claim wylie_of(tokens) == tokens[0].wylie().bytes + wylie_of(tokens[1..])

  wylie_of_first(tokens)
}

proof fn wylie_of_first(tokens: [Token]) {
  require tokens.size > 0
  claim wylie_of(tokens) == tokens[0].wylie().bytes + wylie_of(tokens[1..])
}

proof fn next_token_begins(written: [Token], done: [Token], rest: [u8]) {
  require all_stay_apart(written), is_partway(written, done, rest)
  claim if rest.size == 0 { done == written }
  claim if rest.size > 0 { goes_on(written, done, rest) }

  if done.size < written.size { first_token_begins(written[done.size..]) }
}
