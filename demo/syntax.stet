// Reads terms in the notation that the package writes them in, with `let` as a shorthand.
//
//     \x. body    f x    (a, b)    p.1    p.2    let x = value; body

import normalize { Term }
import scan { Scanner }

const word_bytes = ascii_set_where(c => c is 'a'..='z' | 'A'..='Z' | '0'..='9' | '_' | '-')

// A word is a constant if `constant_of` knows it, and otherwise a name.
pub fn parse<C: Owned>(text: Str, constant_of: fn(Str) -> C?) -> Term<C> {
  var input = scan.new(text)
  term = parse_term(edit input, constant_of)
  input.expect_end()
  term
}

fn parse_term<C: Owned>(edit input: Scanner, constant_of: fn(Str) -> C?) -> Term<C> {
  max_depth 1000

  if input.eat_token("\\") {
    parameter = parse_parameter(edit input, constant_of)
    input.expect_token(".")
    return normalize.function(parameter, parse_term(edit input, constant_of))
  }

  if input.eat_keyword("let", word_bytes) {
    parameter = parse_parameter(edit input, constant_of)
    input.expect_token("=")
    value = parse_term(edit input, constant_of)
    input.expect_token(";")
    body = parse_term(edit input, constant_of)
    return normalize.apply(normalize.function(parameter, body), value)
  }

  var term = parse_operand(edit input, constant_of)
  while input.skip_to_token() is some(next) and (next == '(' or word_bytes.has(next)) {
    term = normalize.apply(term, parse_operand(edit input, constant_of))
  }

  term
}

fn parse_operand<C: Owned>(edit input: Scanner, constant_of: fn(Str) -> C?) -> Term<C> {
  var term = parse_atom(edit input, constant_of)
  loop {
    if input.eat(".1") {
      term = normalize.first(term)
    } else if input.eat(".2") {
      term = normalize.second(term)
    } else {
      return term
    }
  }
}

fn parse_atom<C: Owned>(edit input: Scanner, constant_of: fn(Str) -> C?) -> Term<C> {
  if input.eat_token("(") {
    var term = parse_term(edit input, constant_of)
    if input.eat_token(",") {
      term = normalize.pair(term, parse_term(edit input, constant_of))
    }

    input.expect_token(")")
    return term
  }

  word = input.eat_word(word_bytes)
  if word.is_empty() { fail input.error("expected a term") }
  if constant_of(word) is some(value) { normalize.constant(value) } else { normalize.name(word) }
}

fn parse_parameter<C: Owned>(edit input: Scanner, constant_of: fn(Str) -> C?) -> Text {
  word = input.eat_word(word_bytes)
  if word.is_empty() or constant_of(word) is not none { fail input.error("expected a name") }
  word
}
