// Operations and data that have very many arguments. These tests run out of time if finding an
// argument means going through all that come after it.

import normalize { Definitions, Operand, Primitive, Reduction, Term, apply, constant }
import normalize { function, name }

const width = 200_000

// `row 0 1 2 …` is data. `inner_sum` adds up a row, and `item` picks one of its numbers.
type Wide =
  | number(Int)
  | row
  | sum(count: Size)
  | lazy_sum(count: Size)
  | inner_sum
  | item(position: Size)

Wide is Primitive {
  fn arity(self) -> Size {
    match self {
      :number(_) | :row => 0
      :sum(count) | :lazy_sum(count) => count
      :inner_sum | :item(_) => 1
    }
  }

  fn is_strict(self, _position: Size) -> Bool { self is not :lazy_sum(_) }

  fn reduce(self, operands: [Operand<Wide>]) -> Reduction<Wide>? {
    match (self, operands) {
      (:sum(_), _) => :constant(:number(operands.sum(number_in)))
      (:lazy_sum(count), _) => sum_of(count, at => :argument(at))
      (:inner_sum, [:applied(:row, count)]) => sum_of(count, at => :inner(0, at))
      (:item(position), _) => :inner(0, position)
      else => none
    }
  }
}

fn number_in(operand: Operand<Wide>) -> Int {
  if operand is :constant(:number(n)) { n } else { panic("only numbers are added") }
}

fn sum_of(count: Size, part: fn(Size) -> Reduction<Wide>) -> Reduction<Wide> {
  var reply = Reduction<Wide>.constant(:sum(count))
  for at in 0..count { reply = :apply(reply, part(at)) }
  reply
}

// `head 0 1 2 …`, with `width` numbers.
fn with_numbers(take head: Wide) -> Term<Wide> {
  var term = constant(head)
  for n in 0..width { term = apply(term, constant(:number(n))) }
  term
}

fn number_from(take term: Term<Wide>) -> Int? {
  var job = Definitions<Wide>.new().normal_form(term)
  if job.run(100 * width) is :done(:constant(:number(n))) { n } else { none }
}

const total = width * (width - 1) / 2

test "an operation can be strict in very many arguments" {
  expect number_from(with_numbers(:sum(width))) == total
}

test "a reply can name very many arguments, or very many of one argument's" {
  expect number_from(with_numbers(:lazy_sum(width))) == total
  expect number_from(apply(constant(:inner_sum), with_numbers(:row))) == total
}

test "very many operations can each pick from one wide value" {
  var body = constant(Wide.sum(width))
  for at in 0..width { body = apply(body, apply(constant(:item(at)), name("row"))) }
  expect number_from(apply(function("row", body), with_numbers(:row))) == total
}
