// Operations and data that have very many arguments. These tests run out of time if finding an
// argument means going through all that come after it.

import normalize { Definitions, Operand, Primitive, Reduction, Term, apply, constant }

const width = 300_000

type Wide = number(Int) | sum(count: Size)

Wide is Primitive {
  fn arity(self) -> Size {
    match self {
      :number(_) => 0
      :sum(count) => count
    }
  }

  fn is_strict(self, _position: Size) -> Bool { true }

  fn reduce(self, operands: [Operand<Wide>]) -> Reduction<Wide>? {
    :constant(:number(operands.sum(operand => if operand is :constant(:number(n)) {
      n
    } else {
      0
    })))
  }
}

// `head 0 1 2 …`, with `width` numbers.
fn with_numbers(take head: Wide) -> Term<Wide> {
  var term = constant(head)
  for n in 0..width { term = apply(term, constant(:number(n))) }
  term
}

fn number_from(take term: Term<Wide>) -> Int? {
  var job = Definitions<Wide>.new().normal_form(term)
  if job.run(100 * width) is :done(:constant(:number(n))) { n } else { none }
}

const total = width * (width - 1) / 2

test "an operation can be strict in very many arguments" {
  expect number_from(with_numbers(:sum(width))) == total
}
