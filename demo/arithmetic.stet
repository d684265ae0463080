// The demo's constants: whole numbers, and a few operations on them.

import normalize { Operand, Primitive, Reduction, Term }
import ./syntax

// `if c a b` is b if c is 0, and a if it's another number.
pub type Arithmetic = number(Int) | add | multiply | choose

pub Arithmetic is Primitive {
  fn arity(self) -> Size {
    match self {
      :number(_) => 0
      :add | :multiply => 2
      :choose => 3
    }
  }

  fn is_strict(self, position: Size) -> Bool { self is not :choose or position == 0 }

  // A sum or a product that overflows stays as it is.
  fn reduce(self, operands: [Operand<Arithmetic>]) -> Reduction<Arithmetic>? {
    match (self, operands) {
      (:add, [:constant(:number(a)), :constant(:number(b))]) =>
        :constant(:number(try a.checked_add(b)))
      (:multiply, [:constant(:number(a)), :constant(:number(b))]) =>
        :constant(:number(try a.checked_mul(b)))
      (:choose, [:constant(:number(n)), _, _]) => :argument(if n == 0 { 2 } else { 1 })
      else => none
    }
  }
}

pub Arithmetic is Shown {
  fn text(self) -> Text {
    match self {
      :number(n) => "{n}"
      :add => "add"
      :multiply => "mul"
      :choose => "if"
    }
  }
}

pub fn parse(text: Str) -> Term<Arithmetic> {
  syntax.parse<Arithmetic>(text, word => match word {
    "add" => :add
    "mul" => :multiply
    "if" => :choose
    else => :number(try word.to_int())
  })
}
