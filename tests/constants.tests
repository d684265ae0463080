// The constants that the tests' terms use.

import normalize { Operand, Primitive, Reduction, Term }
import ../demo/syntax

pub type Constant =
  | number(Int)
  | add
  | multiply
  // `if c a b` is b if c is 0, and a if it's another number.
  | choose
  // `succ n` is data, and `fold z s n` replaces each succ in n with s, and its 0 with z.
  | succ
  | fold
  // `countdown 2` is `(2, (1, 0))`.
  | countdown
  // `tick7 x` is x, and records a 7 when it's evaluated.
  | tick(Int)

// Lets a test see what's evaluated without asking the code that it's testing.
pub port Ticks {
  record(label: Int)
}

pub fn ticks() -> List<Int> { Ticks.record.calls.map(call => call.args.label) }

pub Constant is Primitive {
  fn arity(self) -> Size {
    match self {
      :number(_) | :succ => 0
      :countdown | :tick(_) => 1
      :add | :multiply => 2
      :choose | :fold => 3
    }
  }

  fn is_strict(self, position: Size) -> Bool {
    match self {
      :choose => position == 0
      :fold => position == 2
      :tick(_) => false
      :number(_) | :succ | :add | :multiply | :countdown => true
    }
  }

  fn reduce(self, operands: [Operand<Constant>]) -> Reduction<Constant>? {
    match (self, operands) {
      (:add, [:constant(:number(a)), :constant(:number(b))]) => :constant(:number(a +% b))
      (:multiply, [:constant(:number(a)), :constant(:number(b))]) => :constant(:number(a *% b))
      (:choose, [:constant(:number(n)), :unevaluated, :unevaluated]) => {
        :argument(if n == 0 { 2 } else { 1 })
      }
      (:fold, [_, _, :constant(:number(0))]) => :argument(0)
      (:fold, [_, _, :applied(:succ, 1)]) => {
        partial = Reduction<Constant>.apply(:apply(:constant(:fold), :argument(0)), :argument(1))
        :apply(:argument(1), :apply(partial, :inner(2, 0)))
      }
      (:countdown, [:constant(:number(count))]) => {
        var list = Reduction<Constant>.constant(:number(0))
        for n in 1..=count { list = :pair(:constant(:number(n)), list) }
        list
      }
      (:tick(label), _) => {
        Ticks.record(label)
        :argument(0)
      }
      else => none
    }
  }
}

Constant is Shown {
  fn text(self) -> Text {
    match self {
      :number(n) => "{n}"
      :add => "add"
      :multiply => "mul"
      :choose => "if"
      :succ => "succ"
      :fold => "fold"
      :countdown => "countdown"
      :tick(label) => "tick{label}"
    }
  }
}

fn constant_of(word: Str) -> Constant? {
  if word.to_int() is some(n) { return :number(n) }
  if word.strip_prefix("tick") is some(label) { return :tick(try label.to_int()) }
  named: List<Constant> = [:add, :multiply, :choose, :succ, :fold, :countdown]
  named.first_where(constant => "{constant}" == word)
}

pub fn parsed(text: Str) -> Term<Constant> { syntax.parse(text, constant_of) }
