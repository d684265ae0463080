// How a caller says what their constants do.

// Your type of constants. Each is either plain data, such as a number or a constructor, or an
// operation that reduces once it has all of its arguments.
pub trait Primitive: Owned + Copy + Equal {
  // How many arguments it takes to reduce. With 0 it never does, whatever it's applied to.
  arity(self) -> Size

  // Whether an argument, counted from 0, is evaluated before `reduce` is called. An `if` would say
  // so only of its condition.
  is_strict(self, position: Size) -> Bool

  // Gets one operand for each argument. If it returns none, the application stays as it is.
  reduce(self, operands: [Operand<Self>]) -> Reduction<Self>?
}

// What an operation is told about an argument.
pub type Operand<C: Owned> =
  | constant(C)
  // A constant with arguments of its own, such as `cons x xs`, or an `add x 1` that's stuck.
  | applied(C, argument_count: Size)
  // A function, a pair, or something that depends on an unknown.
  | other
  // The operation isn't strict in this argument.
  | unevaluated

// What an operation comes to. The arguments that it names stay shared, and are only evaluated if
// they're needed. Naming one that doesn't exist is a bug in the operation, and panics.
pub type Reduction<C: Owned> =
  | constant(C)
  | argument(position: Size)
  // An argument of an `:applied` operand. For `head (cons x xs)`, x is `:inner(0, 0)`.
  | inner(position: Size, inner_position: Size)
  | apply(Reduction<C>, Reduction<C>)
  | pair(Reduction<C>, Reduction<C>)
