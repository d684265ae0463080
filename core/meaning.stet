// What it means to reduce a term by hand: substitute each argument unevaluated, and share nothing.
// The package is proved to give these answers. None of this is ever run.

part proofs/meaning, proofs/waiting

import ./folding { Folding }
import ./library { Library }
import ./primitive { Operand, Primitive, Reduction }
import ./term { Term }

// A term whose functions' parameters have no names. `bound(0)` is the nearest one.
pub spec type Plain<C: Owned> =
  | bound(Int)
  | global(Text)
  // Stands for a function's argument while its body is looked at.
  | parameter(Text)
  | constant(C)
  | function(Plain<C>)
  | apply(Plain<C>, Plain<C>)
  | pair(Plain<C>, Plain<C>)
  | first(Plain<C>)
  | second(Plain<C>)

// What code or a cell stands for when it has no term. No function can bind this variable, so it's
// never the meaning of a real term, and the proofs needn't unwrap an optional at each use.
pub spec fn Plain.no_term() -> Plain<C> { :bound(-1) }

// `around` has the enclosing parameters, with the nearest first.
pub spec fn plain<C: Owned>(term: Term<C>, around: [Text]) -> Plain<C> {
  claim result.fits_in(around.size)

  match term {
    :name(name) => if around.find(name) is some(index) { :bound(index) } else { :global(name) }
    :constant(constant) => :constant(constant)
    :function(parameter, body) => :function(plain(body.value, [parameter] + around))
    :apply(a, b) => :apply(plain(a.value, around), plain(b.value, around))
    :pair(a, b) => :pair(plain(a.value, around), plain(b.value, around))
    :first(a) => :first(plain(a.value, around))
    :second(a) => :second(plain(a.value, around))
  }
}

// Whether that many functions around it would bind all of its variables.
pub spec fn Plain.fits_in(self, depth: Int) -> Bool {
  match self {
    :bound(index) => 0 <= index < depth
    :global(_) | :parameter(_) | :constant(_) => true
    :function(body) => body.fits_in(depth + 1)
    :apply(a, b) | :pair(a, b) => a.fits_in(depth) and b.fits_in(depth)
    :first(a) | :second(a) => a.fits_in(depth)
  }
}

pub spec fn Plain.has_parameter(self, name: Text) -> Bool {
  match self {
    :parameter(other) => other == name
    :bound(_) | :global(_) | :constant(_) => false
    :function(a) | :first(a) | :second(a) => a.has_parameter(name)
    :apply(a, b) | :pair(a, b) => a.has_parameter(name) or b.has_parameter(name)
  }
}

pub spec fn Plain.has_no_parameters(self) -> Bool {
  every name: Text { not @has_parameter(name) }
}

// Puts arguments in place of the variables that are bound outside the nearest `depth` functions.
// The arguments have no such variables of their own, so nothing can be captured.
pub spec fn Plain.given(self, arguments: [Plain<C>], depth: Int) -> Plain<C> {
  match self {
    :bound(index) => arguments.get(index - depth) else self
    :global(_) | :parameter(_) | :constant(_) => self
    :function(body) => :function(body.given(arguments, depth + 1))
    :apply(a, b) => :apply(a.given(arguments, depth), b.given(arguments, depth))
    :pair(a, b) => :pair(a.given(arguments, depth), b.given(arguments, depth))
    :first(a) => :first(a.given(arguments, depth))
    :second(a) => :second(a.given(arguments, depth))
  }
}

// `f a b` has the head f, and the arguments a and b.
pub spec fn Plain.head(self) -> Plain<C> {
  claim result is not :apply(_, _)

  if self is :apply(callee, _) { callee.head() } else { self }
}

pub spec fn Plain.arguments(self) -> [Plain<C>] {
  if self is :apply(callee, last) { callee.arguments() + [last] } else { [] }
}

// The operation at its head, if that has just the arguments that it takes.
pub spec fn Plain.operation<C: Primitive>(self) -> C? {
  :constant(operation) = @head() else return none
  if operation.arity() == @arguments().size { operation } else { none }
}

// Whether an outermost form is a function, a pair or plain data. Any other is stuck.
pub spec fn Plain.is_known<C: Primitive>(self) -> Bool {
  self is :function(_) | :pair(_, _) or (@head() is :constant(constant) and constant.arity() == 0)
}

// What an operation is told about a value.
pub spec fn Plain.operand(self) -> Operand<C> {
  :constant(constant) = @head() else return :other
  count = @arguments().size

  // A proof's lists can be of any length, but an operand's count has to be a Size. No real value
  // has that many arguments, so `min` changes nothing.
  if count == 0 { :constant(constant) } else { :applied(constant, min(count, Size.largest())) }
}

pub spec fn is_strict_in<C: Primitive>(operation: C, at: Int) -> Bool {
  0 <= at <= Size.max_items() and operation.is_strict(at)
}

pub spec fn operands<C: Primitive>(operation: C, values: [Plain<C>]) -> [Operand<C>] {
  range_list(0, values.size).map(at => {
    if is_strict_in(operation, at) { values[at].operand() } else { Operand<C>.unevaluated }
  })
}

// What an operation replies, if its strict arguments have these values.
pub spec fn reply<C: Primitive>(operation: C, values: [Plain<C>]) -> Reduction<C>? {
  opaque

  told = operands(operation, values)
  if told.size <= Size.max_items() { operation.reduce(told) } else { none }
}

// The term that a reply stands for. It's none if the reply names an argument that doesn't exist.
pub spec fn replied<C: Owned>(
  reduction: Reduction<C>,
  arguments: [Plain<C>],
  values: [Plain<C>],
) -> Plain<C>? {
  match reduction {
    :constant(constant) => :constant(constant)
    :argument(position) => arguments.get(position)
    :inner(position, inner_position) => (try values.get(position)).arguments().get(inner_position)
    :apply(a, b) => :apply(try replied(a, arguments, values), try replied(b, arguments, values))
    :pair(a, b) => :pair(try replied(a, arguments, values), try replied(b, arguments, values))
  }
}

// The definitions, and which of them may be unfolded.
pub spec data Rules<C: Primitive> { library: Library<C>, folding: Folding }

pub spec fn Rules.unfolded(self, name: Text) -> Plain<C>? {
  if @folding.keeps_folded(name) { none } else { plain(try @library.body(name), []) }
}

// The positions that the definition at a term's head waits for. One that's kept folded has none.
pub spec fn Rules.waits_for(self, term: Plain<C>) -> [Size] {
  :global(name) = term.head() else return []
  if @folding.keeps_folded(name) { [] } else { @library.waits_for(name) }
}

// Whether a term's last argument is at the highest position that its head waits for.
pub spec fn Rules.is_due(self, call: Plain<C>) -> Bool {
  opaque

  last = call.arguments().size - 1
  (any at in @waits_for(call) { at == last }) and every at in @waits_for(call) { at <= last }
}

// A call with its definition's body in place of the name.
pub spec fn Rules.with_body(self, call: Plain<C>) -> Plain<C> {
  match call {
    :apply(callee, argument) => :apply(@with_body(callee), argument)
    :global(name) => @unfolded(name) else call
    else => call
  }
}

// A term's outermost form, or none if finding it takes more than `depth` nested steps.
spec fn Rules.evaluate(self, term: Plain<C>, depth: Int) -> Plain<C>? {
  decreases (depth, 0)

  if depth <= 0 { return none }
  match term {
    :global(name) => if @unfolded(name) is some(body) and @waits_for(term).size == 0 {
      @evaluate(body, depth - 1)
    } else {
      term
    }
    :first(a) => match try @evaluate(a, depth - 1) {
      :pair(left, _) => @evaluate(left, depth - 1)
      stuck => :first(stuck)
    }
    :second(a) => match try @evaluate(a, depth - 1) {
      :pair(_, right) => @evaluate(right, depth - 1)
      stuck => :second(stuck)
    }
    :apply(a, argument) => match try @evaluate(a, depth - 1) {
      :function(body) => @evaluate(body.given([argument], 0), depth - 1)
      callee => {
        call = Plain<C>.apply(callee, argument)
        if @is_due(call) {
          if not try @are_known(call, call.arguments().size, depth - 1) { return call }
          return @evaluate(@with_body(call), depth - 1)
        }

        operation = call.operation() else return call
        values = try @evaluate_strict(operation, call.arguments(), depth - 1)
        reduction = reply(operation, values) else return call
        @evaluate(try replied(reduction, call.arguments(), values), depth - 1)
      }
    }
    :bound(_) | :parameter(_) | :constant(_) | :function(_) | :pair(_, _) => term
  }
}

// Evaluates the arguments that an operation is strict in, and leaves the others.
spec fn Rules.evaluate_strict(
  self,
  operation: C,
  arguments: [Plain<C>],
  depth: Int,
) -> [Plain<C>]? {
  decreases (depth, arguments.size + 1)

  last = arguments.last() else return []
  at = arguments.size - 1
  others = try @evaluate_strict(operation, arguments[..at], depth)
  others + [if is_strict_in(operation, at) { try @evaluate(last, depth) } else { last }]
}

// Whether those of a call's first `count` arguments that it waits for are known. It goes from left
// to right, and stops at one that's stuck.
spec fn Rules.are_known(self, call: Plain<C>, count: Int, depth: Int) -> Bool? {
  decreases (depth, count + 1)

  argument = call.arguments().get(count - 1) else return true
  if not try @are_known(call, count - 1, depth) { return false }
  if any at in @waits_for(call) { at == count - 1 } {
    (try @evaluate(argument, depth)).is_known()
  } else {
    true
  }
}

spec data Depth { count: Int }

// Whether reducing a term by hand comes to this outermost form.
pub spec fn Rules.has_value(self, term: Plain<C>, value: Plain<C>) -> Bool {
  opaque

  any depth: Depth { identical(@evaluate(term, depth.count), some(value)) }
}

// Whether reducing a term everywhere comes to `answer`, with nothing captured. `globals` has the
// answer's global names, and none of its parameters' names.
pub spec fn Rules.has_normal_form(self, term: Plain<C>, answer: Term<C>, globals: [Text]) -> Bool {
  opaque

  any depth: Depth { @normalizes(term, answer, globals, depth.count) }
}

spec fn Rules.normalizes(
  self,
  term: Plain<C>,
  answer: Term<C>,
  globals: [Text],
  depth: Int,
) -> Bool {
  match (@evaluate(term, depth) else { return false }, answer) {
    (:global(a), :name(b)) => a == b and globals.has(a)
    (:parameter(a), :name(b)) => a == b and not globals.has(a)
    (:constant(a), :constant(b)) => identical(a, b)
    (:function(inside), :function(name, body)) => {
      not globals.has(name)
        and not inside.has_parameter(name)
        and @normalizes(inside.given([:parameter(name)], 0), body.value, globals, depth)
    }
    (:apply(a1, a2), :apply(b1, b2)) | (:pair(a1, a2), :pair(b1, b2)) => {
      @normalizes(a1, b1.value, globals, depth) and @normalizes(a2, b2.value, globals, depth)
    }
    (:first(a), :first(b)) | (:second(a), :second(b)) => @normalizes(a, b.value, globals, depth)
    else => false
  }
}

// Whether reducing two terms by hand, piece by piece, would ever find a difference.
pub spec fn Rules.differ(self, a: Plain<C>, b: Plain<C>) -> Bool {
  opaque

  any limit: Limit { @differ_within(a, b, limit.levels, limit.depth) }
}

pub spec data Limit { levels: Int, depth: Int }

// Whether they differ in their outermost `levels` of pieces.
pub spec fn Rules.differ_within(self, a: Plain<C>, b: Plain<C>, levels: Int, depth: Int) -> Bool {
  decreases (levels, 0)

  levels > 0
    and (@evaluate(a, depth), @evaluate(b, depth)) is (some(left), some(right))
    and @values_differ(left, right, levels - 1, depth)
}

pub spec fn Rules.values_differ(
  self,
  left: Plain<C>,
  right: Plain<C>,
  levels: Int,
  depth: Int,
) -> Bool {
  decreases (levels, 1)

  not identical(left, right) and match (left, right) {
    (:constant(a), :constant(b)) => a != b
    (:function(a), :function(b)) => {
      parameter = Plain<C>.parameter(unused_name(a, b))
      @differ_within(a.given([parameter], 0), b.given([parameter], 0), levels, depth)
    }
    (:apply(a1, a2), :apply(b1, b2)) | (:pair(a1, a2), :pair(b1, b2)) => {
      @differ_within(a1, b1, levels, depth) or @differ_within(a2, b2, levels, depth)
    }
    (:first(a), :first(b)) | (:second(a), :second(b)) => @differ_within(a, b, levels, depth)
    else => true
  }
}

// A name for a parameter that neither term has.
pub spec fn unused_name<C: Owned>(a: Plain<C>, b: Plain<C>) -> Text {
  opaque

  claim not a.has_parameter(result) and not b.has_parameter(result) by {
    a.has_none_longer(result)
    b.has_none_longer(result)
  }

  repeated_byte('x', max(a.longest_name(), b.longest_name()) + 1)
}
