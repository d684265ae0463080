// The facts about reducing by hand that the machine's proofs use.

part of meaning

pub spec fn Rules.is_value(self, term: Plain<C>) -> Bool { @has_value(term, term) }

// Whether two terms have the same outermost form, or both have none.
pub spec fn Rules.are_alike(self, a: Plain<C>, b: Plain<C>) -> Bool {
  opaque

  every value: Plain<C> { @has_value(a, value) == @has_value(b, value) }
}

proof fn Rules.deeper(self, term: Plain<C>, depth: Int, more: Int) {
  require depth <= more
  decreases (depth, 0)
  claim if @evaluate(term, depth) is some(value) { identical(@evaluate(term, more), some(value)) }

  if depth > 0 {
    prove every part: Plain<C> {
      if @evaluate(part, depth - 1) is some(value) {
        identical(@evaluate(part, more - 1), some(value))
      }
    } by {
      @deeper(part, depth - 1, more - 1)
    }

    if term is :apply(a, argument) and @evaluate(a, depth - 1) is some(callee) {
      call = Plain<C>.apply(callee, argument)
      @deeper_known(call, call.arguments().size, depth - 1, more - 1)
      if call.operation() is some(operation) {
        @deeper_strict(operation, call.arguments(), depth - 1, more - 1)
      }
    }
  }
}

proof fn Rules.deeper_strict(self, operation: C, arguments: [Plain<C>], depth: Int, more: Int) {
  require depth <= more
  decreases (depth, arguments.size + 1)
  claim if @evaluate_strict(operation, arguments, depth) is some(values) {
    identical(@evaluate_strict(operation, arguments, more), some(values))
  }

  if arguments.last() is some(last) {
    @deeper(last, depth, more)
    @deeper_strict(operation, arguments[..arguments.size - 1], depth, more)
  }
}

proof fn Rules.deeper_known(self, call: Plain<C>, count: Int, depth: Int, more: Int) {
  require depth <= more
  decreases (depth, count + 1)
  claim if @are_known(call, count, depth) is some(answer) {
    @are_known(call, count, more) == answer
  }

  if call.arguments().get(count - 1) is some(argument) {
    @deeper(argument, depth, more)
    @deeper_known(call, count - 1, depth, more)
  }
}

proof fn Rules.finds(self, term: Plain<C>, value: Plain<C>, depth: Int) {
  claim if identical(@evaluate(term, depth), some(value)) { @has_value(term, value) }
}

// Two terms are alike if one comes to the other in a step, given enough depth.
proof fn Rules.steps_to(self, a: Plain<C>, b: Plain<C>, least: Int) {
  require every depth: Depth {
    if depth.count >= least {
      identical(@evaluate(a, depth.count + 1), @evaluate(b, depth.count))
    }
  }

  claim @are_alike(a, b)

  prove every value: Plain<C> { @has_value(a, value) == @has_value(b, value) } by {
    prove every depth: Depth {
      (not identical(@evaluate(a, depth.count), some(value)) or @has_value(b, value))
        and (not identical(@evaluate(b, depth.count), some(value)) or @has_value(a, value))
    } by {
      enough = Depth { count: max(depth.count, least) }
      @deeper(a, depth.count, enough.count + 1)
      @deeper(b, depth.count, enough.count)
      @finds(a, value, enough.count + 1)
      @finds(b, value, enough.count)
    }
  }
}

// The rules that need no other term's value.
pub proof fn Rules.reduces(self, term: Plain<C>) {
  claim match term {
    :global(name) => if @unfolded(name) is some(body) and @waits_for(term).size == 0 {
      @are_alike(term, body)
    } else {
      @is_value(term)
    }
    :first(:pair(part, _)) | :second(:pair(_, part)) => @are_alike(term, part)
    :apply(:function(body), argument) => @are_alike(term, body.given([argument], 0))
    :apply(_, _) | :first(_) | :second(_) => true
    :bound(_) | :parameter(_) | :constant(_) | :function(_) | :pair(_, _) => @is_value(term)
  }

  // A projection, like the other two rules, takes one step.
  if term is :first(:pair(part, _)) | :second(:pair(_, part)) { @steps_to(term, part, 1) }
}

// Whether a term is a projection of `value`, or an application of it, that no rule reduces.
pub spec fn Plain.is_stuck_on<C: Primitive>(self, value: Plain<C>) -> Bool {
  match self {
    :first(a) | :second(a) => identical(a, value) and a is not :pair(_, _)
    :apply(a, _) => identical(a, value) and a is not :function(_) and @operation() is none
    else => false
  }
}

pub proof fn Rules.is_stuck(self, term: Plain<C>, value: Plain<C>) {
  require @is_value(value), term.is_stuck_on(value), term is not :apply(_, _) or not @is_due(term)
  claim @is_value(term)
}

pub spec fn Rules.has_strict_values(
  self,
  operation: C,
  arguments: [Plain<C>],
  values: [Plain<C>],
) -> Bool {
  values.size == arguments.size and every at, argument in arguments {
    if is_strict_in(operation, at) {
      @has_value(argument, values[at])
    } else {
      identical(values[at], argument)
    }
  }
}

proof fn Rules.finds_strict(self, operation: C, arguments: [Plain<C>], values: [Plain<C>]) {
  require @has_strict_values(operation, arguments, values)
  decreases arguments.size
  claim any depth: Depth {
    identical(@evaluate_strict(operation, arguments, depth.count), some(values))
  }

  spec is_found = any depth: Depth {
    identical(@evaluate_strict(operation, arguments, depth.count), some(values))
  }

  if arguments.size == 0 { return }

  at = arguments.size - 1
  @finds_strict(operation, arguments[..at], values[..at])
  prove every others: Depth {
    if identical(@evaluate_strict(operation, arguments[..at], others.count), some(values[..at])) {
      is_found
    }
  } by {
    if is_strict_in(operation, at) {
      prove every last: Depth {
        if identical(@evaluate(arguments[at], last.count), some(values[at])) { is_found }
      } by {
        enough = Depth { count: max(others.count, last.count) }
        @deeper(arguments[at], last.count, enough.count)
        @deeper_strict(operation, arguments[..at], others.count, enough.count)
      }

      unfold @has_value(arguments[at], values[at])
    } else {
      prove identical(@evaluate_strict(operation, arguments, others.count), some(values))
    }
  }
}

// Whether a call is stuck if its operation declines, and otherwise is like the reply.
pub spec fn Rules.follows_reply(self, call: Plain<C>, operation: C, values: [Plain<C>]) -> Bool {
  reduction = reply(operation, values) else return @is_value(call)
  next = replied(reduction, call.arguments(), values) else return true
  @are_alike(call, next)
}

pub proof fn Rules.operates(
  self,
  callee: Plain<C>,
  argument: Plain<C>,
  operation: C,
  values: [Plain<C>],
) {
  spec call = Plain<C>.apply(callee, argument)

  require @is_value(callee), identical(call.operation(), some(operation))
  require @has_strict_values(operation, call.arguments(), values)

  claim @follows_reply(call, operation, values)

  @finds_strict(operation, call.arguments(), values)
  prove every a: Depth {
    if identical(@evaluate(callee, a.count), some(callee)) {
      @follows_reply(call, operation, values)
    }
  } by {
    prove every b: Depth {
      if identical(@evaluate_strict(operation, call.arguments(), b.count), some(values)) {
        @follows_reply(call, operation, values)
      }
    } by {
      @operates_at(callee, argument, operation, values, a.count, b.count)
    }
  }
}

proof fn Rules.operates_at(
  self,
  callee: Plain<C>,
  argument: Plain<C>,
  operation: C,
  values: [Plain<C>],
  a: Int,
  b: Int,
) {
  spec call = Plain<C>.apply(callee, argument)

  require identical(call.operation(), some(operation)),
    identical(@evaluate(callee, a), some(callee))
  require identical(@evaluate_strict(operation, call.arguments(), b), some(values))

  claim @follows_reply(call, operation, values)

  least = max(a, b)
  if reply(operation, values) is some(reduction) {
    if replied(reduction, call.arguments(), values) is some(next) {
      prove every depth: Depth {
        if depth.count >= least {
          identical(@evaluate(call, depth.count + 1), @evaluate(next, depth.count))
        }
      } by {
        @deeper(callee, a, depth.count)
        @deeper_strict(operation, call.arguments(), b, depth.count)
      }

      @steps_to(call, next, least)
    }
  } else {
    @deeper(callee, a, least)
    @deeper_strict(operation, call.arguments(), b, least)
    @finds(call, call, least + 1)
  }
}

// The term with another in place of the part that's evaluated first.
pub spec fn Plain.with_focus(self, focus: Plain<C>) -> Plain<C> {
  match self {
    :apply(_, argument) => :apply(focus, argument)
    :first(_) => :first(focus)
    :second(_) => :second(focus)
    else => self
  }
}

pub proof fn Rules.stay_alike(self, outer: Plain<C>, a: Plain<C>, b: Plain<C>) {
  require @are_alike(a, b)
  claim @are_alike(outer.with_focus(a), outer.with_focus(b))

  prove every value: Plain<C> {
    @has_value(outer.with_focus(a), value) == @has_value(outer.with_focus(b), value)
  } by {
    @keeps_value(outer, b, a, value)
  }
}

proof fn Rules.keeps_value(self, outer: Plain<C>, a: Plain<C>, b: Plain<C>, value: Plain<C>) {
  spec is_kept = @has_value(outer.with_focus(b), value)

  require @are_alike(a, b)

  claim if @has_value(outer.with_focus(a), value) { is_kept }

  if outer is not :apply(_, _) | :first(_) | :second(_) { return }
  prove every whole: Depth {
    if identical(@evaluate(outer.with_focus(a), whole.count), some(value)) { is_kept }
  } by {
    if @evaluate(a, whole.count - 1) is some(inner) {
      @finds(a, inner, whole.count - 1)
      prove @has_value(b, inner)
      prove every part: Depth {
        if identical(@evaluate(b, part.count), some(inner)) { is_kept }
      } by {
        enough = max(whole.count, part.count)
        @deeper(a, whole.count - 1, enough)
        @deeper(b, part.count, enough)
        @deeper(outer.with_focus(a), whole.count, enough + 1)
        @finds(outer.with_focus(b), value, enough + 1)
      }
    }
  }
}

pub proof fn Rules.has_one_value(self, term: Plain<C>, a: Plain<C>, b: Plain<C>) {
  require @has_value(term, a), @has_value(term, b)
  claim identical(a, b)

  prove every one: Depth {
    if identical(@evaluate(term, one.count), some(a)) { identical(a, b) }
  } by {
    prove every other: Depth {
      if identical(@evaluate(term, other.count), some(b)) { identical(a, b) }
    } by {
      @deeper(term, one.count, max(one.count, other.count))
      @deeper(term, other.count, max(one.count, other.count))
    }
  }
}

pub spec fn are_closed<C: Owned>(terms: [Plain<C>]) -> Bool {
  every term in terms { term.fits_in(0) }
}

pub proof fn Plain.is_left_alone(self, arguments: [Plain<C>], inside: Int, depth: Int) {
  require @fits_in(inside), inside <= depth
  claim identical(@given(arguments, depth), self) and @fits_in(depth)

  if self is :function(body) { body.is_left_alone(arguments, inside + 1, depth + 1) }
  if self is :first(a) | :second(a) | :apply(a, _) | :pair(a, _) {
    a.is_left_alone(arguments, inside, depth)
  }

  if self is :apply(_, b) | :pair(_, b) { b.is_left_alone(arguments, inside, depth) }
}

// Substituting an environment and then an argument is like substituting both at once.
pub proof fn Plain.takes_one_more(self, argument: Plain<C>, others: [Plain<C>], depth: Int) {
  require depth >= 0, argument.fits_in(0), are_closed(others)
  claim identical(
    @given(others, depth + 1).given([argument], depth),
    @given([argument] + others, depth),
  )
  claim if @given(others, depth + 1).fits_in(depth + 1) {
    @given([argument] + others, depth).fits_in(depth)
  }

  if self is :bound(index) {
    argument.is_left_alone([], 0, depth)
    if others.get(index - depth - 1) is some(other) { other.is_left_alone([argument], 0, depth) }
  }

  if self is :function(body) { body.takes_one_more(argument, others, depth + 1) }
  if self is :first(a) | :second(a) | :apply(a, _) | :pair(a, _) {
    a.takes_one_more(argument, others, depth)
  }

  if self is :apply(_, b) | :pair(_, b) { b.takes_one_more(argument, others, depth) }
}

pub proof fn Plain.adds_no_parameter(self, argument: Plain<C>, depth: Int, name: Text) {
  claim if @given([argument], depth).has_parameter(name) {
    @has_parameter(name) or argument.has_parameter(name)
  }

  if self is :function(body) { body.adds_no_parameter(argument, depth + 1, name) }
  if self is :first(a) | :second(a) | :apply(a, _) | :pair(a, _) {
    a.adds_no_parameter(argument, depth, name)
  }

  if self is :apply(_, b) | :pair(_, b) { b.adds_no_parameter(argument, depth, name) }
}

pub proof fn plain_lacks<C: Owned>(term: Term<C>, around: [Text], name: Text) {
  claim not plain(term, around).has_parameter(name)

  if term is :function(parameter, body) { plain_lacks(body.value, [parameter] + around, name) }
  if term is :first(a) | :second(a) | :apply(a, _) | :pair(a, _) {
    plain_lacks(a.value, around, name)
  }

  if term is :apply(_, b) | :pair(_, b) { plain_lacks(b.value, around, name) }
}

spec fn all_lack<C: Owned>(terms: [Plain<C>], name: Text) -> Bool {
  every term in terms { not term.has_parameter(name) }
}

proof fn Plain.arguments_lack(self, name: Text) {
  claim @has_parameter(name) or all_lack(@arguments(), name)

  if self is :apply(callee, _) { callee.arguments_lack(name) }
}

proof fn Rules.body_lacks(self, call: Plain<C>, name: Text) {
  claim call.has_parameter(name) or not @with_body(call).has_parameter(name)

  if call is :apply(callee, _) { @body_lacks(callee, name) }
  if call is :global(global) and @library.body(global) is some(body) { plain_lacks(body, [], name) }
}

proof fn reply_lacks<C: Owned>(
  reduction: Reduction<C>,
  arguments: [Plain<C>],
  values: [Plain<C>],
  name: Text,
) {
  require all_lack(arguments, name), all_lack(values, name)
  claim if replied(reduction, arguments, values) is some(term) { not term.has_parameter(name) }

  if reduction is :inner(at, _) and values.get(at) is some(value) { value.arguments_lack(name) }
  if reduction is :apply(a, b) | :pair(a, b) {
    reply_lacks(a, arguments, values, name)
    reply_lacks(b, arguments, values, name)
  }
}

proof fn Rules.value_lacks(self, term: Plain<C>, depth: Int, name: Text) {
  decreases (depth, 0)
  claim if not term.has_parameter(name) and @evaluate(term, depth) is some(value) {
    not value.has_parameter(name)
  }

  if depth <= 0 or term.has_parameter(name) { return }
  prove every part: Plain<C> {
    if not part.has_parameter(name) and @evaluate(part, depth - 1) is some(value) {
      not value.has_parameter(name)
    }
  } by {
    @value_lacks(part, depth - 1, name)
  }

  if term is :global(global) and @library.body(global) is some(body) { plain_lacks(body, [], name) }

  if term is :apply(a, argument) and @evaluate(a, depth - 1) is some(callee) {
    if callee is :function(body) { body.adds_no_parameter(argument, 0, name) }
    call = Plain<C>.apply(callee, argument)
    @body_lacks(call, name)
    if call.operation() is some(operation)
        and @evaluate_strict(operation, call.arguments(), depth - 1) is some(values) {
      @values_lack(operation, call.arguments(), depth - 1, name)
      if reply(operation, values) is some(reduction) {
        reply_lacks(reduction, call.arguments(), values, name)
      }
    }
  }
}

proof fn Rules.values_lack(self, operation: C, arguments: [Plain<C>], depth: Int, name: Text) {
  require all_lack(arguments, name)
  decreases (depth, arguments.size + 1)
  claim if @evaluate_strict(operation, arguments, depth) is some(values) { all_lack(values, name) }

  if arguments.last() is some(last) {
    @value_lacks(last, depth, name)
    @values_lack(operation, arguments[..arguments.size - 1], depth, name)
  }
}

pub proof fn Rules.adds_no_parameter(self, term: Plain<C>, value: Plain<C>) {
  require @has_value(term, value)
  claim every name: Text {
    if value.has_parameter(name) { term.has_parameter(name) }
  } by {
    prove every depth: Depth {
      if identical(@evaluate(term, depth.count), some(value)) { term.has_parameter(name) }
    } by {
      @value_lacks(term, depth.count, name)
    }
  }
}

proof fn Rules.normalizes_deeper(
  self,
  term: Plain<C>,
  answer: Term<C>,
  globals: [Text],
  depth: Int,
  more: Int,
) {
  require depth <= more, @normalizes(term, answer, globals, depth)
  claim @normalizes(term, answer, globals, more)

  @deeper(term, depth, more)
  spec both = (@evaluate(term, depth) else term, answer)
  if both is (:function(inside), :function(name, body)) {
    @normalizes_deeper(inside.given([:parameter(name)], 0), body.value, globals, depth, more)
  }

  if both is (:apply(a1, a2), :apply(b1, b2)) | (:pair(a1, a2), :pair(b1, b2)) {
    @normalizes_deeper(a1, b1.value, globals, depth, more)
    @normalizes_deeper(a2, b2.value, globals, depth, more)
  }

  if both is (:first(a), :first(b)) | (:second(a), :second(b)) {
    @normalizes_deeper(a, b.value, globals, depth, more)
  }
}

// A value's normal form is that of any term that has the value.
pub proof fn Rules.stands_in(
  self,
  term: Plain<C>,
  value: Plain<C>,
  answer: Term<C>,
  globals: [Text],
) {
  spec is_found = @has_normal_form(term, answer, globals)

  require @has_value(term, value), @is_value(value), @has_normal_form(value, answer, globals)

  claim is_found

  prove every a: Depth {
    if identical(@evaluate(term, a.count), some(value)) { is_found }
  } by {
    prove every b: Depth {
      if @normalizes(value, answer, globals, b.count) { is_found }
    } by {
      enough = Depth { count: max(a.count, b.count) }
      @deeper(term, a.count, enough.count)
      @normalizes_deeper(value, answer, globals, b.count, enough.count)
      if @evaluate(value, enough.count) is some(same) { @has_one_value(value, value, same) }

      prove @normalizes(term, answer, globals, enough.count)
    }
  }
}

// Whether `answer` has a value's outermost form, and normal forms for its parts.
pub spec fn Rules.has_normal_parts(
  self,
  value: Plain<C>,
  answer: Term<C>,
  globals: [Text],
) -> Bool {
  match (value, answer) {
    (:global(a), :name(b)) => a == b and globals.has(a)
    (:parameter(a), :name(b)) => a == b and not globals.has(a)
    (:constant(a), :constant(b)) => identical(a, b)
    (:function(inside), :function(name, body)) => {
      not globals.has(name)
        and not inside.has_parameter(name)
        and @has_normal_form(inside.given([:parameter(name)], 0), body.value, globals)
    }
    (:apply(a1, a2), :apply(b1, b2)) | (:pair(a1, a2), :pair(b1, b2)) => {
      @has_normal_form(a1, b1.value, globals) and @has_normal_form(a2, b2.value, globals)
    }
    (:first(a), :first(b)) | (:second(a), :second(b)) => @has_normal_form(a, b.value, globals)
    else => false
  }
}

// One depth is enough for a value and for two normal forms.
proof fn Rules.finds_all(
  self,
  value: Plain<C>,
  a1: Plain<C>,
  b1: Term<C>,
  a2: Plain<C>,
  b2: Term<C>,
  globals: [Text],
) {
  spec is_found = any depth: Depth {
    identical(@evaluate(value, depth.count), some(value))
      and @normalizes(a1, b1, globals, depth.count)
      and @normalizes(a2, b2, globals, depth.count)
  }

  require @is_value(value), @has_normal_form(a1, b1, globals), @has_normal_form(a2, b2, globals)

  claim is_found

  prove every x: Depth {
    if identical(@evaluate(value, x.count), some(value)) { is_found }
  } by {
    prove every y: Depth {
      if @normalizes(a1, b1, globals, y.count) { is_found }
    } by {
      prove every z: Depth {
        if @normalizes(a2, b2, globals, z.count) { is_found }
      } by {
        enough = Depth { count: max(x.count, max(y.count, z.count)) }
        @deeper(value, x.count, enough.count)
        @normalizes_deeper(a1, b1, globals, y.count, enough.count)
        @normalizes_deeper(a2, b2, globals, z.count, enough.count)
      }
    }
  }
}

pub proof fn Rules.puts_together(self, value: Plain<C>, answer: Term<C>, globals: [Text]) {
  require @is_value(value), @has_normal_parts(value, answer, globals)
  claim @has_normal_form(value, answer, globals)

  if (value, answer) is (:apply(a1, a2), :apply(b1, b2)) | (:pair(a1, a2), :pair(b1, b2)) {
    @finds_all(value, a1, b1.value, a2, b2.value, globals)
  }

  if (value, answer) is (:first(a), :first(b)) | (:second(a), :second(b)) {
    @finds_all(value, a, b.value, a, b.value, globals)
  }
}

spec fn Plain.longest_name(self) -> Int {
  claim result >= 0

  match self {
    :parameter(name) => name.size
    :bound(_) | :global(_) | :constant(_) => 0
    :function(a) | :first(a) | :second(a) => a.longest_name()
    :apply(a, b) | :pair(a, b) => max(a.longest_name(), b.longest_name())
  }
}

proof fn Plain.has_none_longer(self, name: Text) {
  claim name.size <= @longest_name() or not @has_parameter(name)
}

// Two terms differ only if their values do.
pub proof fn Rules.differ_as_values(
  self,
  a: Plain<C>,
  b: Plain<C>,
  left: Plain<C>,
  right: Plain<C>,
  levels: Int,
  depth: Int,
) {
  require @has_value(a, left), @has_value(b, right), @differ_within(a, b, levels, depth)
  claim levels > 0 and @values_differ(left, right, levels - 1, depth)

  if (@evaluate(a, depth), @evaluate(b, depth)) is (some(x), some(y)) {
    @has_one_value(a, x, left)
    @has_one_value(b, y, right)
  }
}
