// When a call of a waiting definition unfolds by hand, and when it stays.

part of meaning

// Whether a call's argument comes to something that's known.
pub spec fn Rules.knows(self, call: Plain<C>, at: Int) -> Bool {
  opaque

  argument = call.arguments().get(at) else return false
  any value: Plain<C> { @has_value(argument, value) and value.is_known() }
}

// Whether all of the arguments before `end` that a call waits for are known.
pub spec fn Rules.knows_before(self, call: Plain<C>, end: Int) -> Bool {
  every at in @waits_for(call) { at >= end or @knows(call, at) }
}

// Whether a call waits for an argument that comes to `value`, which is stuck.
pub spec fn Rules.is_stuck_at(self, call: Plain<C>, at: Size, value: Plain<C>) -> Bool {
  argument = call.arguments().get(at) else return false
  @waits_for(call).has(at) and @has_value(argument, value) and not value.is_known()
}

proof fn Rules.finds_known(self, call: Plain<C>, count: Int) {
  spec is_found = any depth: Depth { @are_known(call, count, depth.count) == true }

  require @knows_before(call, count)
  decreases count

  claim is_found

  argument = call.arguments().get(count - 1) else {
    least = Depth { count: 0 }
    prove @are_known(call, count, least.count) == true
    return
  }

  @finds_known(call, count - 1)
  prove every others: Depth {
    if @are_known(call, count - 1, others.count) == true { is_found }
  } by {
    if any at in @waits_for(call) { at == count - 1 } {
      prove every value: Plain<C> {
        if @has_value(argument, value) and value.is_known() { is_found }
      } by {
        @finds_next(call, count - 1, value, others.count)
      }
    }
  }
}

// Once the earlier ones are known, the answer is that of the next argument that's waited for.
proof fn Rules.finds_next(self, call: Plain<C>, next: Int, value: Plain<C>, least: Int) {
  spec is_found = any depth: Depth { @are_known(call, next + 1, depth.count) == value.is_known() }

  require @are_known(call, next, least) == true, any at in @waits_for(call) { at == next }
  require call.arguments().get(next) is some(argument) and @has_value(argument, value)

  claim is_found

  prove every last: Depth {
    if identical(@evaluate(call.arguments()[next], last.count), some(value)) { is_found }
  } by {
    enough = Depth { count: max(least, last.count) }
    @deeper(call.arguments()[next], last.count, enough.count)
    @deeper_known(call, next, least, enough.count)
    prove @are_known(call, next + 1, enough.count) == value.is_known()
  }
}

// A call always unfolds if all of the arguments that it waits for are known.
pub proof fn Rules.unfolds_when_known(self, callee: Plain<C>, argument: Plain<C>) {
  spec call = Plain<C>.apply(callee, argument)
  spec count = call.arguments().size

  require @is_value(callee), @is_due(call), @knows_before(call, count)

  claim @are_alike(call, @with_body(call))

  prove callee is not :function(_)
  @finds_known(call, count)
  prove every a: Depth {
    if identical(@evaluate(callee, a.count), some(callee)) { @are_alike(call, @with_body(call)) }
  } by {
    prove every b: Depth {
      if @are_known(call, count, b.count) == true { @are_alike(call, @with_body(call)) }
    } by {
      least = max(a.count, b.count)
      prove every depth: Depth {
        if depth.count >= least {
          identical(@evaluate(call, depth.count + 1), @evaluate(@with_body(call), depth.count))
        }
      } by {
        @deeper(callee, a.count, depth.count)
        @deeper_known(call, count, b.count, depth.count)
      }

      @steps_to(call, @with_body(call), least)
    }
  }
}

proof fn Rules.stops_early(self, call: Plain<C>, count: Int, more: Int, depth: Int) {
  require @are_known(call, count, depth) == false, count <= more <= call.arguments().size
  decreases more - count
  claim @are_known(call, more, depth) == false

  if count < more { @stops_early(call, count, more - 1, depth) }
}

// A call stays as soon as one of those arguments is stuck, whatever the later ones would do.
pub proof fn Rules.stays_when_stuck(
  self,
  callee: Plain<C>,
  argument: Plain<C>,
  at: Size,
  value: Plain<C>,
) {
  spec call = Plain<C>.apply(callee, argument)

  require @is_value(callee), @is_due(call), @knows_before(call, at), @is_stuck_at(call, at, value)

  claim @is_value(call)

  prove callee is not :function(_)
  @finds_known(call, at)
  prove every others: Depth {
    if @are_known(call, at, others.count) == true { @is_value(call) }
  } by {
    @finds_next(call, at, value, others.count)
    prove every a: Depth {
      if identical(@evaluate(callee, a.count), some(callee)) { @is_value(call) }
    } by {
      prove every b: Depth {
        if @are_known(call, at + 1, b.count) == false { @is_value(call) }
      } by {
        enough = max(a.count, b.count)
        @deeper(callee, a.count, enough)
        @deeper_known(call, at + 1, b.count, enough)
        @stops_early(call, at + 1, call.arguments().size, enough)
        @finds(call, call, enough + 1)
      }
    }
  }
}

proof fn Rules.misses_none(
  self,
  call: Plain<C>,
  at: Size,
  value: Plain<C>,
  count: Int,
  depth: Int,
) {
  require @is_stuck_at(call, at, value), at < count <= call.arguments().size
  decreases count
  claim @are_known(call, count, depth) != true

  if at + 1 < count {
    @misses_none(call, at, value, count - 1, depth)
  } else if @evaluate(call.arguments()[at], depth) is some(found) {
    @has_one_value(call.arguments()[at], found, value)
  }
}

// A call never unfolds if any argument that it waits for is missing or stuck, whatever others it
// has.
pub proof fn Rules.never_unfolds_early(
  self,
  call: Plain<C>,
  at: Size,
  value: Plain<C>,
  depth: Int,
) {
  require @waits_for(call).has(at), at >= call.arguments().size or @is_stuck_at(call, at, value)
  decreases depth
  claim if @evaluate(call, depth) is some(form) { identical(form, call) }

  if depth > 0 and call is :apply(callee, _) {
    @never_unfolds_early(callee, at, value, depth - 1)
    if at < call.arguments().size {
      @misses_none(call, at, value, call.arguments().size, depth - 1)
    }
  }
}

// Whether a call is being decided, and the first `count` arguments that it waits for are known.
pub spec fn Rules.has_passed(self, call: Plain<C>, count: Int) -> Bool {
  opaque

  :apply(callee, _) = call else return false
  @is_value(callee)
    and @is_due(call)
    and every i, at in @waits_for(call) { i >= count or @knows(call, at) }
}

// Whether the next argument that it waits for after those is like `term`.
pub spec fn Rules.asks_for(self, call: Plain<C>, count: Int, term: Plain<C>) -> Bool {
  at = @waits_for(call).get(count) else return false
  argument = call.arguments().get(at) else return false
  @has_passed(call, count) and @are_alike(argument, term)
}

// Positions are kept in order, so the last is the highest.
pub proof fn Rules.falls_due(self, callee: Plain<C>, argument: Plain<C>) {
  spec call = Plain<C>.apply(callee, argument)

  require @is_value(callee)

  claim @is_due(call) == (@waits_for(callee).last() is some(at) and at == callee.arguments().size)
  claim if @is_due(call) { @has_passed(call, 0) }
}

pub proof fn Rules.goes_on(self, call: Plain<C>, count: Int) {
  require count >= 0, @has_passed(call, count)
  claim if count >= @waits_for(call).size {
    @knows_before(call, call.arguments().size) and @are_alike(call, @with_body(call))
  }

  if call is :apply(callee, argument) and count >= @waits_for(call).size {
    @unfolds_when_known(callee, argument)
  }
}

pub proof fn Rules.decides(self, call: Plain<C>, count: Int, value: Plain<C>) {
  require @asks_for(call, count, value), @is_value(value)
  claim if value.is_known() { @has_passed(call, count + 1) } else { @is_value(call) }

  at = @waits_for(call)[count]
  if value.is_known() {
    prove @knows(call, at)  // So the call has passed one more of its positions.
  } else if call is :apply(callee, argument) {
    @stays_when_stuck(callee, argument, at, value)
  }
}
