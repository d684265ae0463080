// A slow, plain reducer to compare the package with. It substitutes arguments unevaluated, shares
// nothing, and calls none of the package's code or the tests' primitives.

import normalize { Term }
import ./constants { Constant }

// Parameters have no names, so `==` ignores them. `bound(0)` is the nearest one.
pub type Plain =
  | bound(Int)
  | free(Text)
  | constant(Constant)
  | function(Plain)
  | apply(Plain, Plain)
  | pair(Plain, Plain)
  | first(Plain)
  | second(Plain)

pub fn plain(term: Term<Constant>, around: [Text] = []) -> Plain {
  match term {
    :name(name) => if around.find(name) is some(index) { :bound(index) } else { :free(name) }
    :constant(constant) => :constant(constant)
    :function(parameter, body) => :function(plain(body.value, [parameter] + around))
    :apply(a, b) => :apply(plain(a.value, around), plain(b.value, around))
    :pair(a, b) => :pair(plain(a.value, around), plain(b.value, around))
    :first(a) => :first(plain(a.value, around))
    :second(a) => :second(plain(a.value, around))
  }
}

pub data GaveUp {}

// `definitions` has only those that may be unfolded, and `waits_for` has those of them that wait.
pub data Model {
  definitions: Map<Text, Plain>,
  waits_for: Map<Text, List<Size>> = Map(),
  ticks: Set<Int> = Set(),
  work: Int = 0,
}

fn Model.spend(edit self) {
  @work += 1
  if @work > 5000 { fail GaveUp {} }
}

// Adds `amount` to each variable that's bound outside `term`.
fn Model.shift(edit self, term: Plain, amount: Int, depth: Int) -> Plain {
  @spend()
  match term {
    :bound(index) => :bound(if index >= depth { index + amount } else { index })
    :free(_) | :constant(_) => term
    :function(body) => :function(@shift(body, amount, depth + 1))
    :apply(a, b) => :apply(@shift(a, amount, depth), @shift(b, amount, depth))
    :pair(a, b) => :pair(@shift(a, amount, depth), @shift(b, amount, depth))
    :first(a) => :first(@shift(a, amount, depth))
    :second(a) => :second(@shift(a, amount, depth))
  }
}

fn Model.substitute(edit self, term: Plain, value: Plain, depth: Int) -> Plain {
  @spend()
  match term {
    :bound(index) if index == depth => @shift(value, depth, 0)
    :bound(index) => :bound(if index > depth { index - 1 } else { index })
    :free(_) | :constant(_) => term
    :function(body) => :function(@substitute(body, value, depth + 1))
    :apply(a, b) => :apply(@substitute(a, value, depth), @substitute(b, value, depth))
    :pair(a, b) => :pair(@substitute(a, value, depth), @substitute(b, value, depth))
    :first(a) => :first(@substitute(a, value, depth))
    :second(a) => :second(@substitute(a, value, depth))
  }
}

pub fn Model.outermost(edit self, term: Plain) -> Plain {
  @spend()
  match term {
    :free(name) if @waits_for.has(name) => term
    :free(name) => if @definitions.get(name) is some(body) { @outermost(copy body) } else { term }
    :first(a) => match @outermost(a) {
      :pair(left, _) => @outermost(left)
      stuck => :first(stuck)
    }
    :second(a) => match @outermost(a) {
      :pair(_, right) => @outermost(right)
      stuck => :second(stuck)
    }
    :apply(callee, argument) => @call(@outermost(callee), argument)
    :bound(_) | :constant(_) | :function(_) | :pair(_, _) => term
  }
}

// Takes `f a b` apart.
fn spread(term: Plain) -> (Plain, List<Plain>) {
  :apply(callee, last) = term else return (term, [])
  (head, others) = spread(callee)
  (head, others + [last])
}

fn is_known(form: Plain) -> Bool {
  form is :function(_) | :pair(_, _) or spread(form).0 is :constant(:number(_) | :succ)
}

fn Model.call(edit self, callee: Plain, last: Plain) -> Plain {
  (head, arguments) = spread(:apply(callee, last))
  if head is :free(name)
      and (copy @waits_for.get(name)) is some(positions)
      and positions.all(at => at < arguments.size) {
    var unfolded = copy @definitions[name]
    for at, argument in arguments {
      if positions.has(at) and not is_known(@outermost(argument)) { return :apply(callee, last) }
      unfolded = :apply(unfolded, argument)
    }

    return @outermost(unfolded)
  }

  match callee {
    :function(body) => return @outermost(@substitute(body, last, 0))
    :constant(:tick(label)) => {
      @ticks.add(label)
      return @outermost(last)
    }
    :apply(:constant(:add), other) => {
      if (@outermost(other), @outermost(last)) is (:constant(:number(a)), :constant(:number(b))) {
        return :constant(:number(a +% b))
      }
    }
    :apply(:apply(:constant(:choose), condition), otherwise) => {
      if @outermost(condition) is :constant(:number(n)) {
        return @outermost(if n == 0 { last } else { otherwise })
      }
    }
    :apply(:apply(:constant(:fold), zero), step) => match @outermost(last) {
      :constant(:number(0)) => return @outermost(zero)
      :apply(:constant(:succ), rest) => return @outermost(:apply(step, :apply(callee, rest)))
      else => {}
    }
    else => {}
  }

  :apply(callee, last)
}

pub fn Model.normal(edit self, term: Plain) -> Plain { @normal_inside(@outermost(term)) }

fn Model.normal_inside(edit self, form: Plain) -> Plain {
  match form {
    :bound(_) | :free(_) | :constant(_) => form
    :function(body) => :function(@normal(body))
    :apply(callee, argument) => :apply(@normal_inside(callee), @normal(argument))
    :pair(a, b) => :pair(@normal(a), @normal(b))
    :first(stuck) => :first(@normal_inside(stuck))
    :second(stuck) => :second(@normal_inside(stuck))
  }
}

// Two pieces that are inside `depth` functions.
pub data Pieces { left: Plain, right: Plain, depth: Int }

// Compares from the outside in and from left to right, as far as the first difference. Two pieces
// that are one global name are the same, whatever it's defined as.
pub fn Model.difference(edit self, left: Plain, right: Plain, depth: Int = 0) -> Pieces? {
  if left is :free(_) and left == right { return none }
  @difference_inside(@outermost(left), @outermost(right), depth)
}

fn Model.difference_inside(edit self, left: Plain, right: Plain, depth: Int) -> Pieces? {
  whole = Pieces { left, right, depth }
  ((left_head, left_arguments), (right_head, right_arguments)) = (spread(left), spread(right))
  if left_arguments.size != right_arguments.size { return whole }

  var found: Pieces? = match (left_head, right_head) {
    (:function(a), :function(b)) => @difference(a, b, depth + 1)
    (:pair(a1, a2), :pair(b1, b2)) => @difference(a1, b1, depth) else @difference(a2, b2, depth)
    (:first(a), :first(b)) | (:second(a), :second(b)) => @difference_inside(a, b, depth)
    else => if left_head == right_head { none } else { whole }
  }

  for at, argument in left_arguments {
    if found is none { found = @difference(argument, right_arguments[at], depth) }
  }

  found
}
