// A second plain reducer, which shares. It gives each argument a name that no term can have,
// substitutes that name by hand, and remembers what the name came to. So it can say exactly what's
// evaluated and in what order, even on a term that it gives up on. It has no environments, no
// stack and no collection, and calls none of the package's code or the tests' primitives.

import ./constants { Constant }
import ./model { GaveUp, Model, Plain }

// A position in `values`.
type ValueId = Int

// An outermost form. Each Text is the name of an argument.
type Value =
  | unknown(Text)
  | constant(Constant)
  | function(body: Plain)
  | pair(Text, Text)
  | applied(ValueId, Text)
  | first(ValueId)
  | second(ValueId)

pub type SharingModel {
  // The definitions that may be unfolded, and the arguments. Each leaves when it's started.
  unstarted: Map<Text, Plain>,
  // A definition that waits is an unknown, with these positions and this name for its body.
  waiting: Map<Text, (List<Size>, Text)> = Map(),
  started: Set<Text> = Set(),
  finished: Map<Text, ValueId> = Map(),
  values: List<Value> = [],
  last_name: Int = 0,
  // The values whose normal forms are known, and the parameter and body of each such function.
  normal: Set<ValueId> = Set(),
  bodies: Map<ValueId, (Text, Text)> = Map(),
  compared: Set<(ValueId, ValueId)> = Set(),
  pub readonly ticks: List<Int> = [],
  work: Int = 0,
}

// How many pieces it looks at before it gives up.
pub const work_limit = 2000

// It has the same definitions as `source`.
pub fn SharingModel.new(source: Model) -> SharingModel {
  var model = SharingModel { unstarted: Map() }
  for name, body in source.definitions {
    if source.waits_for.get(name) is some(positions) {
      shared = model.share(body)
      model.waiting[name] = (positions, shared)
    } else {
      model.unstarted[name] = body
    }
  }

  model
}

fn SharingModel.spend(edit self) {
  @work += 1
  if @work > work_limit { fail GaveUp {} }
}

fn SharingModel.new_name(edit self) -> Text {
  @last_name += 1
  "#{@last_name}"
}

// Returns a name that stands for the term.
pub fn SharingModel.share(edit self, term: Plain) -> Text {
  if term is :free(name) { return name }
  name = @new_name()
  @unstarted[name] = term
  name
}

// Replaces a function's parameter in its body. The value is closed, so nothing needs shifting.
fn with_argument(term: Plain, value: Plain, depth: Int = 0) -> Plain {
  match term {
    :bound(index) if index == depth => value
    :bound(_) | :free(_) | :constant(_) => term
    :function(body) => :function(with_argument(body, value, depth + 1))
    :apply(a, b) => :apply(with_argument(a, value, depth), with_argument(b, value, depth))
    :pair(a, b) => :pair(with_argument(a, value, depth), with_argument(b, value, depth))
    :first(a) => :first(with_argument(a, value, depth))
    :second(a) => :second(with_argument(a, value, depth))
  }
}

fn SharingModel.keep(edit self, take value: Value) -> ValueId {
  @values.push(value)
  @values.size - 1
}

pub fn SharingModel.outermost(edit self, name: Str) -> ValueId {
  @spend()
  if @finished.get(name) is some(value) { return value }

  // It needs its own value, so it never ends.
  if not @started.add(name) { fail GaveUp {} }

  value = match @unstarted.swap_remove(name) {
    some(term) => @evaluate(term)
    none => @keep(:unknown(name))
  }

  @finished[name] = value
  value
}

fn SharingModel.evaluate(edit self, term: Plain) -> ValueId {
  @spend()
  match term {
    :bound(_) => panic("a function's parameter is replaced before its body is evaluated")
    :free(name) => @outermost(name)
    :constant(constant) => @keep(:constant(constant))
    :function(body) => @keep(:function(body))
    :pair(a, b) => @keep(:pair(@share(a), @share(b)))
    :first(a) => {
      whole = @evaluate(a)
      if @values[whole] is :pair(left, _) { @outermost(left) } else { @keep(:first(whole)) }
    }
    :second(a) => {
      whole = @evaluate(a)
      if @values[whole] is :pair(_, right) { @outermost(right) } else { @keep(:second(whole)) }
    }
    :apply(callee, argument) => @call(@evaluate(callee), @share(argument))
  }
}

// Takes `f a b` apart.
fn SharingModel.spread(self, value: ValueId) -> (Value, List<Text>) {
  :applied(callee, last) = @values[value] else return (@values[value], [])
  (head, others) = @spread(callee)
  (head, others + [last])
}

// Takes `c a b` apart, if c is a constant.
fn SharingModel.operation(self, value: ValueId) -> (Constant, List<Text>)? {
  (:constant(constant), arguments) = @spread(value) else return none
  (constant, arguments)
}

fn SharingModel.is_known(edit self, name: Str) -> Bool {
  value = @outermost(name)
  @values[value] is :function(_) | :pair(_, _) or @operation(value) is some((:number(_) | :succ, _))
}

// The body applied to the arguments, if this is a call of a waiting definition that unfolds.
fn SharingModel.unfolded(edit self, callee: ValueId, last: Str) -> Plain? {
  (:unknown(name), others) = @spread(callee) else return none
  (positions, body) = copy try @waiting.get(name)
  arguments = others + [last]
  if positions.any(at => at >= arguments.size) { return none }

  var term = Plain.free(body)
  for at, argument in arguments {
    if positions.has(at) and not @is_known(argument) { return none }
    term = :apply(term, :free(argument))
  }

  term
}

fn SharingModel.number(edit self, name: Str) -> Int? {
  value = @outermost(name)
  if @values[value] is :constant(:number(n)) { n } else { none }
}

fn SharingModel.call(edit self, callee: ValueId, last: Str) -> ValueId {
  if @values[callee] is :function(body) { return @evaluate(with_argument(body, :free(last))) }
  if @unfolded(callee, last) is some(term) { return @evaluate(term) }

  match @operation(callee) {
    some((:tick(label), [])) => {
      @ticks.push(label)
      return @outermost(last)
    }
    some((:add, [other])) => if (@number(other), @number(last)) is (some(a), some(b)) {
      return @keep(:constant(:number(a +% b)))
    }
    some((:choose, [condition, otherwise])) => if @number(condition) is some(n) {
      return if n == 0 { @outermost(last) } else { @outermost(otherwise) }
    }
    some((:fold, [zero, step])) => match @operation(@outermost(last)) {
      some((:number(0), [])) => return @outermost(zero)
      some((:succ, [rest])) => {
        partial = Plain.apply(:apply(:constant(:fold), :free(zero)), :free(step))
        return @evaluate(:apply(:free(step), :apply(partial, :free(rest))))
      }
      else => {}
    }
    else => {}
  }

  @keep(:applied(callee, last))
}

// Evaluates everywhere, from left to right. A function that's met again isn't opened again.
pub fn SharingModel.normalize(edit self, name: Str) { @normalize_inside(@outermost(name)) }

fn SharingModel.normalize_inside(edit self, value: ValueId) {
  if @normal.has(value) { return }
  match copy @values[value] {
    :unknown(_) | :constant(_) => {}
    :function(body) => {
      parameter = @new_name()
      opened = @share(with_argument(body, :free(parameter)))
      @normalize(opened)
      @bodies[value] = (parameter, opened)
    }
    :pair(a, b) => {
      @normalize(a)
      @normalize(b)
    }
    :applied(callee, argument) => {
      @normalize_inside(callee)
      @normalize(argument)
    }
    :first(whole) | :second(whole) => @normalize_inside(whole)
  }

  @normal.add(value)
}

// Writes out what `normalize` found. `around` has the enclosing parameters, the nearest first.
pub fn SharingModel.normal_form(self, name: Str, around: [Text] = []) -> Plain {
  @written(@finished[name], around)
}

fn SharingModel.written(self, value: ValueId, around: [Text]) -> Plain {
  match @values[value] {
    :unknown(name) => if around.find(name) is some(index) { :bound(index) } else { :free(name) }
    :constant(constant) => :constant(constant)
    :function(_) => {
      (parameter, body) = @bodies[value]
      :function(@normal_form(body, [parameter] + around))
    }
    :pair(a, b) => :pair(@normal_form(a, around), @normal_form(b, around))
    :applied(callee, argument) => :apply(@written(callee, around), @normal_form(argument, around))
    :first(whole) => :first(@written(whole, around))
    :second(whole) => :second(@written(whole, around))
  }
}

// Whether `form` is the value as it stands now, with nothing more evaluated. A value that contains
// itself is followed around until `turns` run out.
pub fn SharingModel.is_outermost_form(self, form: Plain, value: ValueId, turns: Turns) -> Bool {
  not has_knot_at_head(form) and @is_value(form, value, turns)
}

fn has_knot_at_head(form: Plain) -> Bool {
  untied(form) is not none
    or (form is :apply(head, _) | :first(head) | :second(head) and has_knot_at_head(head))
}

fn SharingModel.is_value(self, form: Plain, value: ValueId, turns: Turns) -> Bool {
  if untied(form) is some(inside) { return turns == 0 or @is_value(inside, value, turns - 1) }

  match (@values[value], form) {
    (:unknown(name), _) => form == :free(name)
    (:constant(constant), _) => form == :constant(constant)
    (:function(body), :function(inside)) => @is_quoted(inside, body, turns)
    (:pair(a, b), :pair(left, right)) => {
      @is_quoted(left, :free(a), turns) and @is_quoted(right, :free(b), turns)
    }
    (:applied(f, a), :apply(callee, argument)) => {
      @is_value(callee, f, turns) and @is_quoted(argument, :free(a), turns)
    }
    (:first(a), :first(whole)) | (:second(a), :second(whole)) => @is_value(whole, a, turns)
    else => false
  }
}

// How many more times a knot may be untied on the way down.
type Turns = Int

// Reduces a knot, or a part that's picked out of one, by hand. It's none for any other term.
fn untied(form: Plain) -> Plain? {
  match form {
    :apply(callee, :function(body)) => {
      is_knot = callee == :function(:apply(:bound(0), :bound(0))) or callee == :function(body)
      if is_knot { with_argument(body, :function(body)) } else { none }
    }
    :first(whole) => if try untied(whole) is :pair(left, _) { left } else { none }
    :second(whole) => if try untied(whole) is :pair(_, right) { right } else { none }
    else => none
  }
}

// Whether `form` is the term, with each argument's name replaced by what it stands for.
fn SharingModel.is_quoted(self, form: Plain, term: Plain, turns: Turns) -> Bool {
  match (term, form) {
    (:free(name), _) if name.starts_with("#") => match @finished.get(name) {
      some(value) => @is_value(form, value, turns)
      none => {
        @is_quoted(form, @unstarted[name], turns)
          or (untied(form) is some(inside)
            and (turns == 0 or @is_quoted(inside, @unstarted[name], turns - 1)))
      }
    }
    (:function(a), :function(b)) | (:first(a), :first(b)) | (:second(a), :second(b)) => {
      @is_quoted(b, a, turns)
    }
    (:apply(a1, a2), :apply(b1, b2)) | (:pair(a1, a2), :pair(b1, b2)) => {
      @is_quoted(b1, a1, turns) and @is_quoted(b2, a2, turns)
    }
    else => form == term
  }
}

// Two values that differ, and the names of the parameters around them, with the outermost first.
pub data Pieces { left: ValueId, right: ValueId, parameters: List<Text> = [] }

// Compares from the outside in and from left to right, as far as the first difference. It skips
// two pieces that have one name or one value, and two values that it has met before.
pub fn SharingModel.difference(edit self, left: Str, right: Str) -> Pieces? {
  if left == right { none } else { @difference_inside(@outermost(left), @outermost(right)) }
}

fn SharingModel.difference_inside(edit self, left: ValueId, right: ValueId) -> Pieces? {
  if left == right or not @compared.add((left, right)) { return none }
  match (@values[left], @values[right]) {
    (:constant(a), :constant(b)) if a == b => none
    (:function(a), :function(b)) => {
      name = @new_name()
      @finished[name] = @keep(:unknown(name))
      parameter = Plain.free(name)
      inside =
        try @difference(@share(with_argument(a, parameter)), @share(with_argument(b, parameter)))
      Pieces { ..inside, parameters: [name] + inside.parameters }
    }
    (:pair(a1, a2), :pair(b1, b2)) => @difference(a1, b1) else @difference(a2, b2)
    (:applied(f, a), :applied(g, b)) => {
      inside = @difference_inside(f, g) else return @difference(a, b)
      if (inside.left, inside.right) == (f, g) { Pieces { left, right } } else { inside }
    }
    (:first(a), :first(b)) | (:second(a), :second(b)) => @difference_inside(a, b)
    else => Pieces { left, right }
  }
}

// Replaces the variables that are bound outside a piece with these names, the outermost first.
pub fn with_parameters(piece: Plain, names: [Text]) -> Plain {
  var term = piece
  for depth, name in names.reversed() { term = with_argument(term, :free(name), depth) }
  term
}
