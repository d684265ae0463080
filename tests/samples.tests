// Random terms that have plenty to reduce. Their few names clash often, with each other, with the
// definitions and with the names that renaming makes.

import normalize { Definitions, Term, Unfolding }
import random
import ./constants { Constant, parsed }
import ./model { Model, plain }

const names: List<Text> = ["x", "y", "x1", "d", "e"]

pub type Sampler { rng: random.Rng, has_waiting: Bool, last_label: Int = 0 }

// With `has_waiting`, most definitions wait for arguments, and terms call them often.
pub fn Sampler.new(seed: u32, has_waiting: Bool = false) -> Sampler {
  Sampler { rng: random.new(seed), has_waiting }
}

pub fn Sampler.below(edit self, limit: Int) -> Int { @rng.below(limit) }

// Each tick has its own label. It's negative inside a function, where a tick is a new argument in
// each call, and positive where it's a single argument.
pub fn Sampler.text(edit self, depth: Int, in_function: Bool = false) -> Text {
  name = names[@below(names.size)]
  if depth == 0 {
    return if @below(4) == 0 { "{@below(2)}" } else { name }
  }

  kind = @below(if @has_waiting { 22 } else { 16 })
  a = @text(depth - 1, in_function or kind < 3)
  b = @text(@below(depth), in_function)
  @last_label += 1
  tick = "tick{if in_function { -@last_label } else { @last_label }}"
  match kind {
    0..=2 => "(\\{name}. {a})"
    3..=5 => "(let {name} = {tick} {b}; {a})"
    6 => "({a} {b})"
    7 => "({name} ({tick} {a}))"
    8 => "({name} {a} {b})"
    9 => "({tick} {a}, {b})"
    10 => "{a}.{1 + @below(2)}"
    11 => "({a}, {b}).{1 + @below(2)}"
    12 => "(add {a} {b})"
    13 => "(if {@text(0)} ({tick} {a}) {b})"
    14 => "(succ {a})"
    15 => "(fold {b} {a} (succ (succ {@text(0)})))"
    16..=18 => "({@definition()} ({tick} {a}))"
    19 | 20 => "({@definition()} ({tick} {b}) {a})"
    else => "({@definition()} {@below(2)} {a} ({tick} {b}))"
  }
}

fn Sampler.definition(edit self) -> Text {
  if @below(2) == 0 { "d" } else { "e" }
}

// Positions for a definition to wait for. They may repeat, or be out of order.
pub fn Sampler.positions(edit self) -> List<Size> {
  if @has_waiting { List.filled_by(@below(4), _ => Size(@below(1 + @below(3)))) } else { [] }
}

// The same definitions, for the package and for the model.
pub data World { definitions: Definitions<Constant>, unfold: Unfolding, model: Model }

// With `is_watched`, each definition begins with a tick, which shows whether it was evaluated.
pub fn Sampler.world(edit self, is_watched: Bool = false) -> World {
  var definitions = Definitions<Constant>.new(), model = Model { definitions: Map() }
  var open = Set<Text>(), folded = Set<Text>()
  for name in ["d", "e"] {
    text = @text(@below(3))
    @last_label += 1
    body = parsed(if is_watched { "tick{@last_label} {text}" } else { text })
    waits_for = @positions()
    definitions.define(name, body, waits_for: waits_for)
    if @below(3) == 0 {
      folded.add(name)
    } else {
      open.add(name)
      model.definitions[name] = plain(body)
      if not waits_for.is_empty() { model.waits_for[name] = waits_for }
    }
  }

  World { definitions, unfold: if @below(2) == 0 { :only(open) } else { :except(folded) }, model }
}

pub fn Sampler.term(edit self) -> Term<Constant> { parsed(@text(2 + @below(5))) }

pub fn Sampler.function_of(edit self, body: Term<Constant>) -> Term<Constant> {
  :function(names[@below(names.size)], Frozen.of(body))
}

// Returns a term with one piece replaced or turned around, which may or may not change its meaning.
pub fn Sampler.nearly(edit self, term: Term<Constant>) -> Term<Constant> {
  is_left = @below(2) == 0
  stops_here = @below(8) == 0
  match term {
    :name(_) | :constant(_) => if is_left { term } else { parsed(@text(0)) }
    :function(_, body) if stops_here => :function(names[@below(names.size)], body)
    :function(parameter, body) => :function(parameter, @nearly_part(body))
    :apply(a, b) if stops_here => :pair(a, b)
    :apply(a, b) => if is_left { :apply(@nearly_part(a), b) } else { :apply(a, @nearly_part(b)) }
    :pair(a, b) if stops_here => :pair(b, a)
    :pair(a, b) => if is_left { :pair(@nearly_part(a), b) } else { :pair(a, @nearly_part(b)) }
    :first(a) => if stops_here { :second(a) } else { :first(@nearly_part(a)) }
    :second(a) => if stops_here { :first(a) } else { :second(@nearly_part(a)) }
  }
}

fn Sampler.nearly_part(edit self, part: Frozen<Term<Constant>>) -> Frozen<Term<Constant>> {
  Frozen.of(@nearly(part.value))
}

// The rest draws knots, which are values that contain themselves. Their names clash with those
// that an outermost form gives its knots.
const knot_names: List<Text> = ["self", "self1", "x"]

// Goes some way into one of the definitions, as `d.2.1` does.
fn Sampler.path(edit self, longest: Int) -> Text {
  var path = @definition()
  for _ in 0..=@below(longest) { path = "{path}.{1 + @below(2)}" }
  path
}

fn Sampler.knot(edit self, depth: Int) -> Text {
  name = knot_names[@below(knot_names.size)]
  if depth == 0 {
    return if @below(4) == 0 { name } else { @path(2) }
  }

  a = @knot(depth - 1)
  b = @knot(@below(depth))
  @last_label += 1
  match @below(8) {
    0..=2 => "({a}, {b})"
    3 => "(tick{@last_label} {b}, {a})"
    4 => "(\\{name}. {a}, {b})"
    5 => "({b}, \\{name}. {a})"
    6 => "(let {name} = {b}; ({a}, \\self. {name}))"
    else => "(succ {a}, {b})"
  }
}

// Changes the paths into d and e to go into their twins.
pub fn twin(text: Str) -> Text { text.replace("d.", "d2.").replace("e.", "e2.") }

// Defines d and e, whose parts are mostly each other's parts. Their twins are the same, or nearly.
pub fn Sampler.knotted_world(edit self) -> World {
  var definitions = Definitions<Constant>.new(), model = Model { definitions: Map() }
  for name in ["d", "e"] {
    text = "({@knot(1 + @below(2))}, {@knot(1 + @below(2))})"
    for (title, body) in [("{name}", parsed(text)), ("{name}2", @nearly(parsed(twin(text))))] {
      definitions.define(title, body)
      model.definitions[title] = plain(body)
    }
  }

  World { definitions, unfold: :all, model }
}

// A sum that's stuck. It evaluates some parts of a knotted world, which ties them, and keeps them.
pub fn Sampler.knotted_text(edit self) -> Text {
  var text = @path(5)
  for _ in 0..@below(5) { text = "add {@path(5)} ({text})" }
  text
}

// Defines records that hold each other at random, in every kind of value. The text is a sum that's
// stuck, which follows every link and keeps every record.
pub fn Sampler.linked_world(edit self, count: Int) -> (World, Text) {
  var definitions = Definitions<Constant>.new(), model = Model { definitions: Map() }, text = "0"

  // Links that can't go far back make many small groups, and not one large one.
  (back, ahead) = (@below(@below(count) + 1), @below(@below(count) + 1))
  for n in 0..count {
    var lets = ""
    for name in ["x", "y", "self"] {
      target = (n - back + @below(back + ahead + 1)).clamp(0, count - 1)
      lets.add("let {name} = record{target}.2; ")
    }

    value = match @below(6) {
      0 => "(x, (y, self))"
      1 => `\x. (x, (y, self))`
      2 => `(x, \self. (self, y))`
      3 => "(succ x y).{1 + @below(2)}"
      4 if n > 0 => "record{@below(n)}.2 x"
      else => "succ x y self"
    }

    body = parsed("{lets}(add x (add y self), {value})")
    definitions.define("record{n}", body)
    model.definitions["record{n}"] = plain(body)
    text = "add record{n}.1 (add record{n}.2 ({text}))"
  }

  (World { definitions, unfold: :all, model }, text)
}
