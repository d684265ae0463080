// All of a job's code: the caller's definitions, which jobs share, and the job's own terms.

import ./code { Block, CodeId, Loader, Node }
import ./meaning { Plain, Rules, plain }
import ./primitive { Primitive }
import ./term { Term }

pub data AlreadyDefined { name: Text }

AlreadyDefined is Shown {
  fn text(self) -> Text { "{@name} is already defined" }
}

pub type Library<C: Owned> { block: Block<C>, bodies: Map<Text, CodeId> }
  claim @block.is_loaded()
  claim every _, id in @bodies {
    @block.source(id) is some(source) and source.around.size == 0
  }

pub fn Library.new() -> Library<C> { Library { block: Block.new(), bodies: Map() } }

pub fn Library.define<C: Owned + Copy>(edit self, name: Str, take body: Term<C>) {
  claim fails == ((old self).body(name) is not none)
  claim identical(@body(name), (old self).body(name) else body)
  claim every other: Text {
    other == name or identical(@body(other), (old self).body(other))
  }

  if @bodies.has(name) { fail AlreadyDefined { name } }

  var loader = Loader<C>.new()
  @bodies[name] = loader.add(edit @block, Frozen.of(body))
  spec started = @block
  while not loader.is_done() {
    invariant loader.is_loading(@block) and @block.extends(started)

    loader.step(edit @block)
  }
}

// The term that a name is defined as.
pub spec fn Library.body(self, name: Text) -> Term<C>? {
  (try @block.source(try @bodies.get(name))).term
}

// Which definitions a job may replace with their bodies. The others are treated as unknowns.
pub type Unfolding = all | only(Set<Text>) | except(Set<Text>)

pub spec fn Unfolding.keeps_folded(self, name: Text) -> Bool {
  (self is :only(chosen) and not chosen.has(name)) or (self is :except(kept) and kept.has(name))
}

pub type Program<C: Owned> {
  pub readonly library: Frozen<Library<C>>,
  pub readonly unfolding: Unfolding,
  pub own: Block<C>,
}

pub fn Program.new(take library: Frozen<Library<C>>, take unfolding: Unfolding) -> Program<C> {
  claim result.is_loaded()

  own = library.block.next()
  Program { library, unfolding, own }
}

pub fn Program.node(self, id: CodeId) -> read Node<C> {
  claim if @is_loaded() { @is_node_of(result, @meaning(id)) } by { unfold @meaning(id) }

  if id < @own.start { @library.block.node(id) } else { @own.node(id) }
}

pub data Function { parameter: Str, body: CodeId }

pub fn Program.function(self, id: CodeId) -> Function {
  :function(parameter, body) = @node(id) else panic("a function's cell is made from a function")
  Function { parameter, body }
}

pub fn Program.global(self, id: CodeId) -> Str {
  :global(name) = @node(id) else panic("an unknown is made from a global name")
  name
}

// Whether a name that no parameter binds could turn up in a result.
pub fn Program.has_global(self, name: Str) -> Bool {
  @own.globals.has(name) or @library.block.globals.has(name)
}

// Returns what a global name unfolds to, or none if it stays as it is.
pub fn Program.unfold(self, name: Str) -> CodeId? {
  claim (result is none) == (@unfolding.keeps_folded(name) or @library.body(name) is none)
  claim if @is_in_order() and result is some(id) {
    @library.body(name) is some(body) and identical(@meaning(id), plain(body, []))
  }

  may_unfold = match @unfolding {
    :all => true
    :only(names) => names.has(name)
    :except(names) => not names.has(name)
  }

  if may_unfold { try @library.bodies.get(name) } else { none }
}

// The rest is only for proofs.

pub fn Program.empty() -> Program<C> { Program.new(Frozen.of(Library.new()), :all) }

pub spec fn Program.rules<C: Primitive>(self) -> Rules<C> {
  Rules { library: @library.value, unfolding: @unfolding }
}

// The term that some code was loaded from. Code that doesn't exist is a variable that nothing
// binds.
pub spec fn Program.meaning(self, id: CodeId) -> Plain<C> {
  opaque

  found = if id < @own.start { @library.block.source(id) } else { @own.source(id) }
  if found is some(source) { plain(source.term, source.around) } else { :bound(-1) }
}

// Whether it's `earlier` with more code of its own.
pub spec fn Program.extends<C: Primitive>(self, earlier: Program<C>) -> Bool {
  identical(@rules(), earlier.rules()) and every id: CodeId {
    earlier.meaning(id) is :bound(-1) or identical(@meaning(id), earlier.meaning(id))
  }
}

// Whether the job's own code comes after the library's.
pub spec fn Program.is_in_order(self) -> Bool {
  every id: CodeId { @library.block.source(id) is none or id < @own.start }
}

pub spec fn Program.is_loaded(self) -> Bool { @is_in_order() and @own.is_loaded() }

pub spec fn Program.is_global(self, name: Text) -> Bool {
  @own.globals.has(name) or @library.block.globals.has(name)
}

pub spec fn Program.globals(self) -> [Text] {
  opaque

  claim every name: Text { result.has(name) == @is_global(name) }

  @own.globals.keys() + @library.block.globals.keys()
}

pub spec fn Program.is_node_of(self, node: Node<C>, term: Plain<C>) -> Bool {
  match node {
    :local(position) => identical(term, :bound(position))
    :global(name) => identical(term, :global(name)) and @is_global(name)
    :constant(constant) => identical(term, :constant(constant))
    :function(_, body) => identical(term, :function(@meaning(body)))
    :apply(a, b) => identical(term, :apply(@meaning(a), @meaning(b)))
    :pair(a, b) => identical(term, :pair(@meaning(a), @meaning(b)))
    :first(a) => identical(term, :first(@meaning(a)))
    :second(a) => identical(term, :second(@meaning(a)))
  }
}

pub proof fn Program.grew<C: Primitive>(self, earlier: Program<C>) {
  require identical(@rules(), earlier.rules()), @own.extends(earlier.own)
  claim @extends(earlier)
}
