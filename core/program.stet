// All of a job's code: the caller's definitions, which jobs share, and the job's own terms.

import siphash
import ./code { Block, Loader, Node, NodeId }
import ./folding { Folding }
import ./meaning { Plain, Rules, plain }
import ./primitive { Primitive }
import ./term { PartLimit, Term }
import ./trie { Trie }

pub data AlreadyDefined { name: Text }

AlreadyDefined is Shown {
  fn text(self) -> Text { "{@name} is already defined" }
}

pub data TooManyParts { name: Text, limit: PartLimit }

TooManyParts is Shown {
  fn text(self) -> Text { "{@name} has more than {@limit} parts" }
}

type Definition<C: Owned> {
  block: Block<C>,
  // The positions of the arguments that it waits for, in order. An ordinary definition has none.
  waits_for: List<Size>,
}
  claim are_rising(@waits_for)

// A copy shares all that it holds, and goes on sharing it when either one is added to.
pub type Library<C: Owned> {
  bodies: Trie<Frozen<Definition<C>>>,
  // Every name that a body uses and no parameter binds.
  globals: Trie<()>,
  // A hash of all the names in those two.
  fingerprint: u64 = 0,
}
  claim every name in @bodies.names() {
    if @bodies.at(name) is some(definition) {
      block = definition.block
      @covers(block) and block.source(root) is some(source) and source.around.size == 0
    }
  }

// Where a body starts in its block.
const root = NodeId(0)

pub fn Library.new() -> Library<C> { Library { bodies: Trie.new(), globals: Trie.new() } }

pub fn Library.define<C: Owned + Copy>(
  edit self,
  name: Str,
  take body: Term<C>,
  limit: PartLimit,
  waits_for: [Size] = [],
) {
  claim if (old self).body(name) is not none {
    fails AlreadyDefined
  } else if body.parts() > limit {
    fails TooManyParts
  } else {
    succeeds and identical(@body(name), some(body)) and @waits_just_for(name, waits_for)
  }

  claim if fails { identical(self, old self) }
  claim every other: Text { other == name or @defines_alike(old self, other) }

  if @defines(name) { fail AlreadyDefined { name } }

  // Counting comes before loading, which copies names and constants that may be large.
  if body.parts_within(limit) is none { fail TooManyParts { name, limit } }

  block = loaded(body)
  for global in block.globals {
    if @has_global(global) { continue }
    @globals.put(global, ())
    @fingerprint = mixed(@fingerprint, global)
  }

  @fingerprint = mixed(@fingerprint, name)

  var positions = waits_for.sorted()
  positions.dedup()
  @bodies.put(name, Frozen.of(Definition { block, waits_for: positions }))
}

pub fn Library.defines(self, name: Str) -> Bool { @bodies.get(name) is not none }

fn Library.has_global(self, name: Str) -> Bool { @globals.get(name) is not none }

// How much to add to a parameter's number, after that gave it a name that's taken.
//
// Fuel has paid for a job's own names, so it can pass those one by one. To get past the library's,
// it leaps to a number that's up to ten times as large. Nobody can define the names that it will
// land on, since defining them changes the fingerprint.
pub fn Library.stride(self, taken: Str, number: Int) -> Int {
  if not @has_global(taken) and not @defines(taken) { return 1 }
  choices = 9 * (number - 1) + 1  // So 1 is always followed by 2.
  1 + Int(mixed(@fingerprint, taken) % u64(choices))
}

fn mixed(hash: u64, name: Str) -> u64 { siphash.siphash13([0; 16], hash, name.bytes) }

fn loaded<C: Owned + Copy>(take body: Term<C>) -> Block<C> {
  claim result.is_loaded() and result.has(root, body, [])

  var block = Block<C>.new(), loader = Loader<C>.new()
  _ = loader.add(edit block, Frozen.of(body))
  spec started = block
  while not loader.is_done() {
    invariant loader.is_loading(block) and block.extends(started)

    loader.step(edit block)
  }

  block
}

// The term that a name is defined as.
pub spec fn Library.body(self, name: Text) -> Term<C>? {
  (try (try @bodies.at(name)).block.source(root)).term
}

// The positions that a name waits for.
pub spec fn Library.waits_for(self, name: Text) -> [Size] {
  claim are_rising(result)

  if @bodies.at(name) is some(definition) { definition.waits_for } else { [] }
}

pub spec fn Library.defines_none_of(self, names: [Text]) -> Bool {
  every name in names { @body(name) is none }
}

pub spec fn Library.waits_just_for(self, name: Text, positions: [Size]) -> Bool {
  every at: Size { @waits_for(name).has(at) == positions.has(at) }
}

pub spec fn Library.defines_alike(self, other: Library<C>, name: Text) -> Bool {
  identical(@body(name), other.body(name)) and @waits_for(name) == other.waits_for(name)
}

// A node in one of a job's blocks. Block 0 has the job's own terms, and the definitions are
// numbered from 1 as it meets them, so finding a node takes no longer however much is defined.
pub data CodeId { block: u32 = 0, node: NodeId }

// The code for one of this node's parts, which are in the same block.
pub fn CodeId.part(self, node: NodeId) -> CodeId { CodeId { block: @block, node } }

pub type Program<C: Owned> {
  pub readonly library: Library<C>,
  pub readonly folding: Folding,
  pub own: Block<C>,
  // The definitions that the job has met.
  linked: List<Frozen<Definition<C>>> = [],
}
  claim every definition in @linked { @library.covers(definition.block) }

pub fn Program.new(take library: Library<C>, take folding: Folding) -> Program<C> {
  claim result.is_loaded()

  Program { library, folding, own: Block.new() }
}

pub fn Program.node(self, id: CodeId) -> read Node<C> {
  claim if @is_loaded() { @is_node_of(result, id) }

  if id.block == 0 { @own.node(id.node) } else { @linked[id.block - 1].block.node(id.node) }
}

// The positions, in order, that the definition with this body waits for.
pub fn Program.waits_for(self, body: CodeId) -> [Size] {
  claim result == @awaited(body)

  @linked[body.block - 1].waits_for
}

pub data Function { parameter: Str, body: CodeId }

pub fn Program.function(self, id: CodeId) -> Function {
  :function(parameter, body) = @node(id) else panic("a function's cell is made from a function")
  Function { parameter, body: id.part(body) }
}

pub fn Program.global(self, id: CodeId) -> Str {
  :global(name) = @node(id) else panic("an unknown is made from a global name")
  name
}

// Whether a name that no parameter binds could turn up in a result.
pub fn Program.has_global(self, name: Str) -> Bool {
  @own.globals.has(name) or @library.has_global(name)
}

// Adds a definition to the job's code, and returns its body. It returns none for a name that isn't
// defined or is kept folded. A job asks once for each name.
pub fn Program.link(edit self, name: Str) -> CodeId? {
  claim (result is none) == (@folding.keeps_folded(name) or @library.body(name) is none)
  claim if result is some(id) {
    @library.body(name) is some(body)
      and identical(@meaning(id), plain(body, []))
      and @awaited(id) == @library.waits_for(name)
  }

  claim @follows(old self) and (result is not none or identical(self, old self))

  if not @folding.may_unfold(name) { return none }
  @linked.push(try @library.bodies.get(name))
  CodeId { block: u32(@linked.size), node: root }
}

// The rest is only for proofs.

pub spec fn are_rising(positions: [Size]) -> Bool {
  every j in 0..positions.size {
    every i in 0..j { positions[i] < positions[j] }
  }
}

// Whether a block is loaded, and the library knows of its global names.
spec fn Library.covers(self, block: Block<C>) -> Bool {
  block.is_loaded() and every name in block.globals { @globals.at(name) is not none }
}

pub fn Program.empty() -> Program<C> { Program.new(Library.new(), Folding {}) }

pub spec fn Program.rules<C: Primitive>(self) -> Rules<C> {
  Rules { library: @library, folding: @folding }
}

// The term that some code was loaded from. Code that doesn't exist is a variable that nothing
// binds.
pub spec fn Program.meaning(self, id: CodeId) -> Plain<C> {
  opaque

  found = if id.block == 0 {
    @own.source(id.node)
  } else {
    @linked.get(id.block - 1)?.block.source(id.node)
  }

  if found is some(source) { plain(source.term, source.around) } else { :bound(-1) }
}

// The positions that the definition with this code waits for.
pub spec fn Program.awaited(self, id: CodeId) -> [Size] {
  opaque

  if @linked.get(id.block - 1) is some(definition) { definition.waits_for } else { [] }
}

// Whether it's `earlier` with more code.
pub spec fn Program.extends(self, earlier: Program<C>) -> Bool {
  identical(@library, earlier.library)
    and identical(@folding, earlier.folding)
    and every id: CodeId {
      earlier.meaning(id) is :bound(-1) or identical(@meaning(id), earlier.meaning(id))
    }
    and every id: CodeId {
      earlier.awaited(id).size == 0 or @awaited(id) == earlier.awaited(id)
    }
}

// Whether it's `earlier`, but for the definitions that it has met since.
pub spec fn Program.follows(self, earlier: Program<C>) -> Bool {
  @extends(earlier) and identical(@own, earlier.own)
}

pub spec fn Program.is_loaded(self) -> Bool { @own.is_loaded() }

pub spec fn Program.is_global(self, name: Text) -> Bool {
  @own.globals.has(name) or @library.globals.at(name) is not none
}

pub spec fn Program.globals(self) -> [Text] { @library.globals_with(@own) }

spec fn Library.globals_with(self, own: Block<C>) -> [Text] {
  opaque

  claim every name: Text {
    result.has(name) == (own.globals.has(name) or @globals.at(name) is not none)
  }

  own.globals.keys() + @globals.names()
}

pub spec fn Program.is_node_of(self, node: Node<C>, id: CodeId) -> Bool {
  term = @meaning(id)
  match node {
    :local(position) => identical(term, :bound(position))
    :global(name) => identical(term, :global(name)) and @is_global(name)
    :constant(constant) => identical(term, :constant(constant))
    :function(_, body) => identical(term, :function(@meaning(id.part(body))))
    :apply(a, b) => identical(term, :apply(@meaning(id.part(a)), @meaning(id.part(b))))
    :pair(a, b) => identical(term, :pair(@meaning(id.part(a)), @meaning(id.part(b))))
    :first(a) => identical(term, :first(@meaning(id.part(a))))
    :second(a) => identical(term, :second(@meaning(id.part(a))))
  }
}

pub proof fn Program.grew<C: Primitive>(self, earlier: Program<C>) {
  require identical(self, Program { ..earlier, own: @own }), @own.extends(earlier.own)
  claim @extends(earlier)
}
