// The caller's definitions, which jobs share.

import siphash
import ./code { Block, Loader, NodeId }
import ./term { PartLimit, Term }
import ./trie { Trie }

pub data AlreadyDefined { name: Text }

AlreadyDefined is Shown {
  fn text(self) -> Text { "{@name} is already defined" }
}

pub data TooManyParts { name: Text, limit: PartLimit }

TooManyParts is Shown {
  fn text(self) -> Text { "{@name} has more than {@limit} parts" }
}

pub type Definition<C: Owned> {
  pub readonly block: Block<C>,
  // The positions of the arguments that it waits for, in order. An ordinary definition has none.
  pub readonly waits_for: List<Size>,
}
  claim are_rising(@waits_for)

// A copy shares all that it holds, and goes on sharing it when either one is added to.
pub type Library<C: Owned> {
  bodies: Trie<Frozen<Definition<C>>>,
  // Every name that a body uses and no parameter binds.
  globals: Trie<()>,
  // A hash of all the names in those two.
  fingerprint: u64 = 0,
}
  claim every name in @bodies.names() {
    if @bodies.at(name) is some(definition) {
      block = definition.block
      @covers(block) and block.source(root) is some(source) and source.around.size == 0
    }
  }

// Where a body starts in its block.
pub const root = NodeId(0)

pub fn Library.new() -> Library<C> { Library { bodies: Trie.new(), globals: Trie.new() } }

pub fn Library.define<C: Owned + Copy>(
  edit self,
  name: Str,
  take body: Term<C>,
  limit: PartLimit,
  waits_for: [Size] = [],
) {
  claim if (old self).body(name) is not none {
    fails AlreadyDefined
  } else if body.parts() > limit {
    fails TooManyParts
  } else {
    succeeds and identical(@body(name), some(body)) and @waits_just_for(name, waits_for)
  }

  claim if fails { identical(self, old self) }
  claim every other: Text { other == name or @defines_alike(old self, other) }

  if @defines(name) { fail AlreadyDefined { name } }

  // Counting comes before loading, which copies names and constants that may be large.
  if body.parts_within(limit) is none { fail TooManyParts { name, limit } }

  block = loaded(body)
  for global in block.globals {
    if @has_global(global) { continue }
    @globals.put(global, ())
    @fingerprint = mixed(@fingerprint, global)
  }

  @fingerprint = mixed(@fingerprint, name)

  var positions = waits_for.sorted()
  positions.dedup()
  @bodies.put(name, Frozen.of(Definition { block, waits_for: positions }))
}

pub fn Library.definition(self, name: Str) -> Frozen<Definition<C>>? { @bodies.get(name) }

pub fn Library.defines(self, name: Str) -> Bool { @bodies.get(name) is not none }

pub fn Library.has_global(self, name: Str) -> Bool { @globals.get(name) is not none }

// A hash of a name, which changes whenever anything more is defined.
pub fn Library.hash(self, name: Str) -> u64 { mixed(@fingerprint, name) }

fn mixed(hash: u64, name: Str) -> u64 { siphash.siphash13([0; 16], hash, name.bytes) }

fn loaded<C: Owned + Copy>(take body: Term<C>) -> Block<C> {
  claim result.is_loaded() and result.has(root, body, [])

  var block = Block<C>.new(), loader = Loader<C>.new()
  _ = loader.add(edit block, Frozen.of(body))
  spec started = block
  while not loader.is_done() {
    invariant loader.is_loading(block) and block.extends(started)

    loader.step(edit block)
  }

  block
}

// The rest is only for proofs.

// The term that a name is defined as.
pub spec fn Library.body(self, name: Text) -> Term<C>? {
  (try (try @bodies.at(name)).block.source(root)).term
}

// The positions that a name waits for.
pub spec fn Library.waits_for(self, name: Text) -> [Size] {
  claim are_rising(result)

  if @bodies.at(name) is some(definition) { definition.waits_for } else { [] }
}

pub spec fn Library.defines_none_of(self, names: [Text]) -> Bool {
  every name in names { @body(name) is none }
}

pub spec fn Library.waits_just_for(self, name: Text, positions: [Size]) -> Bool {
  every at: Size { @waits_for(name).has(at) == positions.has(at) }
}

pub spec fn Library.defines_alike(self, other: Library<C>, name: Text) -> Bool {
  identical(@body(name), other.body(name)) and @waits_for(name) == other.waits_for(name)
}

pub spec fn are_rising(positions: [Size]) -> Bool {
  every j in 0..positions.size {
    every i in 0..j { positions[i] < positions[j] }
  }
}

// Whether a block is loaded, and the library knows of its global names.
pub spec fn Library.covers(self, block: Block<C>) -> Bool {
  block.is_loaded() and every name in block.globals { @globals.at(name) is not none }
}

pub spec fn Library.is_global(self, name: Text) -> Bool { @globals.at(name) is not none }

pub spec fn Library.globals_with(self, own: Block<C>) -> [Text] {
  opaque

  claim every name: Text {
    result.has(name) == (own.globals.has(name) or @globals.at(name) is not none)
  }

  own.globals.keys() + @globals.names()
}
