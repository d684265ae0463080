// A job's code: its own terms, and the definitions that it has met.

import ./code { Block, Node, NodeId }
import ./folding { Folding }
import ./library { Definition, Library, root }
import ./meaning { Plain, Rules, plain }
import ./primitive { Primitive }

// A node in one of a job's blocks. Block 0 has the job's own terms, and the definitions are
// numbered from 1 as it meets them, so finding a node takes no longer however much is defined.
pub data CodeId { block: u32 = 0, node: NodeId }

// The code for one of this node's parts, which are in the same block.
pub fn CodeId.part(self, node: NodeId) -> CodeId { CodeId { block: @block, node } }

pub type Program<C: Owned> {
  pub readonly library: Library<C>,
  pub readonly folding: Folding,
  pub own: Block<C>,
  // The definitions that the job has met.
  linked: List<Frozen<Definition<C>>> = [],
}
  claim every definition in @linked { @library.covers(definition.block) }

pub fn Program.new(take library: Library<C>, take folding: Folding) -> Program<C> {
  claim result.is_loaded()

  Program { library, folding, own: Block.new() }
}

pub fn Program.node(self, id: CodeId) -> read Node<C> {
  claim if @is_loaded() { @is_node_of(result, id) }

  if id.block == 0 { @own.node(id.node) } else { @linked[id.block - 1].block.node(id.node) }
}

// The positions, in order, that the definition with this body waits for.
pub fn Program.waits_for(self, body: CodeId) -> [Size] {
  claim result == @awaited(body)

  @linked[body.block - 1].waits_for
}

pub data Function { parameter: Str, body: CodeId }

pub fn Program.function(self, id: CodeId) -> Function {
  :function(parameter, body) = @node(id) else panic("a function's cell is made from a function")
  Function { parameter, body: id.part(body) }
}

pub fn Program.global(self, id: CodeId) -> Str {
  :global(name) = @node(id) else panic("an unknown is made from a global name")
  name
}

// Whether a name that no parameter binds could turn up in a result.
pub fn Program.has_global(self, name: Str) -> Bool {
  @own.globals.has(name) or @library.has_global(name)
}

// Adds a definition to the job's code, and returns its body. It returns none for a name that isn't
// defined or is kept folded. A job asks once for each name.
pub fn Program.link(edit self, name: Str) -> CodeId? {
  claim (result is none) == (@folding.keeps_folded(name) or @library.body(name) is none)
  claim if result is some(id) {
    @library.body(name) is some(body)
      and identical(@meaning(id), plain(body, []))
      and @awaited(id) == @library.waits_for(name)
  }

  claim @follows(old self) and (result is not none or identical(self, old self))

  if not @folding.may_unfold(name) { return none }
  @linked.push(try @library.definition(name))
  CodeId { block: u32(@linked.size), node: root }
}

// The rest is only for proofs.

pub fn Program.empty() -> Program<C> { Program.new(Library.new(), Folding {}) }

pub spec fn Program.rules<C: Primitive>(self) -> Rules<C> {
  Rules { library: @library, folding: @folding }
}

// The term that some code was loaded from.
pub spec fn Program.meaning(self, id: CodeId) -> Plain<C> {
  opaque

  found = if id.block == 0 {
    @own.source(id.node)
  } else {
    @linked.get(id.block - 1)?.block.source(id.node)
  }

  if found is some(source) { plain(source.term, source.around) } else { Plain.no_term() }
}

// The positions that the definition with this code waits for.
pub spec fn Program.awaited(self, id: CodeId) -> [Size] {
  opaque

  if @linked.get(id.block - 1) is some(definition) { definition.waits_for } else { [] }
}

// Whether it's `earlier` with more code.
pub spec fn Program.extends(self, earlier: Program<C>) -> Bool {
  identical(@library, earlier.library)
    and identical(@folding, earlier.folding)
    and every id: CodeId {
      identical(earlier.meaning(id), Plain<C>.no_term())
        or identical(@meaning(id), earlier.meaning(id))
    }
    and every id: CodeId {
      earlier.awaited(id).size == 0 or @awaited(id) == earlier.awaited(id)
    }
}

// Whether it's `earlier`, but for the definitions that it has met since.
pub spec fn Program.follows(self, earlier: Program<C>) -> Bool {
  @extends(earlier) and identical(@own, earlier.own)
}

pub spec fn Program.is_loaded(self) -> Bool { @own.is_loaded() }

pub spec fn Program.is_global(self, name: Text) -> Bool {
  @own.globals.has(name) or @library.is_global(name)
}

pub spec fn Program.globals(self) -> [Text] { @library.globals_with(@own) }

pub spec fn Program.is_node_of(self, node: Node<C>, id: CodeId) -> Bool {
  term = @meaning(id)
  match node {
    :local(position) => identical(term, :bound(position))
    :global(name) => identical(term, :global(name)) and @is_global(name)
    :constant(constant) => identical(term, :constant(constant))
    :function(_, body) => identical(term, :function(@meaning(id.part(body))))
    :apply(a, b) => identical(term, :apply(@meaning(id.part(a)), @meaning(id.part(b))))
    :pair(a, b) => identical(term, :pair(@meaning(id.part(a)), @meaning(id.part(b))))
    :first(a) => identical(term, :first(@meaning(id.part(a))))
    :second(a) => identical(term, :second(@meaning(id.part(a))))
  }
}

pub proof fn Program.grew<C: Primitive>(self, earlier: Program<C>) {
  require identical(self, Program { ..earlier, own: @own }), @own.extends(earlier.own)
  claim @extends(earlier)
}
