// Terms in the form that the machine runs. A parameter is found by its position and not by its
// name, so nothing that the machine does can capture one.

part proofs/code

import ./term { Term }

// A position in a Block.
pub type NodeId = distinct u32

pub type Node<C: Owned> =
  | local(binders_between: u32)
  | global(Text)
  | constant(C)
  | function(parameter: Text, body: NodeId)
  | apply(function: NodeId, argument: NodeId)
  | pair(NodeId, NodeId)
  | first(NodeId)
  | second(NodeId)

// The code of one definition, or of one job's terms. It refers to other blocks only by name.
pub type Block<C: Owned> {
  nodes: List<Node<C>> = [],
  // Every name that the nodes use and no parameter binds.
  pub readonly globals: Set<Text> = Set(),
  // What each node is loaded from.
  sources: ProofOnly<List<Source<C>>> = proof_only([]),
}
  claim @sources.size == @nodes.size
  claim every node in @nodes {
    if node is :global(name) { @globals.has(name) }
  }

// A piece of a term, and the parameters around it, with the nearest first.
pub spec data Source<C: Owned> { term: Term<C>, around: List<Text> }

pub fn Block.new() -> Block<C> { Block {} }

pub fn Block.node(self, id: NodeId) -> read Node<C> { @nodes[u32(id)] }

type Task<C: Owned> = load(Frozen<Term<C>>, NodeId) | leave(parameter: Text)

// Adds terms to a Block, a node at a time. That lets a job charge fuel for it, which matters
// since a term that shares its parts can be exponentially larger than the memory it takes.
pub type Loader<C: Owned> {
  tasks: List<Task<C>> = [],
  // How many binders are around the next task, and the depths of those that have each name.
  depth: u32 = 0,
  binders: Map<Text, List<u32>> = Map(),
}
  claim @depth == parameters(@tasks).size
  claim every name: Text {
    (@binders.get(name) else []) == depths_of(name, parameters(@tasks))
  }

pub fn Loader.new() -> Loader<C> { Loader {} }

pub fn Loader.is_done(self) -> Bool { @tasks.is_empty() }

// Returns where the term will be once the loader is done.
pub fn Loader.add(edit self, edit block: Block<C>, take term: Frozen<Term<C>>) -> NodeId {
  claim if (old self).is_loading(old block) { @is_loading(block) }
  claim block.extends(old block) and block.has(result, term.value, (old self).around())
  claim @around() == (old self).around() and not @is_done()

  id = NodeId(u32(block.nodes.size))
  block.nodes.push(:local(0))  // The task overwrites this.
  block.sources =
    proof_only(block.sources + [Source { term: term.value, around: parameters(@tasks) }])
  @tasks.push(:load(term, id))
  id
}

pub fn Loader.step<C: Owned + Copy>(edit self, edit block: Block<C>) {
  claim if (old self).is_loading(old block) { @is_loading(block) }
  claim block.extends(old block)

  match @tasks.pop() else panic("only a loader that has work is stepped") {
    :load(term, id) => {
      node = @load(edit block, term.value)
      block.nodes[u32(id)] = node
    }
    :leave(parameter) => {
      _ = @binders.get_or_insert(parameter, []).pop()
      @depth -= 1
    }
  }
}

fn Loader.load<C: Owned + Copy>(edit self, edit block: Block<C>, term: Term<C>) -> Node<C> {
  claim block.is_loaded_as(Source { term, around: (old self).around() }, result)

  match term {
    :name(name) => {
      if @binders.get(name) is some(depths) and depths.last() is some(depth) {
        return :local(@depth - depth)
      }

      block.globals.add(name)
      :global(name)
    }
    :constant(constant) => :constant(constant)
    :function(parameter, body) => {
      @depth += 1
      @binders.get_or_insert(parameter, []).push(@depth)
      @tasks.push(:leave(parameter))
      :function(parameter, @add(edit block, body))
    }
    :apply(callee, argument) => :apply(@add(edit block, callee), @add(edit block, argument))
    :pair(left, right) => :pair(@add(edit block, left), @add(edit block, right))
    :first(whole) => :first(@add(edit block, whole))
    :second(whole) => :second(@add(edit block, whole))
  }
}

// The rest is only for proofs.

pub spec fn Block.source(self, id: NodeId) -> Source<C>? { @sources.get(u32(id)) }

// Whether `id` is the place for a term that has these parameters around it.
pub spec fn Block.has(self, id: NodeId, term: Term<C>, around: [Text]) -> Bool {
  identical(@source(id), some(Source { term, around }))
}

// Whether a node says what its source does. A name is the nearest parameter that has it, if any.
spec fn Block.is_loaded_as(self, source: Source<C>, node: Node<C>) -> Bool {
  around = source.around
  match (source.term, node) {
    (:name(name), :local(position)) => around.find(name) is some(nearest) and position == nearest
    (:name(name), :global(global)) => global == name and not around.has(name)
    (:constant(a), :constant(b)) => identical(a, b)
    (:function(name, body), :function(parameter, id)) => {
      parameter == name and @has(id, body.value, [name] + around)
    }
    (:apply(a, b), :apply(left, right)) | (:pair(a, b), :pair(left, right)) => {
      @has(left, a.value, around) and @has(right, b.value, around)
    }
    (:first(a), :first(whole)) | (:second(a), :second(whole)) => @has(whole, a.value, around)
    else => false
  }
}

pub spec fn Block.is_loaded(self) -> Bool {
  every at, node in @nodes { @is_loaded_as(@sources[at], node) }
}

pub spec fn Block.extends(self, earlier: Block<C>) -> Bool {
  earlier.sources.size <= @sources.size
    and (every at, source in earlier.sources { identical(@sources[at], source) })
    and every name in earlier.globals { @globals.has(name) }
}

// The parameters around the next task, with the nearest first.
pub spec fn Loader.around(self) -> [Text] { parameters(@tasks) }

// Whether each of a block's nodes is loaded, or has a task that will load it.
pub spec fn Loader.is_loading(self, block: Block<C>) -> Bool {
  (every at, node in block.nodes {
    block.is_loaded_as(block.sources[at], node)
      or any task in @tasks { task is :load(_, id) and u32(id) == at }
  })
    and every at, task in @tasks {
      if task is :load(term, id) { block.has(id, term.value, parameters(@tasks[..at])) }
    }
}
