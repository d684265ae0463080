// Terms in the form that the machine runs. A parameter is found by its position and not by its
// name, so nothing that the machine does can capture one.

import ./term { Term }

pub type CodeId = distinct u32

pub type Node<C: Owned> =
  | local(binders_between: u32)
  | global(Text)
  | constant(C)
  | function(parameter: Text, body: CodeId)
  | apply(function: CodeId, argument: CodeId)
  | pair(CodeId, CodeId)
  | first(CodeId)
  | second(CodeId)

// Nodes whose ids run on from `start`.
pub type Block<C: Owned> {
  pub readonly start: CodeId,
  nodes: List<Node<C>> = [],
  // Every name that the nodes use and no parameter binds.
  pub readonly globals: Set<Text> = Set(),
}

pub fn Block.new() -> Block<C> { Block { start: CodeId(0) } }

// Returns an empty block whose ids come after this one's.
pub fn Block.next(self) -> Block<C> { Block { start: @end() } }

fn Block.end(self) -> CodeId { @start + CodeId(u32(@nodes.size)) }

pub fn Block.node(self, id: CodeId) -> read Node<C> { @nodes[u32(id - @start)] }

type Task<C: Owned> = load(Frozen<Term<C>>, CodeId) | leave(parameter: Text)

// Adds terms to a Block, a node at a time. That lets a job charge fuel for it, which matters
// since a term that shares its parts can be exponentially larger than the memory it takes.
pub type Loader<C: Owned> {
  tasks: List<Task<C>> = [],
  // How many binders are around the next task, and the depths of those that have each name.
  depth: u32 = 0,
  binders: Map<Text, List<u32>> = Map(),
}

pub fn Loader.new() -> Loader<C> { Loader {} }

pub fn Loader.is_done(self) -> Bool { @tasks.is_empty() }

// Returns where the term will be once the loader is done.
pub fn Loader.add(edit self, edit block: Block<C>, take term: Frozen<Term<C>>) -> CodeId {
  id = block.end()
  block.nodes.push(:local(0))  // The task overwrites this.
  @tasks.push(:load(term, id))
  id
}

pub fn Loader.step<C: Owned + Copy>(edit self, edit block: Block<C>) {
  match @tasks.pop() else panic("only a loader that has work is stepped") {
    :load(term, id) => {
      node = @load(edit block, term.value)
      block.nodes[u32(id - block.start)] = node
    }
    :leave(parameter) => {
      _ = @binders.get_or_insert(parameter, []).pop()
      @depth -= 1
    }
  }
}

fn Loader.load<C: Owned + Copy>(edit self, edit block: Block<C>, term: Term<C>) -> Node<C> {
  match term {
    :name(name) => {
      if @binders.get(name) is some(depths) and depths.last() is some(depth) {
        return :local(@depth - depth)
      }

      block.globals.add(name)
      :global(name)
    }
    :constant(constant) => :constant(constant)
    :function(parameter, body) => {
      @depth += 1
      @binders.get_or_insert(parameter, []).push(@depth)
      @tasks.push(:leave(parameter))
      :function(parameter, @add(edit block, body))
    }
    :apply(callee, argument) => :apply(@add(edit block, callee), @add(edit block, argument))
    :pair(left, right) => :pair(@add(edit block, left), @add(edit block, right))
    :first(whole) => :first(@add(edit block, whole))
    :second(whole) => :second(@add(edit block, whole))
  }
}
