// Terms in the form that the machine runs. A parameter is found by its position and not by its
// name, so nothing that the machine does can capture one.

import ./term { Term }

pub type CodeId = distinct u32

pub type Node<C: Owned> =
  | local(binders_between: u32)
  | global(Text)
  | constant(C)
  | function(parameter: Text, body: CodeId)
  | apply(function: CodeId, argument: CodeId)
  | pair(CodeId, CodeId)
  | first(CodeId)
  | second(CodeId)

pub type Program<C: Owned> {
  nodes: List<Node<C>> = [],
  // Every name that the code uses and no parameter binds.
  globals: Set<Text> = Set(),
}

pub fn Program.new() -> Program<C> { Program {} }

pub fn Program.node(self, id: CodeId) -> read Node<C> { @nodes[u32(id)] }

pub data Function { parameter: Str, body: CodeId }

pub fn Program.function(self, id: CodeId) -> Function {
  :function(parameter, body) = @node(id) else panic("a function's cell is made from a function")
  Function { parameter, body }
}

pub fn Program.global(self, id: CodeId) -> Str {
  :global(name) = @node(id) else panic("an unknown is made from a global name")
  name
}

pub fn Program.has_global(self, name: Str) -> Bool { @globals.has(name) }

type Task<C: Owned> = load(Frozen<Term<C>>, CodeId) | leave(parameter: Text)

// Adds terms to a Program, a node at a time. That lets a job charge fuel for it, which matters
// since a term that shares its parts can be exponentially larger than the memory it takes.
pub type Loader<C: Owned> {
  tasks: List<Task<C>> = [],
  // How many binders are around the next task, and the depths of those that have each name.
  depth: u32 = 0,
  binders: Map<Text, List<u32>> = Map(),
}

pub fn Loader.new() -> Loader<C> { Loader {} }

pub fn Loader.is_done(self) -> Bool { @tasks.is_empty() }

// Returns where the term will be once the loader is done.
pub fn Loader.add(edit self, edit program: Program<C>, take term: Frozen<Term<C>>) -> CodeId {
  id = CodeId(u32(program.nodes.size))
  program.nodes.push(:local(0))  // The task overwrites this.
  @tasks.push(:load(term, id))
  id
}

pub fn Loader.step<C: Owned + Copy>(edit self, edit program: Program<C>) {
  match @tasks.pop() else panic("only a loader that has work is stepped") {
    :load(term, id) => {
      node = @load(edit program, term.value)
      program.nodes[u32(id)] = node
    }
    :leave(parameter) => {
      _ = @binders.get_or_insert(parameter, []).pop()
      @depth -= 1
    }
  }
}

fn Loader.load<C: Owned + Copy>(edit self, edit program: Program<C>, term: Term<C>) -> Node<C> {
  match term {
    :name(name) => {
      if @binders.get(name) is some(depths) and depths.last() is some(depth) {
        return :local(@depth - depth)
      }

      program.globals.add(name)
      :global(name)
    }
    :constant(constant) => :constant(constant)
    :function(parameter, body) => {
      @depth += 1
      @binders.get_or_insert(parameter, []).push(@depth)
      @tasks.push(:leave(parameter))
      :function(parameter, @add(edit program, body))
    }
    :apply(callee, argument) => :apply(@add(edit program, callee), @add(edit program, argument))
    :pair(left, right) => :pair(@add(edit program, left), @add(edit program, right))
    :first(whole) => :first(@add(edit program, whole))
    :second(whole) => :second(@add(edit program, whole))
  }
}
