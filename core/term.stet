// The terms that callers supply and get back, and how they're written.

// A name means the nearest parameter around it that has that name. If there's none it means the
// definition, and failing that it's an unknown.
//
// Parts are Frozen so that a result can use one many times and hold it once.
pub type Term<C: Owned> =
  | name(Text)
  | constant(C)
  | function(parameter: Text, body: Frozen<Term<C>>)
  | apply(function: Frozen<Term<C>>, argument: Frozen<Term<C>>)
  | pair(Frozen<Term<C>>, Frozen<Term<C>>)
  | first(Frozen<Term<C>>)
  | second(Frozen<Term<C>>)

// A number of parts.
pub type PartLimit = Int where it >= 0

// Counts its parts, or returns none if they're over the limit. It stops there, since a term that
// shares its parts can have exponentially many.
pub fn Term.parts_within(self, limit: PartLimit) -> Int? {
  claim if result is some(count) { count == @parts() and count <= limit } else { @parts() > limit }

  var counted = 0, pending: List<read Term<C>> = [self]
  while pending.pop() is some(term) {
    invariant 0 <= counted <= limit and counted + pending.sum(part => part.parts()) == @parts()
    decreases limit - counted

    if counted == limit { return none }
    counted += 1
    match term {
      :name(_) | :constant(_) => {}
      :function(_, a) | :first(a) | :second(a) => pending.push(a.value)
      :apply(a, b) | :pair(a, b) => {
        pending.push(a.value)
        pending.push(b.value)
      }
    }
  }

  counted
}

// Where a term stands, which decides whether it needs parentheses.
type Position = alone | function | argument

type Piece<C: Owned> = text(Text) | term(Frozen<Term<C>>, Position)

// Writes a term such as `\f. f (p.1, 2) x`. It keeps its own stack, since a result can be millions
// of levels deep.
Term<C: Owned + Copy + Shown> is Shown {
  fn text(self) -> Text {
    var out = "", pending: List<Piece<C>> = [:term(Frozen.of(self), :alone)]
    while pending.pop() is some(piece) {
      match piece {
        :text(text) => out.add(text)
        :term(term, position) => write(term.value, position, edit out, edit pending)
      }
    }

    out
  }
}

// Writes the start of a term, and pushes the rest with its last piece first.
fn write<C: Owned + Shown>(
  term: Term<C>,
  position: Position,
  edit out: Text,
  edit pending: List<Piece<C>>,
) {
  if needs_parentheses(term, position) {
    out.add("(")
    pending.push(:text(")"))
  }

  match term {
    :name(name) => out.add(name)
    :constant(constant) => out.add("{constant}")
    :function(parameter, body) => {
      out.add("\\{parameter}. ")
      pending.push(:term(body, :alone))
    }
    :apply(function, argument) => {
      pending.append([:term(argument, :argument), :text(" "), :term(function, :function)])
    }
    :pair(first, second) => {
      out.add("(")
      pending.append([:text(")"), :term(second, :alone), :text(", "), :term(first, :alone)])
    }
    :first(pair) => pending.append([:text(".1"), :term(pair, :argument)])
    :second(pair) => pending.append([:text(".2"), :term(pair, :argument)])
  }
}

fn needs_parentheses<C: Owned>(term: Term<C>, position: Position) -> Bool {
  match term {
    :function(_, _) => position is not :alone
    :apply(_, _) => position is :argument
    :name(_) | :constant(_) | :pair(_, _) | :first(_) | :second(_) => false
  }
}

// The rest is only for proofs.

// A shared part counts at each use.
pub spec fn Term.parts(self) -> Int {
  claim result >= 1

  match self {
    :name(_) | :constant(_) => 1
    :function(_, a) | :first(a) | :second(a) => 1 + a.parts()
    :apply(a, b) | :pair(a, b) => 1 + a.parts() + b.parts()
  }
}
