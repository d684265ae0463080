import ../demo/syntax

// Loads a term, and lists what its names became, from left to right.
fn resolved(text: Str) -> Text {
  var program = Program<Int>.new(), loader = Loader<Int>.new()
  root = loader.add(edit program, Frozen.of(syntax.parse(text, word => word.to_int())))
  while not loader.is_done() { loader.step(edit program) }
  names_in(program, root).join(" ")
}

fn names_in(program: Program<Int>, id: CodeId) -> List<Text> {
  match program.node(id) {
    :local(index) => ["{index}"]
    :global(name) => if program.has_global(name) { [name] } else { ["unlisted"] }
    :constant(_) => []
    :function(_, part) | :first(part) | :second(part) => names_in(program, part)
    :apply(left, right) | :pair(left, right) => names_in(program, left) + names_in(program, right)
  }
}

test resolved {
  `\x. \y. x y z`               => "1 0 z"
  `\x. \x. x`                   => "0"
  `\x. (x, \x. \y. x) x`        => "0 1 0"
  `x (\x. x.1) x.2`             => "x 0 x"
  `\a. (\b. a b) 7 (\c. \d. a)` => "1 0 2"
}
