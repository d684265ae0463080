import ../demo/syntax

// Loads a term, and lists what its names became, from left to right.
fn resolved(text: Str) -> Text {
  var block = Block<Int>.new(), loader = Loader<Int>.new()
  root = loader.add(edit block, Frozen.of(syntax.parse(text, word => word.to_int())))
  while not loader.is_done() { loader.step(edit block) }
  names_in(block, root).join(" ")
}

fn names_in(block: Block<Int>, id: NodeId) -> List<Text> {
  match block.node(id) {
    :local(index) => ["{index}"]
    :global(name) => if block.globals.has(name) { [name] } else { ["unlisted"] }
    :constant(_) => []
    :function(_, part) | :first(part) | :second(part) => names_in(block, part)
    :apply(left, right) | :pair(left, right) => names_in(block, left) + names_in(block, right)
  }
}

test resolved {
  `\x. \y. x y z`               => "1 0 z"
  `\x. \x. x`                   => "0"
  `\x. (x, \x. \y. x) x`        => "0 1 0"
  `x (\x. x.1) x.2`             => "x 0 x"
  `\a. (\b. a b) 7 (\c. \d. a)` => "1 0 2"
}
