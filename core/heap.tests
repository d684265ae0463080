test "environments that share their tails agree with plain lists" (parents: List<u8>) {
  var heap = Heap<Int>.new()
  var envs: List<(EnvId, List<CellId>)> = [(empty_env, [])]
  for back in parents {
    (parent, arguments) = envs[envs.size - 1 - Int(back) % min(3, envs.size)]
    argument = heap.add(:parameter)
    envs.push((heap.bind(parent, argument), [argument] + arguments))
  }

  for (env, arguments) in envs {
    for position, argument in arguments { expect heap.look_up(env, u32(position)) == argument }
  }
}

// This would take 20 billion steps without the jumps.
test "every argument of a long environment is found quickly" {
  var heap = Heap<Int>.new(), env = empty_env
  for number in reverse 0..200_000 { env = heap.bind(env, CellId(u32(number))) }
  for position in 0..200_000 {
    expect heap.look_up(env, u32(position)) == CellId(u32(position))
  }
}

test "a collection frees what can't be reached, and its place is used again" {
  var heap = Heap<Int>.new()
  kept = heap.add(:constant(1))
  dropped = heap.add(:constant(2))
  dropped_env = heap.bind(empty_env, dropped)
  env = heap.bind(heap.bind(empty_env, kept), heap.add(:parameter))
  heap.collect(Roots { cells: [heap.add(:suspended(CodeId(0), env))] })

  expect heap.cell(heap.look_up(env, 1)) == :constant(1) and heap.is_free(dropped)
  expect heap.add(:parameter) == dropped and heap.bind(env, kept) == dropped_env
}
