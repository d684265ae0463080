test "environments that share their tails agree with plain lists" (parents: List<u8>) {
  var heap = Heap<Int>.new()
  var envs: List<(EnvId, List<CellId>)> = [(empty_env, [])]
  for back in parents {
    (parent, arguments) = envs[envs.size - 1 - Int(back) % min(3, envs.size)]
    argument = heap.add(:parameter)
    envs.push((heap.bind(parent, argument), [argument] + arguments))
  }

  for (env, arguments) in envs {
    for position, argument in arguments { expect heap.look_up(env, u32(position)) == argument }
  }
}

// This would take 20 billion steps without the jumps.
test "every argument of a long environment is found quickly" {
  var heap = Heap<Int>.new(), env = empty_env
  for number in reverse 0..200_000 { env = heap.bind(env, CellId(u32(number))) }
  for position in 0..200_000 {
    expect heap.look_up(env, u32(position)) == CellId(u32(position))
  }
}
