import ../tests/constants { Constant }
import ./code { NodeId }

test "environments that share their tails agree with plain lists" (parents: List<u8>) {
  var heap = Heap<Constant>.new()
  var envs: List<(EnvId, List<CellId>)> = [(empty_env, [])]
  for back in parents {
    (parent, arguments) = envs[envs.size - 1 - Int(back) % min(3, envs.size)]
    argument = heap.add(:parameter(none))
    envs.push((heap.bind(parent, argument), [argument] + arguments))
  }

  for (env, arguments) in envs {
    for position, argument in arguments { expect heap.look_up(env, u32(position)) == argument }
  }
}

// This would take 20 billion steps without the jumps.
test "every argument of a long environment is found quickly" {
  var heap = Heap<Constant>.new(), env = empty_env
  for number in reverse 0..200_000 { env = heap.bind(env, CellId(u32(number))) }
  for position in 0..200_000 {
    expect heap.look_up(env, u32(position)) == CellId(u32(position))
  }
}

test "a collection frees what can't be reached, and its place is used again" {
  var heap = Heap<Constant>.new()
  kept = heap.add(:constant(:number(1)))
  dropped = heap.add(:constant(:number(2)))
  dropped_env = heap.bind(empty_env, dropped)
  env = heap.bind(heap.bind(empty_env, kept), heap.add(:parameter(none)))
  heap.collect(Roots { cells: [heap.add(:suspended(CodeId { node: NodeId(0) }, env))] })

  expect heap.cell(heap.look_up(env, 1)) == :constant(:number(1)) and heap.is_free(dropped)
  expect heap.add(:parameter(none)) == dropped and heap.bind(env, kept) == dropped_env
}

type Place = cell(CellId) | env(EnvId)

// Each number picks one of the cells or environments that are in use.
type Change = pair(u8, u8) | function(u8) | bind(u8, u8) | collect(u8, u8)

test "a collection keeps what its roots lead to, and nothing else" (changes: List<Change>) {
  var heap = Heap<Constant>.new(), links = Map<Place, List<Place>>()
  var cells: List<CellId> = [heap.add(:parameter(none))], envs: List<EnvId> = [empty_env]
  for change in changes {
    match change {
      :pair(a, b) => {
        (left, right) = (picked(cells, a), picked(cells, b))
        cell = heap.add(:pair(left, right))
        links[:cell(cell)] = [:cell(left), :cell(right)]
        cells.push(cell)
      }
      :function(a) => {
        cell = heap.add(:function(CodeId { node: NodeId(0) }, picked(envs, a)))
        links[:cell(cell)] = [:env(picked(envs, a))]
        cells.push(cell)
      }
      :bind(a, b) => {
        env = heap.bind(picked(envs, a), picked(cells, b))
        links[:env(env)] = [:env(picked(envs, a)), :cell(picked(cells, b))]
        envs.push(env)
      }
      :collect(a, b) => {
        (cell, env) = (picked(cells, a), picked(envs, b))
        heap.collect(Roots { cells: [cell], envs: [env] })
        kept = led_to([:cell(cell), :env(env), :env(empty_env)], links)
        expect cells.all(id => heap.is_free(id) != kept.has(:cell(id)))
        expect envs.all(id => heap.has_env(id) == kept.has(:env(id)))
        cells.retain(id => kept.has(:cell(id)))
        envs.retain(id => kept.has(:env(id)))
      }
    }
  }
}

// Small numbers pick the newest.
fn picked<T: Copy>(items: [T], number: u8) -> T { items[items.size - 1 - Int(number) % items.size] }

fn led_to(roots: [Place], links: Map<Place, List<Place>>) -> Set<Place> {
  var found = Set<Place>(), pending = copy roots
  while pending.pop() is some(place) {
    if found.add(place) and links.get(place) is some(parts) { pending.extend(parts) }
  }

  found
}
