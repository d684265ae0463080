// Why a loader finds the nearest parameter that has a name.

part of code

// The functions that these tasks are inside, with the nearest first.
spec fn parameters<C: Owned>(tasks: [Task<C>]) -> [Text] {
  last = tasks.last() else return []
  outer = parameters(tasks[..tasks.size - 1])
  if last is :leave(parameter) { [parameter] + outer } else { outer }
}

// How deep each parameter with this name is, with the nearest last.
spec fn depths_of(name: Text, around: [Text]) -> [Int] {
  claim match around.find(name) {
    some(nearest) => result.last() == around.size - nearest
    none => result.size == 0
  }

  nearest = around.first() else return []
  depths_of(name, around[1..]) + if nearest == name { [around.size] } else { [] }
}
