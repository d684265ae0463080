test "a trie and its copies agree with plain maps" (changes: List<(u8, u8, Int)>) {
  var versions: List<(Trie<Int>, Map<Text, Int>)> = [(Trie.new(), Map())]
  for (from, key, value) in changes {
    var (trie, model) = versions[versions.size - 1 - from % min(versions.size, 3)]
    trie.put("{key}", value)
    model["{key}"] = value
    versions.push((trie, model))
  }

  for (trie, model) in versions {
    for key in 0..256 { expect trie.get("{key}") == model.get("{key}") }
  }
}

test "names that have one hash are kept apart" {
  var trie = Trie<Int>.new()
  for n in 0..40 { trie.insert("{n}", 12_345, n) }
  for n in 0..40 { expect trie.find("{n}", 12_345) == n }
  expect trie.find("40", 12_345) is none
}
