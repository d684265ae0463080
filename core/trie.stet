// A map from names that's free to copy. Copies share their entries, and a change copies only the
// path to the one that it touches, which is logarithmic in their number.

import siphash

// Each level has one entry, and divides the others by the next digit of their hashes.
const base = 16

pub type Trie<V: Owned + Copy> { root: Frozen<Entry<V>>? = none }

type Entry<V: Owned + Copy> {
  // The digits of the name's hash that weren't used to get here.
  digits: u64,
  // It's Frozen so that copying a path doesn't copy its names, which may be long.
  name: Frozen<Text>,
  item: V,
  below: [Trie<V>; base],
}

pub fn Trie.new() -> Trie<V> {
  claim every name: Text { result.at(name) is none }

  Trie {}
}

pub fn Trie.get(self, name: Str) -> V? {
  claim identical(result, @at(name))

  @find(name, hash(name))
}

fn Trie.find(self, name: Str, digits: u64) -> V? {
  claim identical(result, @along(name, digits))

  entry = try @root
  if entry.digits == digits and entry.name.value == name { return entry.item }
  entry.below[digits % base].find(name, digits / base)
}

pub fn Trie.put(edit self, name: Str, item: V) {
  claim every other: Text {
    identical(@at(other), if other == name { some(item) } else { (old self).at(other) })
  }

  @insert(name, hash(name), item)
}

fn Trie.insert(edit self, name: Str, digits: u64, item: V) {
  claim every other: Text {
    every path: u64 {
      identical(
        @along(other, path),
        if other == name and path == digits { some(item) } else { (old self).along(other, path) },
      )
    }
  }

  edit root = @root else {
    @root = Frozen.of(Entry { digits, name: Frozen.of(name), item, below: [Trie<V> {}; base] })
    return
  }

  root.edit_value(entry => {
    if entry.digits == digits and entry.name.value == name {
      entry.item = item
    } else {
      entry.below[digits % base].insert(name, digits / base, item)
    }
  })
}

// The key needn't be secret, since names that make a path long take exponential work to find.
fn hash(name: Str) -> u64 { siphash.siphash13([0; 16], 0, name.bytes) }

// The rest is only for proofs.

pub spec fn Trie.at(self, name: Text) -> V? {
  if name.size <= Size.max_items() { @along(name, hash(name)) } else { none }
}

spec fn Trie.along(self, name: Text, digits: u64) -> V? {
  entry = try @root
  if entry.digits == digits and entry.name.value == name { return entry.item }
  entry.below[digits % base].along(name, digits / base)
}

pub spec fn Trie.names(self) -> [Text] {
  opaque

  claim every name: Text { result.has(name) == (@at(name) is not none) }

  @stored().filter(name => @at(name) is not none)
}

spec fn Trie.stored(self) -> [Text] {
  claim every name: Text {
    every digits: u64 { @along(name, digits) is none or result.has(name) }
  }

  entry = @root else return []
  [entry.name.value] + entry.below.flat_map(trie => trie.stored())
}
