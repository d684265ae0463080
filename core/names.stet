// A set of names that's free to copy, so a job can keep the one that it started with.

import ./trie { Trie }

pub type Names { members: Trie<()> }

pub fn Names.new() -> Names {
  claim every name: Text { not result.holds(name) }

  Names { members: Trie.new() }
}

// Copies that were made earlier don't get the name.
pub fn Names.add(edit self, name: Str) {
  claim every other: Text { @holds(other) == (other == name or (old self).holds(other)) }

  @members.put(name, ())
}

pub fn Names.has(self, name: Str) -> Bool {
  claim result == @holds(name)

  @members.get(name) is not none
}

// The rest is only for proofs.

pub spec fn Names.holds(self, name: Text) -> Bool { @members.at(name) is not none }
