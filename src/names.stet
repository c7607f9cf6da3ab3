// Looks up a scenario's names, and refuses those that are repeated or unknown.

import ./scenario { Problem }

// The position of each name in a list of offices, approvals or the like.
pub type Names { noun: Text, indexes: Map<Text, Size>, pub readonly list: ProofOnly<List<Text>> }
  claim every name, index in @indexes { index < @list.size and @list[index] == name }

pub fn Names.of(noun: Str, names: [Text]) -> Names {
  claim if succeeds { result.list == names and are_distinct(names) }

  var indexes = Map<Text, Size>()
  for index, name in names {
    if indexes.has(name) {
      fail Problem { kind: :duplicate_name, message: "more than one {noun} is called '{name}'" }
    }

    indexes[name] = index
  }

  Names { noun, indexes, list: proof_only(names) }
}

pub fn Names.index_of(self, name: Str, owner: Str) -> Size {
  claim if succeeds { result < @list.size and @list[result] == name }

  @indexes.get(name)
    else fail Problem { kind: :unknown_name, message: "{owner} names an unknown {@noun}, '{name}'" }
}

pub spec fn are_distinct(names: [Text]) -> Bool {
  every i in 0..names.size {
    every j in 0..names.size { i == j or names[i] != names[j] }
  }
}
