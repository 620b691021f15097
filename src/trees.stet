// A map from numbers to names. A changed one shares nearly all its memory with the original, so
// many versions can be kept.

// The key 0 is at the top. Any other key's last bit chooses a side, and the rest is its key there.
pub type Tree = empty | node(name: Text?, even: Frozen<Tree>, odd: Frozen<Tree>)

pub spec fn Tree.at(self, key: Int) -> Text? {
  :node(name, even, odd) = self else return none
  if key == 0 { name } else if key % 2 == 0 { even.at(key / 2) } else { odd.at(key / 2) }
}

pub fn Tree.get(self, key: Size) -> Text? {
  claim result == @at(key)

  :node(name, even, odd) = self else return none
  if key == 0 { name } else if key % 2 == 0 { even.get(key / 2) } else { odd.get(key / 2) }
}

pub fn Tree.with_entry(self, key: Size, name: Text) -> Tree {
  claim every other: Size {
    result.at(other) == if other == key { name } else { @at(other) }
  }

  (top, even, odd): (Text?, Frozen<Tree>, Frozen<Tree>) = match self {
    :node(top, even, odd) => (top, even, odd)
    :empty => (none, Frozen.of(Tree.empty), Frozen.of(Tree.empty))
  }

  if key == 0 { return :node(name, even, odd) }
  if key % 2 == 0 {
    return :node(top, Frozen.of(even.with_entry(key / 2, name)), odd)
  }

  :node(top, even, Frozen.of(odd.with_entry(key / 2, name)))
}
