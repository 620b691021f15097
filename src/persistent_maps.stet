// A map from numbers to names that's never changed in place. Adding an entry gives a new version,
// which shares nearly all its memory with the old one, so many versions can be kept.

// It's a binary tree, with the key 0 at the top. Any other key's last bit chooses a side, and the
// rest is its key there. So 6, which is 110 in binary, is reached by going even, odd and odd.
pub type PersistentMap =
  | empty
  | node(name: Text?, even: Frozen<PersistentMap>, odd: Frozen<PersistentMap>)

// What `get` has to return, for claims.
pub spec fn PersistentMap.at(self, key: Int) -> Text? {
  :node(name, even, odd) = self else return none
  if key == 0 { name } else if key % 2 == 0 { even.at(key / 2) } else { odd.at(key / 2) }
}

pub fn PersistentMap.get(self, key: Size) -> Text? {
  claim result == @at(key)

  :node(name, even, odd) = self else return none
  if key == 0 { name } else if key % 2 == 0 { even.get(key / 2) } else { odd.get(key / 2) }
}

pub fn PersistentMap.with_entry(self, key: Size, name: Text) -> PersistentMap {
  claim every other: Size {
    result.at(other) == if other == key { name } else { @at(other) }
  }

  (top, even, odd): (Text?, Frozen<PersistentMap>, Frozen<PersistentMap>) = match self {
    :node(top, even, odd) => (top, even, odd)
    :empty => (none, Frozen.of(PersistentMap.empty), Frozen.of(PersistentMap.empty))
  }

  if key == 0 { return :node(name, even, odd) }
  if key % 2 == 0 {
    return :node(top, Frozen.of(even.with_entry(key / 2, name)), odd)
  }

  :node(top, even, Frozen.of(odd.with_entry(key / 2, name)))
}
