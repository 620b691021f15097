test "every version of a tree agrees with a plain map" (keys: List<u8>) {
  var tree = Tree.empty, map = Map<Int, Text>(), versions = List<(Tree, Map<Int, Text>)>()
  for at, key in keys {
    tree = tree.with_entry(key, "name {at}")
    map[key] = "name {at}"
    versions.push((tree, map))
  }

  for (version, expected) in versions {
    for key in 0..=256 { expect version.get(key) == expected.get(key) }
  }
}
