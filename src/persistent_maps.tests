test "every version agrees with a plain map" (keys: List<u8>) {
  var latest = PersistentMap.empty
  var map = Map<Int, Text>()
  var versions = List<(PersistentMap, Map<Int, Text>)>()
  for at, key in keys {
    latest = latest.with_entry(key, "name {at}")
    map[key] = "name {at}"
    versions.push((latest, map))
  }

  for (version, expected) in versions {
    for key in 0..=256 { expect version.get(key) == expected.get(key) }
  }
}
