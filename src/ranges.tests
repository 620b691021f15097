import ./sample_finds { doubtful, sure }

fn record_lines(finds: [Find]) -> List<List<Int>> {
  Appearance.all.map(appearance => appearance.records(finds).map(find => find.line))
}

test "a doubtful find extends only the possible range" {
  finds = [sure(60, 50, 1), doubtful(100, 90, 2), sure(80, 70, 3), doubtful(10, 0, 4)]
  expect certain_range(finds) == Range { older: 70, younger: 60 }
  expect possible_range(finds) == Range { older: 100, younger: 0 }
  expect record_lines(finds) == [[3], [1], [2], [4]]
}

test "a broadly dated site extends only the possible range" {
  finds = [sure(100, 40, 1), sure(80, 70, 2), sure(60, 50, 3)]
  expect certain_range(finds) == Range { older: 70, younger: 60 }
  expect possible_range(finds) == Range { older: 100, younger: 40 }
  expect record_lines(finds) == [[2], [3], [1], [1]]
}

test "finds that could be of one age give appearances, but no certain range" {
  finds = [sure(100, 80, 1), sure(90, 70, 2)]
  expect certain_range(finds) is none and certain_range(finds[..1]) is none
  expect record_lines(finds) == [[1], [2], [1], [2]]
}

test "finds on both sides of a boundary are certain of just that moment" {
  expect certain_range([sure(80, 70), sure(70, 60)]) == Range { older: 70, younger: 70 }
}

test "a genus with only doubtful finds has nothing certain" {
  finds = [doubtful(80, 70, 1), doubtful(60, 50, 2)]
  expect certain_range(finds) is none
  expect record_lines(finds) == [[], [], [1], [2]]
}

test "a tie goes to the closer dating, and equal records are all listed" {
  expect record_lines([sure(100, 60, 1), sure(70, 60, 2), sure(70, 60, 3)])
    == [[2, 3], [2, 3], [1], [2, 3]]
  expect record_lines([sure(100, 60, 1), sure(100, 90, 2)]) == [[2], [2], [2], [1]]
}

test "genera are alphabetical, and higher groups are left out" {
  aus = sure(2, 1)
  bus = Find { ..aus, taxon: :genus("Bus") }
  expect by_genus([bus, Find { ..aus, taxon: :group("Aus") }, aus, bus])
    == [Genus { name: "Aus", finds: [aus] }, Genus { name: "Bus", finds: [bus, bus] }]
}
