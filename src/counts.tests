import ./sample_finds { doubtful, sure }

// A whole period, and then its three stages.
const scale: List<Span> = [
  Span { older: 90, younger: 60 },
  Span { older: 90, younger: 80 },
  Span { older: 80, younger: 70 },
  Span { older: 70, younger: 60 },
]

fn count_one(finds: [Find]) -> List<Text> {
  count_genera([Genus { name: "Aus", finds }], scale)
    .map(count => "{count.certain} {count.doubtful} {count.range_through}")
}

test "a find counts in its own interval and in those that contain it" {
  expect count_one([sure(80, 70), sure(80, 70)]) == ["1 0 1", "0 0 0", "1 0 1", "0 0 0"]
}

test "a site dated to a broad interval or a range counts in none of its parts" {
  expect count_one([each(sure(90, 60), sure(90, 70))]) == ["1 0 1", "0 0 0", "0 0 0", "0 0 0"]
}

test "a genus ranges through a gap between sure finds" {
  expect count_one([sure(90, 80), sure(70, 60)]) == ["1 0 1", "1 0 1", "0 0 1", "1 0 1"]
}

test "a doubtful find is counted apart, and bridges no gap" {
  expect count_one([sure(90, 80), doubtful(70, 60)]) == ["1 0 1", "1 0 1", "0 0 0", "0 1 0"]
}

test "a certain range that only touches an interval doesn't count in it" {
  expect count_one([sure(100, 90), sure(90, 60)]) == ["1 0 1", "0 0 0", "0 0 0", "0 0 0"]
  expect count_one([sure(90, 60), sure(60, 50)]) == ["1 0 1", "0 0 0", "0 0 0", "0 0 0"]
}

test "genera are added up" {
  genera =
    [sure(90, 80), sure(70, 60), doubtful(70, 60)].map(find => Genus { name: "Aus", finds: [find] })
  expect count_genera(genera, scale)[0] == Count { certain: 2, doubtful: 1, range_through: 2 }
}
