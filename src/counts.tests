import ./sample_finds { doubtful, sure }
import ./spans { Ma }

// A whole period, and then its three stages.
const scale: List<Span> = [
  Span { older: 90, younger: 60 },
  Span { older: 90, younger: 80 },
  Span { older: 80, younger: 70 },
  Span { older: 70, younger: 60 },
]

fn count_one(finds: [Find], share: Share = :whole) -> List<Text> {
  count_genera([Genus { name: "Aus", finds }], scale, share)
    .map(count => "{count.certain} {count.doubtful} {count.range_through}")
}

test "a find counts in its own interval and in those that contain it" {
  expect count_one([sure(80, 70), sure(80, 70)]) == ["1 0 1", "0 0 0", "1 0 1", "0 0 0"]
}

test "a site dated to a broad interval or a range counts in none of its parts" {
  expect count_one([each(sure(90, 60), sure(90, 70))]) == ["1 0 1", "0 0 0", "0 0 0", "0 0 0"]
}

test "a genus ranges through a gap between sure finds" {
  expect count_one([sure(90, 80), sure(70, 60)]) == ["1 0 1", "1 0 1", "0 0 1", "1 0 1"]
}

test "a doubtful find is counted apart, and bridges no gap" {
  expect count_one([sure(90, 80), doubtful(70, 60)]) == ["1 0 1", "1 0 1", "0 0 0", "0 1 0"]
}

test "a certain range that only touches an interval doesn't count in it" {
  expect count_one([sure(100, 90), sure(90, 60)]) == ["1 0 1", "0 0 0", "0 0 0", "0 0 0"]
  expect count_one([sure(90, 60), sure(60, 50)]) == ["1 0 1", "0 0 0", "0 0 0", "0 0 0"]
}

test "genera are added up" {
  genera =
    [sure(90, 80), sure(70, 60), doubtful(70, 60)].map(find => Genus { name: "Aus", finds: [find] })
  expect count_genera(genera, scale, :whole)[0]
    == Count { certain: 2, doubtful: 1, range_through: 2 }
}

test "by majority, a find counts in each interval that holds over half of its age" {
  expect count_one([sure(83, 76)]) == ["1 0 1", "0 0 0", "0 0 0", "0 0 0"]
  expect count_one([sure(83, 76)], :majority) == ["1 0 1", "0 0 0", "1 0 1", "0 0 0"]
  expect count_one([doubtful(92, 85)], :majority) == ["0 1 0", "0 1 0", "0 0 0", "0 0 0"]
}

test "exactly half isn't a majority, and a year more is" {
  expect count_one([sure(82, 78)], :majority) == ["1 0 1", "0 0 0", "0 0 0", "0 0 0"]
  expect count_one([sure(82.000001, 78)], :majority) == ["1 0 1", "1 0 1", "0 0 0", "0 0 0"]
  expect count_one([sure(82, 77.999999)], :majority) == ["1 0 1", "0 0 0", "1 0 1", "0 0 0"]
}

test "a subdivision doesn't get a site even when it holds most of its age" {
  find = each(sure(81, 69), sure(80, 69), sure(81, 70), sure(80.000001, 70))
  expect count_one([find], :majority) == ["1 0 1", "0 0 0", "0 0 0", "0 0 0"]
}

test "by majority, a doubtful genus may become certain" {
  finds = [doubtful(80, 70), sure(83, 76)]
  expect count_one(finds)[2] == "0 1 0"
  expect count_one(finds, :majority)[2] == "1 0 1"
}

test "a majority is measured without overflow, up to the oldest date that can be read" {
  oldest = Ma.units(Int.max_value())
  genera = [Genus { name: "Aus", finds: [sure(oldest, 1)] }]
  intervals = [Span { older: oldest - 1, younger: 0 }, Span { older: 2, younger: 0 }]
  expect count_genera(genera, intervals, :majority).map(count => count.certain) == [1, 0]
}
