import ./samples

fn read_one(raw: Str) -> Line {
  read_line("in", raw, Timescale.parse(samples.intervals_csv), taxa: none)
}

test "a line that could be read in two ways is taken by the earlier guess" {
  expect read_one("site Quarry #3 | Campanian") is :header(_)
  expect read_one("  Site") == :faulty_header(:bad_header)
  expect read_one("  Quarry #B | Campanian") == :faulty_header(:hidden_header)
  expect read_one("  Aus bus # from the Campanian") is :name(_, _)
  expect read_one("  T. rex # from the Campanian") == :faulty_header(:bad_name_or_header("T. rex"))
  expect read_one("  T. rex # worn") == :faulty_name("T. rex")
}
