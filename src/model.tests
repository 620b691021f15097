// A slow, plain model of the command's tables, which shares no code with it. It has four stages,
// and finds what's certain and what's possible by trying each stage that a site could lie in.

// Stage 0 is the oldest, and lasts from 40 to 30 million years ago.
pub table Age | text: Str      | first: Int | last: Int | is_interval: Bool {
  whole       | "Whole"        | 0          | 3         | true
  regional    | "Regional"     | 0          | 2         | true
  early       | "Early"        | 0          | 1         | true
  one         | "One"          | 0          | 0         | true
  two         | "Two"          | 1          | 1         | true
  late        | "Late"         | 2          | 3         | true
  three       | "Three"        | 2          | 2         | true
  four        | "Four"         | 3          | 3         | true
  middle      | "Two to Three" | 1          | 2         | false
  backward    | "Late to Two"  | 1          | 3         | false
}

// A find that counts. Its genus and its epithet are empty if it wasn't identified that far.
pub data Entry {
  age: Age,
  genus: Text,
  epithet: Text,
  is_sure: Bool,
  site: Text,
  written: Text,
  source: Text,
}

fn start_of(stage: Int) -> Int { 40 - 10 * stage }
fn Age.bounds(self) -> Text { "{start_of(@first)},{start_of(@last + 1)}" }

fn Age.is_inside(self, outer: Age) -> Bool {
  every stage in @first..=@last { outer.first <= stage <= outer.last }
}

// The stages are all as long, so a majority of the time is a majority of the stages.
fn Age.counts_in(self, interval: Age, by_majority: Bool) -> Bool {
  stages = [0, 1, 2, 3].filter(stage => @first <= stage <= @last)
  held = stages.count(stage => interval.first <= stage <= interval.last)
  if held == stages.size { return true }
  by_majority and 2 * held > stages.size and not interval.is_inside(self)
}

fn intervals() -> List<Age> { Age.all.filter(age => age.is_interval) }

pub fn intervals_csv() -> Text {
  "name,start_ma,end_ma\n"
    + intervals().reversed().map(age => "{age.text},{age.bounds()}\n").join("")
}

fn ages_of(entries: [Entry], genus: Str, only_sure: Bool) -> List<Age> {
  entries
    .filter(entry => entry.genus == genus and (entry.is_sure or not only_sure))
    .map(entry => entry.age)
}

// The boundaries that the genus crossed, wherever the sites lie. Boundary n is the start of stage
// n.
fn crossed(sure: [Age]) -> List<Int> {
  [1, 2, 3].filter(n => sure.any(age => age.last < n) and sure.any(age => age.first >= n))
}

// The certain first and last, and then the possible first and last.
fn appearance_ages(entries: [Entry], genus: Str) -> List<Age?> {
  sure = ages_of(entries, genus, true)
  all = ages_of(entries, genus, false)
  [
    sure.sorted_by(age => (age.last, age.last - age.first)).get(0).map(age => age),
    sure.sorted_by(age => (-age.first, age.last - age.first)).get(0).map(age => age),
    all.sorted_by(age => (age.first, age.last - age.first)).get(0).map(age => age),
    all.sorted_by(age => (-age.last, age.last - age.first)).get(0).map(age => age),
  ]
}

const genera: List<Text> = ["Aus", "Bus", "Cus"]

pub fn range_rows(entries: [Entry]) -> List<Text> {
  var rows = List<Text>()
  for genus in genera {
    sure = ages_of(entries, genus, true)
    all = ages_of(entries, genus, false)
    stages = [0, 1, 2, 3].filter(stage => all.any(age => age.first <= stage <= age.last))
    if stages.is_empty() { continue }

    boundaries = crossed(sure)
    certain = if boundaries.is_empty() {
      ","
    } else {
      "{start_of(boundaries[0])},{start_of(boundaries[boundaries.size - 1])}"
    }

    possible = "{start_of(stages[0])},{start_of(stages[stages.size - 1] + 1)}"
    named = appearance_ages(entries, genus)[..2].map(age => "{age?.text else ""}").join(",")
    rows.push("{genus},{named},{certain},{possible},{all.size},{all.size - sure.size}")
  }

  rows
}

pub fn appearance_rows(entries: [Entry]) -> List<Text> {
  labels: List<Text> = ["certain first", "certain last", "possible first", "possible last"]
  var rows = List<Text>()
  for genus in genera {
    for kind, age in appearance_ages(entries, genus) {
      for entry in entries {
        if entry.genus != genus or entry.age != age { continue }
        if kind < 2 and not entry.is_sure { continue }
        dating = "{entry.age.text},{entry.age.bounds()}"
        rows.push("{genus},{labels[kind]},{dating},{entry.site},{entry.written},{entry.source}")
      }
    }
  }

  rows
}

pub fn count_rows(entries: [Entry], by_majority: Bool) -> List<Text> {
  intervals().map(interval => {
    var certain = 0, doubtful = 0, range_through = 0
    for genus in genera {
      sure = ages_of(entries, genus, true)
      boundaries = crossed(sure)
      is_found = sure.any(age => age.counts_in(interval, by_majority))
      lived_through_a_stage = any stage in interval.first..=interval.last {
        boundaries.has(stage) and boundaries.has(stage + 1)
      }

      crossed_inside = boundaries.any(n => interval.first < n <= interval.last)

      if is_found { certain += 1 }
      if not is_found
          and ages_of(entries, genus, false).any(age => age.counts_in(interval, by_majority)) {
        doubtful += 1
      }

      if is_found or lived_through_a_stage or crossed_inside { range_through += 1 }
    }

    "{interval.text},{interval.bounds()},{certain},{doubtful},{range_through}"
  })
}

pub fn find_rows(entries: [Entry]) -> List<Text> {
  entries.map(entry => {
    place = "{entry.source},{entry.site},{entry.age.text},{entry.age.bounds()}"
    certainty = if entry.is_sure { "sure" } else { "doubtful" }
    "{place},{entry.written},{entry.genus},{entry.epithet},{certainty}"
  })
}
