// Counts the genera in each interval.
import ./finds { Find }
import ./ranges { Genus, Range }
import ./spans { Span }

// How much of a site's age an interval has to hold, for the site's finds to count in it.
pub type Share = whole | majority

fn Share.counts_in(self, age: Span, interval: Span) -> Bool {
  if age.is_within(interval) { return true }

  // A site is never assigned to a subdivision of its age, however much of the age that holds.
  self is :majority and age.is_mostly_within(interval) and not interval.is_within(age)
}

pub data Count {
  certain: Int = 0,        // genera with a sure find that counts in the interval
  doubtful: Int = 0,       // genera with finds that count in it, all of them doubtful
  range_through: Int = 0,  // the certain ones, and any whose certain range reaches into it
}

// Returns a count for each of the intervals.
pub fn count_genera(genera: [Genus], intervals: [Span], share: Share) -> List<Count> {
  claim result.size == intervals.size
  claim every at, interval in intervals {
    result[at].certain == genera.count(genus => is_surely_found(genus.finds, interval, share))
      and result[at].doubtful
        == genera.count(genus => is_only_doubtfully_found(genus.finds, interval, share))
  }

  claim every at, interval in intervals {
    result[at].range_through == genera.count(genus => is_present(genus.finds, interval, share))
  }

  var counts = List.filled(intervals.size, Count {})
  for done, genus in genera {
    invariant every at, interval in intervals {
      counts[at].range_through
        == genera[..done].count(other => is_present(other.finds, interval, share))
    }

    ages = Ages.of(genus.finds)
    certain_range = ranges.certain_range(genus.finds)
    prove every interval in intervals {
      is_bracketed(genus.finds, interval)
        == (certain_range is some(range) and reaches_into(range, interval))
    }

    spec before = counts
    for at, interval in intervals {
      invariant every i in 0..intervals.size {
        counts[i].range_through
          == before[i].range_through + Int(i < at and is_present(genus.finds, intervals[i], share))
      }

      counts[at].add(ages, certain_range, interval, share)
    }
  }

  counts
}

// The ages of a genus's finds. Every interval is tried against these, so each is kept just once,
// however many finds have it.
data Ages { sure: Set<Span> = Set(), doubtful: Set<Span> = Set() }

fn Ages.of(finds: [Find]) -> Ages {
  // Each find's age is there, as sure or doubtful as the find is, and no other age is.
  claim every find in finds {
    if find.is_doubtful { result.doubtful.has(find.span()) } else { result.sure.has(find.span()) }
  }

  claim every age in result.sure {
    any find in finds { not find.is_doubtful and find.span() == age }
  }

  claim every age in result.doubtful {
    any find in finds { find.is_doubtful and find.span() == age }
  }

  var ages = Ages {}
  for find in finds {
    if find.is_doubtful { ages.doubtful.add(find.span()) } else { ages.sure.add(find.span()) }
  }

  ages
}

fn Count.add(edit self, ages: Ages, certain_range: Range?, interval: Span, share: Share) {
  if ages.sure.any(age => share.counts_in(age, interval)) {
    @certain += 1
    @range_through += 1
    return
  }

  if ages.doubtful.any(age => share.counts_in(age, interval)) { @doubtful += 1 }
  if certain_range is some(range) and reaches_into(range, interval) { @range_through += 1 }
}

// Touching the interval's boundary isn't enough.
fn reaches_into(range: Range, interval: Span) -> Bool {
  range.older > interval.younger and range.younger < interval.older
}

spec fn is_dated_to(find: Find, interval: Span, share: Share) -> Bool {
  age = find.site.age.span
  match share {
    :whole => not (age.older > interval.older or age.younger < interval.younger)
    :majority =>
      2 * years_in_both(age, interval) > years_in_both(age, age) and not is_broader(age, interval)
  }
}

spec fn years_in_both(a: Span, b: Span) -> Int {
  max(min(a.older.units, b.older.units) - max(a.younger.units, b.younger.units), 0)
}

spec fn is_surely_found(finds: [Find], interval: Span, share: Share) -> Bool {
  any find in finds { is_dated_to(find, interval, share) and not find.is_doubtful }
}

spec fn is_only_doubtfully_found(finds: [Find], interval: Span, share: Share) -> Bool {
  (any find in finds { is_dated_to(find, interval, share) })
    and not is_surely_found(finds, interval, share)
}

spec fn is_present(finds: [Find], interval: Span, share: Share) -> Bool {
  is_surely_found(finds, interval, share) or is_bracketed(finds, interval)
}

// Part of the interval lies between two sure finds.
spec fn is_bracketed(finds: [Find], interval: Span) -> Bool {
  any early in finds {
    any late in finds {
      not early.is_doubtful
        and not late.is_doubtful
        and early.span().younger >= late.span().older
        and early.span().younger > interval.younger
        and late.span().older < interval.older
    }
  }
}

// Finds that are dated to a broad interval add nothing to any count of a subdivision: each genus
// may gain or lose any number of them, whether or not it has others.
pub proof fn broad_sites_change_no_subdivision(
  a: [Genus],
  b: [Genus],
  intervals: [Span],
  at: Size,
  share: Share,
) {
  require at < intervals.size, a.size == b.size
  require every i in 0..a.size {
    (every find in a[i].finds {
      b[i].finds.has(find) or is_broader(find.span(), intervals[at])
    })
      and (every find in b[i].finds {
        a[i].finds.has(find) or is_broader(find.span(), intervals[at])
      })
  }

  claim count_genera(a, intervals, share)[at] == count_genera(b, intervals, share)[at]

  interval = intervals[at]
  prove every i in 0..a.size {
    is_surely_found(a[i].finds, interval, share) == is_surely_found(b[i].finds, interval, share)
      and is_only_doubtfully_found(a[i].finds, interval, share)
        == is_only_doubtfully_found(b[i].finds, interval, share)
      and is_bracketed(a[i].finds, interval) == is_bracketed(b[i].finds, interval)
  }
}

spec fn is_broader(age: Span, interval: Span) -> Bool {
  age.older >= interval.older and age.younger <= interval.younger and age != interval
}

// One find is never counted as found, surely or doubtfully, in two intervals that share no time.
pub proof fn a_find_is_not_in_two_times(
  genus: Genus,
  intervals: [Span],
  early: Size,
  late: Size,
  share: Share,
) {
  require genus.finds.size == 1, early < intervals.size, late < intervals.size
  require intervals[early].younger >= intervals[late].older

  spec counts = count_genera([genus], intervals, share)
  claim counts[early].certain
      + counts[early].doubtful
      + counts[late].certain
      + counts[late].doubtful
    <= 1
}

pub proof fn majority_never_lowers_a_count(genera: [Genus], intervals: [Span], at: Size) {
  require at < intervals.size

  spec usual = count_genera(genera, intervals, :whole)[at]
  spec by_majority = count_genera(genera, intervals, :majority)[at]
  claim by_majority.certain >= usual.certain
  claim by_majority.range_through >= usual.range_through
}

// If `names` lists each genus that has a sure find in an interval once, that's how many are
// counted.
pub proof fn each_genus_counts_once(
  finds: [Find],
  intervals: [Span],
  at: Size,
  names: [Text],
  share: Share,
) {
  require at < intervals.size, names.all_distinct(name => name)
  require every name in names {
    any find in finds {
      find.genus() == name and not find.is_doubtful and is_dated_to(find, intervals[at], share)
    }
  }

  require every find in finds {
    if find.genus() is some(name)
        and not find.is_doubtful
        and is_dated_to(find, intervals[at], share) {
      names.has(name)
    }
  }

  claim count_genera(ranges.by_genus(finds), intervals, share)[at].certain == names.size

  genera = ranges.by_genus(finds)
  found = genera.filter(genus => is_surely_found(genus.finds, intervals[at], share))
  prove found.all_distinct(genus => genus.name)
  prove every genus in found { names.has(genus.name) }

  pigeonhole(found, genus => genus.name, names)
  pigeonhole(names, name => name, found.map(genus => genus.name))
}
