// Counts the genera in each interval.
import ./finds { Find }
import ./ranges { Genus, Range }
import ./spans { Span }

pub data Count {
  certain: Int = 0,        // genera with a sure find dated within the interval
  doubtful: Int = 0,       // genera with finds dated within it, all of them doubtful
  range_through: Int = 0,  // the certain ones, and any whose certain range reaches into it
}

// Returns a count for each of the intervals.
pub fn count_genera(genera: [Genus], intervals: [Span]) -> List<Count> {
  claim result.size == intervals.size
  claim every at, interval in intervals {
    result[at].certain == genera.count(genus => is_surely_found(genus.finds, interval))
      and result[at].doubtful
        == genera.count(genus => is_only_doubtfully_found(genus.finds, interval))
  }

  claim every at, interval in intervals {
    result[at].range_through == genera.count(
      genus => is_surely_found(genus.finds, interval) or is_bracketed(genus.finds, interval)
    )
  }

  var counts = List.filled(intervals.size, Count {})
  for genus in genera {
    certain_range = ranges.certain_range(genus.finds)
    for at, interval in intervals { counts[at].add(genus.finds, certain_range, interval) }
  }

  counts
}

fn Count.add(edit self, finds: [Find], certain_range: Range?, interval: Span) {
  if finds.any(find => not find.is_doubtful and find.span().is_within(interval)) {
    @certain += 1
    @range_through += 1
    return
  }

  if finds.any(find => find.span().is_within(interval)) { @doubtful += 1 }
  if certain_range is some(range) and reaches_into(range, interval) { @range_through += 1 }
}

// Touching the interval's boundary isn't enough.
fn reaches_into(range: Range, interval: Span) -> Bool {
  range.older > interval.younger and range.younger < interval.older
}

// No part of the site's age is outside the interval.
spec fn is_dated_to(find: Find, interval: Span) -> Bool {
  not (find.site.age.span.older > interval.older or find.site.age.span.younger < interval.younger)
}

spec fn is_surely_found(finds: [Find], interval: Span) -> Bool {
  any find in finds { is_dated_to(find, interval) and not find.is_doubtful }
}

spec fn is_only_doubtfully_found(finds: [Find], interval: Span) -> Bool {
  (any find in finds { is_dated_to(find, interval) }) and not is_surely_found(finds, interval)
}

// Part of the interval lies between two sure finds.
spec fn is_bracketed(finds: [Find], interval: Span) -> Bool {
  any early in finds {
    any late in finds {
      not early.is_doubtful
        and not late.is_doubtful
        and early.span().younger >= late.span().older
        and early.span().younger > interval.younger
        and late.span().older < interval.older
    }
  }
}

// However many finds are dated to a broad interval, they add nothing to any count of a subdivision.
pub proof fn broad_sites_count_in_no_subdivision(genera: [Genus], broad: Span, intervals: [Span]) {
  require every genus in genera {
    every find in genus.finds { find.span() == broad }
  }

  claim every at, interval in intervals {
    if interval.is_within(broad) and interval != broad {
      count_genera(genera, intervals)[at] == Count {}
    }
  }
}

// Nor do they when they're mixed with other finds: each genus may gain or lose any number of them.
pub proof fn broad_sites_change_no_subdivision(
  a: [Genus],
  b: [Genus],
  intervals: [Span],
  at: Size,
) {
  require at < intervals.size, a.size == b.size
  require every i in 0..a.size {
    (every find in a[i].finds {
      b[i].finds.has(find) or is_broader(find.span(), intervals[at])
    })
      and (every find in b[i].finds {
        a[i].finds.has(find) or is_broader(find.span(), intervals[at])
      })
  }

  claim count_genera(a, intervals)[at] == count_genera(b, intervals)[at]

  interval = intervals[at]
  prove every i in 0..a.size {
    is_surely_found(a[i].finds, interval) == is_surely_found(b[i].finds, interval)
      and is_only_doubtfully_found(a[i].finds, interval)
        == is_only_doubtfully_found(b[i].finds, interval)
      and is_bracketed(a[i].finds, interval) == is_bracketed(b[i].finds, interval)
  }
}

spec fn is_broader(age: Span, interval: Span) -> Bool {
  age.older >= interval.older and age.younger <= interval.younger and age != interval
}

// If `names` lists each genus that has a sure find in an interval once, that's how many are
// counted.
pub proof fn each_genus_counts_once(finds: [Find], intervals: [Span], at: Size, names: [Text]) {
  require at < intervals.size, names.all_distinct(name => name)
  require every name in names {
    any find in finds {
      find.genus() == name and not find.is_doubtful and is_dated_to(find, intervals[at])
    }
  }

  require every find in finds {
    if find.genus() is some(name) and not find.is_doubtful and is_dated_to(find, intervals[at]) {
      names.has(name)
    }
  }

  claim count_genera(ranges.by_genus(finds), intervals)[at].certain == names.size

  genera = ranges.by_genus(finds)
  found = genera.filter(genus => is_surely_found(genus.finds, intervals[at]))
  prove found.all_distinct(genus => genus.name)
  prove every genus in found { names.has(genus.name) }

  pigeonhole(found, genus => genus.name, names)
  pigeonhole(names, name => name, found.map(genus => genus.name))
}
