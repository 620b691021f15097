// Works out a genus's range in time from its finds.
import ./finds { Find }
import ./spans { Ma, Span }

// The time that a genus lived through. It's a single moment if the genus is only known to have
// crossed one boundary.
pub data Range { older: Ma, younger: Ma } where older >= younger

pub table Appearance | label: Str       | admits_doubt: Bool {
  certain_first      | "certain first"  | false
  certain_last       | "certain last"   | false
  possible_first     | "possible first" | true
  possible_last      | "possible last"  | true
}

fn Appearance.admits(self, find: Find) -> Bool { @admits_doubt or not find.is_doubtful }

// A site could lie anywhere in its age. So a certain appearance is judged by the end of that age
// that makes the range shortest, and a possible one by the end that makes it longest. Between two
// that tie, the more closely dated wins.
fn Appearance.prefers(self, a: Span, b: Span) -> Bool {
  match self {
    :certain_first => a.younger > b.younger or (a.younger == b.younger and a.older < b.older)
    :certain_last => a.older < b.older or (a.older == b.older and a.younger > b.younger)
    :possible_first => a.older > b.older or (a.older == b.older and a.younger > b.younger)
    :possible_last => a.younger < b.younger or (a.younger == b.younger and a.older < b.older)
  }
}

fn Appearance.age(self, finds: [Find]) -> Span? {
  claim (result is none) == every find in finds { not @admits(find) }
  claim if result is some(age) {
    any find in finds { @admits(find) and find.span() == age }
  }

  claim if result is some(age) {
    every find in finds { not (@admits(find) and @prefers(find.span(), age)) }
  }

  var best: Span? = none
  for find in finds {
    if not @admits(find) { continue }
    if best is some(age) and not @prefers(find.span(), age) { continue }
    best = find.span()
  }

  best
}

// The finds that establish an appearance, which all have the same span. A genus that has only
// doubtful finds has none for its certain appearances.
pub fn Appearance.records(self, finds: [Find]) -> List<Find> {
  claim result.is_empty() == every find in finds { not @admits(find) }
  claim every record in result {
    finds.has(record) and (@admits_doubt or not record.is_doubtful)
  }

  claim every record in result {
    every find in finds { not (@admits(find) and @prefers(find.span(), record.span())) }
  }

  // Each record that ties is listed, as often as it was given.
  claim every record in result {
    result == finds.filter(
      find => (@admits_doubt or not find.is_doubtful) and find.span() == record.span()
    )
  }

  age = @age(finds) else return []
  finds.filter(find => @admits(find) and find.span() == age)
}

// Returns none if all the sure finds could be of the same age.
pub fn certain_range(finds: [Find]) -> Range? {
  // Each end is vouched for by a sure find whose whole age lies at or beyond it.
  claim if result is some(range) {
    (any find in finds { not find.is_doubtful and find.span().younger == range.older })
      and (any find in finds { not find.is_doubtful and find.span().older == range.younger })
  }

  // It covers all the time between any two sure finds.
  claim every early in finds {
    every late in finds {
      if not early.is_doubtful
          and not late.is_doubtful
          and early.span().younger >= late.span().older {
        result is some(range)
          and range.older >= early.span().younger
          and range.younger <= late.span().older
      }
    }
  }

  older = (try Appearance.certain_first.age(finds)).younger
  younger = (try Appearance.certain_last.age(finds)).older
  if older >= younger { Range { older, younger } } else { none }
}

// Returns none if there are no finds.
pub fn possible_range(finds: [Find]) -> Range? {
  claim (result is none) == finds.is_empty()
  claim if result is some(range) {
    every find in finds {
      range.older >= find.span().older and range.younger <= find.span().younger
    }
  }

  claim if result is some(range) {
    (any find in finds { find.span().older == range.older })
      and (any find in finds { find.span().younger == range.younger })
  }

  older = (try Appearance.possible_first.age(finds)).older
  younger = (try Appearance.possible_last.age(finds)).younger
  Range { older, younger }
}

// Two lists that have the same sure finds have the same certain range, whatever else is in them.
pub proof fn doubt_never_changes_a_certain_range(a: [Find], b: [Find]) {
  require every find in a { find.is_doubtful or b.has(find) }
  require every find in b { find.is_doubtful or a.has(find) }
  claim certain_range(a) == certain_range(b)
}

pub proof fn certain_is_within_possible(finds: [Find]) {
  claim if certain_range(finds) is some(certain) {
    possible_range(finds) is some(possible)
      and possible.older >= certain.older
      and possible.younger <= certain.younger
  }
}

// Both ends of a certain range have records, each of them sure and dated to end or begin there.
pub proof fn records_give_the_certain_range(finds: [Find]) {
  spec first = Appearance.certain_first.records(finds)
  spec last = Appearance.certain_last.records(finds)
  claim if certain_range(finds) is some(range) {
    not first.is_empty()
      and not last.is_empty()
      and (every record in first {
        not record.is_doubtful and record.span().younger == range.older
      })
      and (every record in last {
        not record.is_doubtful and record.span().older == range.younger
      })
  }
}

pub proof fn records_give_the_possible_range(finds: [Find]) {
  spec first = Appearance.possible_first.records(finds)
  spec last = Appearance.possible_last.records(finds)
  claim if possible_range(finds) is some(range) {
    not first.is_empty()
      and not last.is_empty()
      and (every record in first { record.span().older == range.older })
      and (every record in last { record.span().younger == range.younger })
  }
}

// No find that could be cited reaches further than a record, or as far with a closer dating. This
// doesn't rest on `admits` or `prefers`, and holds even for a genus that has no certain range.
pub proof fn no_find_beats_a_record(appearance: Appearance, finds: [Find], rival: Find) {
  require finds.has(rival), appearance is :possible_first | :possible_last or not rival.is_doubtful
  claim not appearance.records(finds).is_empty()
  claim every record in appearance.records(finds) {
    lead = reach(appearance, record.span()) - reach(appearance, rival.span())
    lead > 0 or (lead == 0 and length(record.span()) <= length(rival.span()))
  }
}

// How far toward an appearance's end of the range a site of this age takes the genus.
spec fn reach(appearance: Appearance, age: Span) -> Ma {
  match appearance {
    :certain_first => age.younger
    :certain_last => -age.older
    :possible_first => age.older
    :possible_last => -age.younger
  }
}

spec fn length(age: Span) -> Ma { age.older - age.younger }

pub data Genus { name: Text, finds: List<Find> }

// Lists the genera alphabetically, each with its finds in their original order.
pub fn by_genus(finds: [Find]) -> List<Genus> {
  // No genus is listed twice, and none is listed without a find.
  claim result.all_distinct(genus => genus.name)
  claim every genus in result { not genus.finds.is_empty() }

  // A genus holds just its own finds, each as often as it was given.
  claim every genus in result {
    genus.finds == finds.filter(find => find.genus() == genus.name)
  }

  claim every find in finds {
    find.genus() is none or any genus in result { genus.name == find.genus() }
  }

  var genera = List<Genus>()
  groups = finds.group_by(find => find.genus())
  prove every key, group in groups { group == finds.filter(find => find.genus() == key) }
  for genus, members in groups {
    invariant every key, _ in groups {
      key is none or _rest.has(key) or any done in genera { done.name == key }
    }

    invariant every done in genera {
      groups.get(done.name) == done.finds and not _rest.has(done.name)
    }

    invariant every done in genera {
      done.finds == finds.filter(find => find.genus() == done.name)
    }

    if genus is some(name) { genera.push(Genus { name, finds: members }) }
  }

  genera.sort_by(genus => genus.name[..])
  genera
}

// However the finds are ordered or repeated, just one genus holds each that has a genus.
pub proof fn a_find_is_held_by_one_genus(finds: [Find], find: Find) {
  require finds.has(find)
  claim by_genus(finds).count(genus => genus.finds.has(find))
    == if find.genus() is none { 0 } else { 1 }
}
