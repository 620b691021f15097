// Lemmas about the stops from each genus.
part of shortcuts

// Whether `found` is the genus in which the species first has a row of its own, if any.
spec fn is_stop(rows: SpeciesRows, genera: GenusRows, species: Species, found: Text?) -> Bool {
  genus = found else return meets_no_row(rows, genera, species)
  rows.has(Species { ..species, genus })
    and is_carried_to(rows, genera, species, Species { ..species, genus })
}

// Each epithet has the stop of that species of the genus.
spec fn OwnRows.are_stops_from(self, stops: Stops, genus: Text, genera: GenusRows) -> Bool {
  opaque
  every epithet, key in @epithet_keys {
    is_stop(@rows, genera, Species { genus, epithet }, stops.at(key))
  }
}

// A species that has a row in the genus stops there, and any other keeps its later stop.
spec fn OwnRows.extends(self, stops: Stops, later: Stops, genus: Text) -> Bool {
  opaque
  every epithet, key in @epithet_keys {
    stops.at(key) == if @rows.has(Species { genus, epithet }) { genus } else { later.at(key) }
  }
}

// These are the stops from the member at this position, as far as the circle's last member.
spec fn OwnRows.are_stops_so_far(
  self,
  stops: Stops,
  members: [Text],
  at: Int,
  genera: GenusRows,
) -> Bool {
  opaque
  0 <= at <= members.size and every epithet, key in @epithet_keys {
    if stops.at(key) is none {
      every i in at..members.size { not @rows.has(Species { genus: members[i], epithet }) }
    } else {
      at < members.size
        and is_stop(@rows, genera, Species { genus: members[at], epithet }, stops.at(key))
    }
  }
}

proof fn carried_in(rows: SpeciesRows, genera: GenusRows, species: Species, times: Times) {
  claim is_carried_to(rows, genera, species, carried(rows, genera, species, times.count))
}

pub proof fn stays(rows: SpeciesRows, genera: GenusRows, species: Species) {
  require rows.has(species) or not genera.has(species.genus)
  claim every to: Species { is_carried_to(rows, genera, species, to) == (to == species) }
  claim meets_no_row(rows, genera, species) == not rows.has(species)
}

proof fn same_stop_a_row_earlier(
  rows: SpeciesRows,
  genera: GenusRows,
  species: Species,
  found: Text?,
) {
  require not rows.has(species), genera.has(species.genus)

  spec next = Species { ..species, genus: genera[species.genus].to }

  require is_stop(rows, genera, next, found)

  claim is_stop(rows, genera, species, found)

  if found is some(genus) {
    prove every times: Times {
      is_carried_to(rows, genera, species, carried(rows, genera, next, times.count))
    } by {
      carried_in(rows, genera, species, Times { count: max(times.count, 0) + 1 })
    }
  } else {
    prove every times: Times { not rows.has(carried(rows, genera, species, times.count)) } by {
      never_has_row(rows, genera, next, Times { count: times.count - 1 })
    }
  }
}

proof fn never_has_row(rows: SpeciesRows, genera: GenusRows, species: Species, times: Times) {
  require meets_no_row(rows, genera, species)
  claim not rows.has(carried(rows, genera, species, times.count))
}

proof fn stops_a_row_earlier(
  own: OwnRows,
  genera: GenusRows,
  genus: Text,
  later: Stops,
  stops: Stops,
) {
  require genera.has(genus), own.are_stops_from(later, genera[genus].to, genera)
  require own.extends(stops, later, genus)
  claim own.are_stops_from(stops, genus, genera)

  prove every epithet, key in own.epithet_keys {
    is_stop(own.rows, genera, Species { genus, epithet }, stops.at(key))
  } by {
    species = Species { genus, epithet }
    if not own.rows.has(species) {
      same_stop_a_row_earlier(own.rows, genera, species, later.at(key))
    }
  }
}

proof fn stops_further_round(
  own: OwnRows,
  genera: GenusRows,
  circle: Circle<Text>,
  at: Int,
  later: Stops,
  stops: Stops,
) {
  require chains.is_circle(circle, genera), 0 <= at < circle.members.size
  require own.are_stops_so_far(later, circle.members, at + 1, genera)
  require own.extends(stops, later, circle.members[at])
  claim own.are_stops_so_far(stops, circle.members, at, genera)

  prove every epithet, key in own.epithet_keys {
    stops.at(key) is none
      or is_stop(own.rows, genera, Species { genus: circle.members[at], epithet }, stops.at(key))
  } by {
    species = Species { genus: circle.members[at], epithet }
    if own.rows.has(species) {
      stays(own.rows, genera, species)
    } else if later.at(key) is not none {
      same_stop_a_row_earlier(own.rows, genera, species, later.at(key))
    }
  }
}

proof fn goes_round(
  rows: SpeciesRows,
  genera: GenusRows,
  circle: Circle<Text>,
  epithet: Text,
  at: Int,
  times: Int,
) {
  require chains.is_circle(circle, genera), 0 <= at < circle.members.size
  require every i in 0..circle.members.size {
    not rows.has(Species { genus: circle.members[i], epithet })
  }

  claim not rows.has(carried(rows, genera, Species { genus: circle.members[at], epithet }, times))
  decreases times

  if times <= 0 { return }
  goes_round(
    rows,
    genera,
    circle,
    epithet,
    if at + 1 < circle.members.size { at + 1 } else { 0 },
    times - 1,
  )
}

proof fn stops_all_round(own: OwnRows, genera: GenusRows, circle: Circle<Text>, stops: Stops) {
  require chains.is_circle(circle, genera), own.are_stops_so_far(stops, circle.members, 0, genera)
  claim own.are_stops_from(stops, circle.members[0], genera)

  prove every epithet, key in own.epithet_keys {
    is_stop(own.rows, genera, Species { genus: circle.members[0], epithet }, stops.at(key))
  } by {
    if stops.at(key) is none {
      prove every times: Times {
        not own.rows.has(
          carried(own.rows, genera, Species { genus: circle.members[0], epithet }, times.count)
        )
      } by {
        goes_round(own.rows, genera, circle, epithet, 0, times.count)
      }
    }
  }
}

proof fn keeps_epithet(rows: SpeciesRows, genera: GenusRows, species: Species, times: Int) {
  claim carried(rows, genera, species, times).epithet == species.epithet
}

proof fn stops_give_the_shortcut(
  shortcuts: Shortcuts,
  own: OwnRows,
  genera: GenusRows,
  species: Species,
) {
  require identical(shortcuts.epithet_keys, own.epithet_keys)
  require every genus, stops in shortcuts.stops_from { own.are_stops_from(stops, genus, genera) }
  require every genus, _ in genera { shortcuts.stops_from.has(genus) }
  claim is_shortcut(own.rows, genera, species, shortcuts.carry_to_own_row(species))

  if not own.epithet_keys.has(species.epithet) {
    prove every times: Times {
      not own.rows.has(carried(own.rows, genera, species, times.count))
    } by {
      keeps_epithet(own.rows, genera, species, times.count)
    }
  }
}

proof fn meets_one_row(rows: SpeciesRows, genera: GenusRows, species: Species, a: Int, b: Int) {
  require rows.has(carried(rows, genera, species, a)), rows.has(carried(rows, genera, species, b))
  claim carried(rows, genera, species, a) == carried(rows, genera, species, b)
  decreases a

  if a > 0 and b > 0 and not rows.has(species) and genera.has(species.genus) {
    meets_one_row(
      rows,
      genera,
      Species { ..species, genus: genera[species.genus].to },
      a - 1,
      b - 1,
    )
  }
}

proof fn has_one_stop(
  rows: SpeciesRows,
  genera: GenusRows,
  species: Species,
  to: Species,
  found: Text?,
) {
  require is_shortcut(rows, genera, species, to), is_stop(rows, genera, species, found)
  claim to == Species { ..species, genus: found else species.genus }

  prove every a: Times {
    every b: Times {
      first = carried(rows, genera, species, a.count)
      second = carried(rows, genera, species, b.count)
      not rows.has(first) or not rows.has(second) or first == second
    }
  } by {
    if rows.has(carried(rows, genera, species, a.count))
        and rows.has(carried(rows, genera, species, b.count)) {
      meets_one_row(rows, genera, species, a.count, b.count)
    }
  }
}

// A species is carried to the same row before and after a genus's row moves it, or else to none.
pub proof fn same_shortcut_a_row_later(
  rows: SpeciesRows,
  genera: GenusRows,
  species: Species,
  to: Species,
  next_to: Species,
) {
  require not rows.has(species), genera.has(species.genus), is_shortcut(rows, genera, species, to)

  spec next = Species { ..species, genus: genera[species.genus].to }

  require is_shortcut(rows, genera, next, next_to)

  claim to == if rows.has(next_to) { next_to } else { species }

  prove every times: Times {
    carried(rows, genera, next, times.count).epithet == species.epithet
  } by {
    keeps_epithet(rows, genera, next, times.count)
  }

  found: Text? = if rows.has(next_to) { next_to.genus } else { none }
  same_stop_a_row_earlier(rows, genera, species, found)
  has_one_stop(rows, genera, species, to, found)
}
