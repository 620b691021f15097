// A species with no row of its own is carried along by its genus's rows, until it reaches a genus
// in which it does have one. That genus is its stop. Going a row at a time would walk the whole of
// a long chain of genera for every epithet in it, so each genus's stops are worked out beforehand.
//
// Say that Aus is sunk into Bus, and Bus into Cus, and that Aus alba, Bus alba and Cus rex have
// rows. Then these are the stops:
//
//              alba  rex
//   from Aus   Aus   Cus
//   from Bus   Bus   Cus
//   from Cus   none  Cus
//
// A genus's stops are the next genus's, except for the species that have rows in it. So each line
// is made from the one below it, and shares most of its memory.
import ./chains { Chains, Circle, Step, Times }
import ./names { Species }
import ./persistent_maps { PersistentMap }

part proofs/shortcuts

pub type SpeciesRows = Map<Species, Step<Species>>
pub type GenusRows = Map<Text, Step<Text>>

// One line of the example above: for each epithet's key, the genus in which that species stops.
type Stops = PersistentMap

pub type Shortcuts {
  epithet_keys: Map<Text, Size>,  // Each epithet that has a row gets a number, for its key.
  stops_from: Map<Text, Stops>,   // Every genus that's sunk is in this.
}

pub fn Shortcuts.new(rows: SpeciesRows, sunk: Chains<Text>) -> Shortcuts {
  claim every species: Species {
    is_shortcut(rows, sunk.steps, species, result.carry_to_own_row(species))
  }

  // If no genus is sunk, no species is carried anywhere. This saves indexing all their rows.
  if sunk.steps.is_empty() {
    prove every species: Species { is_shortcut(rows, sunk.steps, species, species) } by {
      stays(rows, sunk.steps, species)
    }

    return Shortcuts { epithet_keys: Map(), stops_from: Map() }
  }

  own = OwnRows(rows)
  var stops_from = Map<Text, Stops>()

  // Each genus's stops are made from the next one's, so a circle needs some to begin with.
  for circle in sunk.circles {
    invariant every genus, stops in stops_from { own.are_stops_from(stops, genus, sunk.steps) }

    stops_from[circle.members[0]] = own.once_round(circle, sunk.steps)
  }

  for start, _ in sunk.steps {
    invariant every genus, stops in stops_from { own.are_stops_from(stops, genus, sunk.steps) }
    invariant every genus, _ in sunk.steps { _rest.has(genus) or stops_from.has(genus) }

    add_stops(edit stops_from, start, own, sunk.steps)
  }

  spec before = own
  shortcuts = Shortcuts { epithet_keys: own.epithet_keys, stops_from }
  prove every species: Species {
    is_shortcut(rows, sunk.steps, species, shortcuts.carry_to_own_row(species))
  } by {
    stops_give_the_shortcut(shortcuts, before, sunk.steps, species)
  }

  shortcuts
}

// Gives stops to the genus, and to each one after it that has none yet.
fn add_stops(edit stops_from: Map<Text, Stops>, start: Text, own: OwnRows, genera: GenusRows) {
  proved require every genus, stops in stops_from { own.are_stops_from(stops, genus, genera) }
  claim every genus, stops in stops_from { own.are_stops_from(stops, genus, genera) }
  claim stops_from.has(start) and every genus, _ in old stops_from { stops_from.has(genus) }

  var path = List<Text>(), at = start
  while genera.has(at) and not stops_from.has(at) {
    invariant start == if path.is_empty() { at } else { path[0] }

    path.push(at)
    at = genera[at].to
  }

  if not stops_from.has(at) { stops_from[at] = own.added_to(:empty, at) }

  for genus in reverse path {
    invariant every known, stops in stops_from { own.are_stops_from(stops, known, genera) }

    next = stops_from[genera[genus].to]
    stops = own.added_to(next, genus)
    proof stops_a_row_earlier(own, genera, genus, next, stops)
    stops_from[genus] = stops
  }
}

// The species that have rows.
type OwnRows {
  by_genus: Map<Text, List<Species>>,
  epithet_keys: Map<Text, Size>,
  rows: ProofOnly<SpeciesRows>,
}
  claim every species, _ in @rows { @epithet_keys.has(species.epithet) }
  claim every species, _ in @rows {
    @by_genus.has(species.genus) and @by_genus[species.genus].has(species)
  }
  claim every genus, members in @by_genus {
    every species in members { species.genus == genus and @rows.has(species) }
  }
  claim every a, key in @epithet_keys {
    every b, other in @epithet_keys { a == b or key != other }
  }

fn OwnRows.new(rows: SpeciesRows) -> OwnRows {
  claim identical(result.rows, rows)

  var epithet_keys = Map<Text, Size>()
  for species, _ in rows {
    invariant every _, key in epithet_keys { key < epithet_keys.size }

    if not epithet_keys.has(species.epithet) { epithet_keys[species.epithet] = epithet_keys.size }
  }

  by_genus = rows.keys().group_by(species => species.genus)
  OwnRows { by_genus, epithet_keys, rows: proof_only(rows) }
}

// Makes a genus's stops from the later ones, which are those of the genus that it's sunk into.
fn OwnRows.added_to(self, later: Stops, genus: Text) -> Stops {
  claim @extends(result, later, genus)

  members = @by_genus.get(genus) else return later
  var stops = later
  for at, species in members {
    invariant every epithet, key in @epithet_keys {
      stops.at(key)
        == if members[..at].has(Species { genus, epithet }) { genus } else { later.at(key) }
    }

    stops = stops.with_entry(@epithet_keys[species.epithet], genus)
  }

  stops
}

// The stops from a circle's first genus. A species that has no row in one round never has one.
fn OwnRows.once_round(self, circle: Circle<Text>, genera: GenusRows) -> Stops {
  proved require chains.is_circle(circle, genera)
  claim @are_stops_from(result, circle.members[0], genera)

  var stops = Stops.empty
  for at, genus in reverse circle.members {
    invariant @are_stops_so_far(stops, circle.members, at, genera)

    spec later = stops
    stops = @added_to(stops, genus)
    proof stops_further_round(self, genera, circle, at, later, stops)
  }

  proof stops_all_round(self, genera, circle, stops)
  stops
}

// Returns the species as it's named at its stop, or as it is if it has none.
pub fn Shortcuts.carry_to_own_row(self, species: Species) -> Species {
  stops = @stops_from.get(species.genus) else return species
  key = @epithet_keys.get(species.epithet) else return species
  Species { genus: stops.get(key) else species.genus, epithet: species.epithet }
}

// Whether `to` is the first name with its own row that genus rows take `from` to, or else `from`.
pub spec fn is_shortcut(rows: SpeciesRows, genera: GenusRows, from: Species, to: Species) -> Bool {
  if rows.has(to) {
    is_carried_to(rows, genera, from, to)
  } else {
    to == from and meets_no_row(rows, genera, from)
  }
}

// Where a species is after some genus rows. It stays once it has a row of its own.
pub spec fn carried(rows: SpeciesRows, genera: GenusRows, species: Species, times: Int) -> Species {
  if times <= 0 or rows.has(species) or not genera.has(species.genus) { return species }
  carried(rows, genera, Species { ..species, genus: genera[species.genus].to }, times - 1)
}

pub spec fn is_carried_to(
  rows: SpeciesRows,
  genera: GenusRows,
  from: Species,
  to: Species,
) -> Bool {
  opaque
  any times: Times { carried(rows, genera, from, times.count) == to }
}

pub spec fn meets_no_row(rows: SpeciesRows, genera: GenusRows, species: Species) -> Bool {
  opaque
  every times: Times { not rows.has(carried(rows, genera, species, times.count)) }
}
