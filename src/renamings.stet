// The table of renamed species.
import ./names { Species }
import ./tables

part proofs/chains

// Species that are each renamed to the next, and the last to the first. `line` is the first's row.
pub data Circle { line: Int, members: List<Species> }

pub type Renamings {
  // Where each old name's chain of renamings ends, which is nowhere if it runs into a circle.
  ends: Map<Species, End>,
  pub readonly circles: List<Circle>,
  steps: ProofOnly<Map<Species, Step>>,  // These are the table's rows.
}
  // A species counts under the same name before and after a renaming.
  claim every from, step in @steps { @latest_name(from) == @latest_name(step.to) }

  // Nothing counts under a name that has been replaced, and any other name stands.
  claim every species: Species {
    if @latest_name(species) is some(latest) { not @steps.has(latest) }
  }

  claim every species: Species { @steps.has(species) or @latest_name(species) == species }

  // A name is only ever replaced by one that its own rows lead to, and has none only if they lead
  // into a circle that's reported.
  claim every from, _ in @steps {
    match @latest_name(from) {
      some(latest) => leads_to(@steps, from, latest)
      none => leads_into(@steps, from, @circles)
    }
  }

  // What's reported is a circle, and its species have no name to count under.
  claim every circle in @circles { is_circle(circle, @steps) }
  claim every circle in @circles {
    every member in circle.members { @latest_name(member) is none }
  }

  // No circle is reported twice.
  claim every i in 0..@circles.size {
    every j in 0..i { not @circles[j].members.has(@circles[i].members[0]) }
  }

type End = named(Species) | circular

data Step { to: Species, line: Int }

pub fn Renamings.empty() -> Renamings {
  Renamings { ends: Map(), circles: [], steps: proof_only(Map()) }
}

pub fn Renamings.parse(text: Str) -> Renamings {
  Renamings.of_rows(tables.read_rows(text, ["old_name", "new_name"]))
}

fn Renamings.of_rows(rows: [tables.Row]) -> Renamings {
  // Every row is obeyed, and there's no renaming without a row.
  claim if succeeds {
    every row in rows { has_row(result.steps, row) }
  }

  claim if succeeds {
    every from, step in result.steps {
      any row in rows {
        row.line == step.line and names.parse_species(row.cells[0]) == from
      }
    }
  }

  var steps = Map<Species, Step>()
  for at, row in rows {
    // The prover can find this itself, but only by a long search.
    invariant every done in rows[..at] { has_row(steps, done) }

    from = parse_name(row, row.cells[0])
    to = parse_name(row, row.cells[1])
    first = steps.get_or_insert(from, Step { to, line: row.line })
    if first.to != to {
      fail row.error("{from.name()} was already renamed {first.to.name()} on line {first.line}")
    }
  }

  follow_all(steps)
}

spec fn has_row(steps: Map<Species, Step>, row: tables.Row) -> Bool {
  [from, to, ..] = row.cells else return false
  names.parse_species(from) is some(species)
    and steps.has(species)
    and names.parse_species(to) == steps[species].to
}

fn parse_name(row: tables.Row, cell: Str) -> Species {
  names.parse_species(cell) else fail row.error("'{cell}' isn't just a genus and a species")
}

// Returns none if the species's renamings never end.
pub fn Renamings.latest_name(self, species: Species) -> Species? {
  match @ends.get(species) {
    none => species
    some(:named(latest)) => latest
    some(:circular) => none
  }
}

// Whether the table's rows lead from one name to the other, in any number of steps or in none.
pub spec fn Renamings.links(self, from: Species, to: Species) -> Bool { leads_to(@steps, from, to) }

pub spec fn Renamings.replaces(self, species: Species) -> Bool { @steps.has(species) }

// A species has one latest name, from whichever point in its history it's looked up.
pub proof fn linked_names_end_together(renamings: Renamings, from: Species, to: Species) {
  require renamings.links(from, to)
  claim renamings.latest_name(from) == renamings.latest_name(to)

  prove every times: Times {
    renamings.latest_name(renamed(renamings.steps, from, times.count))
      == renamings.latest_name(from)
  } by {
    keeps_latest_name(renamings, from, times.count)
  }
}

// Follows each renaming once, however long the chains are.
fn follow_all(steps: Map<Species, Step>) -> Renamings {
  claim identical(result.steps, steps)

  var ends = Map<Species, End>(), circles = List<Circle>()
  for start, _ in steps {
    invariant every from, _ in steps { _rest.has(from) or ends.has(from) }
    invariant every from, _ in ends { is_settled(from, steps, ends) }
    invariant every from, end in ends { is_reached(from, end, steps, circles) }
    invariant every circle in circles { is_circle(circle, steps) }
    invariant every circle in circles {
      every member in circle.members { ends.get(member) == :circular }
    }

    invariant every i in 0..circles.size {
      every j in 0..i { not circles[j].members.has(circles[i].members[0]) }
    }

    var path = Set<Species>(), at = start
    while steps.has(at) and not ends.has(at) and not path.has(at) {
      invariant at == start or path.has(start)
      invariant every from in path {
        steps.has(from)
          and not ends.has(from)
          and (path.has(steps[from].to) or steps[from].to == at)
      }

      invariant every from in path { leads_to(steps, from, at) }

      proof leads_to_itself(steps, at)
      prove every from in path { leads_to(steps, from, steps[at].to) } by {
        leads_on(steps, from, at)
      }

      proof leads_on(steps, at, at)
      path.add(at)
      at = steps[at].to
    }

    came_round = path.has(at)
    if came_round {
      circle = circle_from(at, steps)
      proof stays_on_path(circle, steps, path)
      circles.push(circle)
    }

    prove every from, end in ends { is_reached(from, end, steps, circles) }
    spec last = at
    end: End = if came_round { :circular } else { ends.get(at) else :named(at) }
    proof leads_to_itself(steps, last)
    prove is_reached(last, end, steps, circles)
    prove every from in path { is_reached(from, end, steps, circles) } by {
      reached_from_earlier(from, last, end, steps, circles)
    }

    spec before = ends
    for species in path {
      invariant every other: Species {
        ends.get(other)
          == if path.has(other) and not _rest.has(other) { end } else { before.get(other) }
      }

      ends[species] = end
    }
  }

  Renamings { ends, circles, steps: proof_only(steps) }
}

// Any species whose renamings come back to it is in a circle that's reported.
pub proof fn every_circle_is_reported(renamings: Renamings, species: Species) {
  spec steps = renamings.steps

  require steps.has(species), leads_to(steps, steps[species].to, species)

  claim renamings.circles.any(circle => circle.members.has(species))

  if renamings.latest_name(species) is some(latest) { comes_back(steps, species, latest) }
  prove every circle in renamings.circles {
    if leads_to(steps, species, circle.members[0]) { circle.members.has(species) }
  } by {
    // The circle leads back to the species, and it leads only to its own members.
    comes_back(steps, species, circle.members[0])
    stays_in_circle(circle, steps, species)
  }
}

// An old name ends where its new name does, and never at another old name.
spec fn is_settled(from: Species, steps: Map<Species, Step>, ends: Map<Species, End>) -> Bool {
  step = steps.get(from) else return false
  end = ends.get(from) else return false
  if end is :named(latest) and steps.has(latest) { return false }
  if steps.has(step.to) { ends.get(step.to) == end } else { end == :named(step.to) }
}

// The name that a species has after some renamings. It stays at one that isn't renamed.
spec fn renamed(steps: Map<Species, Step>, species: Species, times: Int) -> Species {
  if times <= 0 { return species }
  previous = renamed(steps, species, times - 1)
  if steps.has(previous) { steps[previous].to } else { previous }
}

spec data Times { count: Int }

spec fn leads_to(steps: Map<Species, Step>, from: Species, to: Species) -> Bool {
  opaque
  any times: Times { times.count >= 0 and renamed(steps, from, times.count) == to }
}

spec fn leads_into(steps: Map<Species, Step>, from: Species, circles: [Circle]) -> Bool {
  any circle in circles {
    circle.members.size > 0 and leads_to(steps, from, circle.members[0])
  }
}

// Its members go round just once, and it has the line of the first one's row.
spec fn is_circle(circle: Circle, steps: Map<Species, Step>) -> Bool {
  members = circle.members
  members.size > 0
    and (every i, member in members {
      steps.has(member)
        and steps[member].to == members[if i + 1 < members.size { i + 1 } else { 0 }]
    })
    and (every i in 1..members.size { members[i] != members[0] })
    and circle.line == steps[members[0]].line
}

fn circle_from(first: Species, steps: Map<Species, Step>) -> Circle {
  claim is_circle(result, steps) and result.members[0] == first

  var members: List<Species> = [first], at = steps[first].to
  while at != first {
    invariant every i, member in members {
      steps.has(member)
        and steps[member].to == if i + 1 < members.size { members[i + 1] } else { at }
    }

    members.push(at)
    at = steps[at].to
  }

  Circle { line: steps[first].line, members }
}

pub fn Circle.description(self) -> Text {
  (@members + @members.first_items(1)).map(species => species.name()).join(" -> ")
}
