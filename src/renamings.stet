// The table of renamed species.
import ./names { Species }
import ./tables

// Species that are each renamed to the next, and the last to the first. `line` is the first's row.
pub data Circle { line: Int, members: List<Species> }

pub type Renamings {
  // Where each old name's chain of renamings ends, which is nowhere if it runs into a circle.
  ends: Map<Species, End>,
  pub readonly circles: List<Circle>,
}

type End = named(Species) | circular

data Step { to: Species, line: Int }

pub fn Renamings.empty() -> Renamings { Renamings { ends: Map(), circles: [] } }

pub fn Renamings.parse(text: Str) -> Renamings {
  var steps = Map<Species, Step>()
  for row in tables.read_rows(text, ["old_name", "new_name"]) {
    from = parse_name(row, row.cells[0])
    to = parse_name(row, row.cells[1])
    first = steps.get_or_insert(from, Step { to, line: row.line })
    if first.to != to {
      fail row.error("{from.name()} was already renamed {first.to.name()} on line {first.line}")
    }
  }

  follow_all(steps)
}

fn parse_name(row: tables.Row, cell: Str) -> Species {
  names.parse_species(cell) else fail row.error("'{cell}' isn't just a genus and a species")
}

// Returns none if the species's renamings never end.
pub fn Renamings.latest_name(self, species: Species) -> Species? {
  match @ends.get(species) {
    none => species
    some(:named(latest)) => latest
    some(:circular) => none
  }
}

// Follows each renaming once, however long the chains are.
fn follow_all(steps: Map<Species, Step>) -> Renamings {
  // A species counts under the same name before and after a renaming.
  claim every from, step in steps { result.latest_name(from) == result.latest_name(step.to) }

  // Nothing counts under a name that has been replaced, and any other name stands.
  claim every species: Species {
    if result.latest_name(species) is some(latest) { not steps.has(latest) }
  }

  claim every species: Species { steps.has(species) or result.latest_name(species) == species }

  var ends = Map<Species, End>(), circles = List<Circle>()
  for start, _ in steps {
    invariant every from, _ in steps { _rest.has(from) or ends.has(from) }
    invariant every from, _ in ends { is_settled(from, steps, ends) }

    var path = Set<Species>(), at = start
    while steps.has(at) and not ends.has(at) and not path.has(at) {
      invariant at == start or path.has(start)
      invariant every from in path {
        steps.has(from)
          and not ends.has(from)
          and (path.has(steps[from].to) or steps[from].to == at)
      }

      path.add(at)
      at = steps[at].to
    }

    is_circle = path.has(at)
    if is_circle { circles.push(circle_from(at, steps)) }
    end: End = if is_circle { :circular } else { ends.get(at) else :named(at) }
    spec before = ends
    for species in path {
      invariant every other: Species {
        ends.get(other)
          == if path.has(other) and not _rest.has(other) { end } else { before.get(other) }
      }

      ends[species] = end
    }
  }

  Renamings { ends, circles }
}

// An old name ends where its new name does, and never at another old name.
spec fn is_settled(from: Species, steps: Map<Species, Step>, ends: Map<Species, End>) -> Bool {
  step = steps.get(from) else return false
  end = ends.get(from) else return false
  if end is :named(latest) and steps.has(latest) { return false }
  if steps.has(step.to) { ends.get(step.to) == end } else { end == :named(step.to) }
}

fn circle_from(first: Species, steps: Map<Species, Step>) -> Circle {
  var members: List<Species> = [first], at = steps[first].to
  while at != first {
    members.push(at)
    at = steps[at].to
  }

  Circle { line: steps[first].line, members }
}

pub fn Circle.description(self) -> Text {
  (@members + @members.first_items(1)).map(species => species.name()).join(" -> ")
}
