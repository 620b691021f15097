// The table of renamed species.
import ./chains { Chains, Step }
import ./names { Species }
import ./tables

pub type Renamings { species: Chains<Species> }

// Renamings that go round for ever. `line` is the row of the first name.
pub data Circle { line: Int, names: List<Text> }

pub fn Renamings.empty() -> Renamings {
  Renamings { species: chains.follow_all(Map<Species, Step<Species>>()) }
}

pub fn Renamings.parse(text: Str) -> Renamings {
  Renamings.of_rows(tables.read_rows(text, ["old_name", "new_name"]))
}

fn Renamings.of_rows(rows: [tables.Row]) -> Renamings {
  // Every row is obeyed, and there's no renaming without a row.
  claim if succeeds {
    every row in rows { has_row(result.species.steps, row) }
  }

  claim if succeeds {
    every from, step in result.species.steps {
      any row in rows {
        row.line == step.line and names.parse_species(row.cells[0]) == from
      }
    }
  }

  var steps = Map<Species, Step<Species>>()
  for at, row in rows {
    // The prover can find this itself, but only by a long search.
    invariant every done in rows[..at] { has_row(steps, done) }

    from = parse_name(row, row.cells[0])
    to = parse_name(row, row.cells[1])
    first = steps.get_or_insert(from, Step { to, line: row.line })
    if first.to != to {
      fail row.error("{from.name()} was already renamed {first.to.name()} on line {first.line}")
    }
  }

  Renamings { species: chains.follow_all(steps) }
}

spec fn has_row(steps: Map<Species, Step<Species>>, row: tables.Row) -> Bool {
  [from, to, ..] = row.cells else return false
  names.parse_species(from) is some(species)
    and steps.has(species)
    and names.parse_species(to) == steps[species].to
}

fn parse_name(row: tables.Row, cell: Str) -> Species {
  names.parse_species(cell) else fail row.error("'{cell}' isn't just a genus and a species")
}

// Returns none if the species's renamings never end.
pub fn Renamings.latest_name(self, species: Species) -> Species? { @species.latest_name(species) }

// Whether the table's rows lead from one name to the other, in any number of steps or in none.
pub spec fn Renamings.links(self, from: Species, to: Species) -> Bool { @species.links(from, to) }

pub spec fn Renamings.replaces(self, species: Species) -> Bool { @species.replaces(species) }

// A species has one latest name, from whichever point in its history it's looked up.
pub proof fn linked_names_end_together(renamings: Renamings, from: Species, to: Species) {
  require renamings.links(from, to)
  claim renamings.latest_name(from) == renamings.latest_name(to)

  chains.linked_names_end_together(renamings.species, from, to)
}

pub fn Renamings.circles(self) -> List<Circle> {
  @species.circles.map(circle => Circle {
    line: circle.line,
    names: circle.members.map(member => member.name()),
  })
}

pub fn Circle.description(self) -> Text { (@names + @names.first_items(1)).join(" -> ") }
