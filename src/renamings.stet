// The table of renamed species and sunk genera.
import ./chains { Chains, Step }
import ./names { Species, Taxon }
import ./shortcuts { Shortcuts }
import ./tables

// The table's rows, by their old names.
data Rows { species: Map<Species, Step<Species>> = Map(), genera: Map<Text, Step<Text>> = Map() }

pub type Renamings {
  rows: Rows,
  genera: Chains<Text>,
  shortcuts: Shortcuts,

  // These are the species's rows, each carried on by any genus rows that lead it to another.
  species: Chains<Species>,
}

// Renamings that go round for ever. `line` is the row of the first name.
pub data Circle { line: Int, names: List<Text> }

// Many circles may share one long chain of genera, so a message only gives the start of that.
const max_sunk_names_shown = 10

pub fn Renamings.empty() -> Renamings { Renamings.following(Rows {}) }

pub fn Renamings.parse(text: Str) -> Renamings {
  Renamings.following(Rows.of(tables.read_rows(text, ["old_name", "new_name"])))
}

fn Rows.of(rows: [tables.Row]) -> Rows {
  // Every row is obeyed, and there's no renaming without a row.
  claim if succeeds {
    every row in rows { has_row(result, row) }
  }

  claim if succeeds {
    every from, step in result.species {
      any row in rows {
        row.line == step.line and names.parse_plain(row.cells[0]) == :species(from)
      }
    }
  }

  claim if succeeds {
    every from, step in result.genera {
      any row in rows {
        row.line == step.line and names.parse_plain(row.cells[0]) == :genus(from)
      }
    }
  }

  var known = Rows {}
  for at, row in rows {
    // The prover can find this itself, but only by a long search.
    invariant every done in rows[..at] { has_row(known, done) }

    match (parse_name(row, row.cells[0]), parse_name(row, row.cells[1])) {
      (:species(from), :species(to)) => {
        first = known.species.get_or_insert(from, Step { to, line: row.line })
        if first.to != to { fail second_new_name(row, first.to.name(), first.line) }
      }
      (:genus(from), :genus(to)) => {
        first = known.genera.get_or_insert(from, Step { to, line: row.line })
        if first.to != to { fail second_new_name(row, first.to, first.line) }
      }
      else => fail row.error("a row needs a genus on both sides, or a species on both sides")
    }
  }

  known
}

spec fn has_row(rows: Rows, row: tables.Row) -> Bool {
  [from, to, ..] = row.cells else return false
  match names.parse_plain(from) {
    some(:species(species)) =>
      rows.species.has(species) and names.parse_plain(to) == :species(rows.species[species].to)
    some(:genus(genus)) =>
      rows.genera.has(genus) and names.parse_plain(to) == :genus(rows.genera[genus].to)
    else => false
  }
}

fn parse_name(row: tables.Row, cell: Str) -> Taxon {
  names.parse_plain(cell)
    else fail row.error("'{cell}' isn't just a genus and a species, or just a genus")
}

fn second_new_name(row: tables.Row, first_name: Str, first_line: Int) -> tables.TableError {
  row.error("{row.cells[0]} was already renamed {first_name} on line {first_line}")
}

fn Renamings.following(take rows: Rows) -> Renamings {
  genera = chains.follow_all(rows.genera)
  shortcuts = Shortcuts(rows.species, genera)
  var steps = Map<Species, Step<Species>>()
  for from, step in rows.species {
    steps[from] = Step { to: shortcuts.skip_to_own_row(step.to), line: step.line }
  }

  Renamings { rows, genera, shortcuts, species: chains.follow_all(steps) }
}

// Returns none if the genus's renamings never end.
pub fn Renamings.latest_genus(self, genus: Text) -> Text? { @genera.latest_name(genus) }

// Returns none if the species's renamings never end.
pub fn Renamings.latest_name(self, species: Species) -> Species? {
  // Once it's past the last of its own rows, a species goes wherever its genus does.
  last = try @species.latest_name(@shortcuts.skip_to_own_row(species))
  Species { genus: try @latest_genus(last.genus), epithet: last.epithet }
}

// Whether the table's rows lead from one name to the other, in any number of steps or in none.
pub spec fn Renamings.links(self, from: Species, to: Species) -> Bool { @species.links(from, to) }

pub spec fn Renamings.replaces(self, species: Species) -> Bool { @species.replaces(species) }

// A species has one latest name, from whichever point in its history it's looked up.
pub proof fn linked_names_end_together(renamings: Renamings, from: Species, to: Species) {
  require renamings.links(from, to)
  claim renamings.latest_name(from) == renamings.latest_name(to)

  chains.linked_names_end_together(renamings.species, from, to)
}

pub fn Renamings.circles(self) -> List<Circle> {
  @genera.circles.map(circle => Circle { line: circle.line, names: circle.members })
    + @species.circles.map(circle => Circle {
      line: circle.line,
      names: circle.members.flat_map(member => @rows.names_until_own_row(member)),
    })
}

// A member of a circle, and the names that genus rows take it through on its way to the next.
fn Rows.names_until_own_row(self, member: Species) -> List<Text> {
  var shown: List<Text> = [member.name()], at = @species[member].to
  while not @species.has(at) {
    if shown.size > max_sunk_names_shown { return shown + ["..."] }
    shown.push(at.name())
    at.genus = @genera[at.genus].to
  }

  shown
}

pub fn Circle.description(self) -> Text { (@names + @names.first_items(1)).join(" -> ") }
