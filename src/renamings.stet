// The table of renamed species and sunk genera.
import ./chains { Chains, Step, Times }
import ./names { Name, Species }
import ./shortcuts { GenusRows, Shortcuts, SpeciesRows }
import ./tables

part proofs/renamings

// The table's rows, by their old names.
data Rows { species: SpeciesRows = Map(), genera: GenusRows = Map() }

pub type Renamings {
  rows: Rows,
  genus_chains: Chains<Text>,  // These follow the genera's rows alone.
  shortcuts: Shortcuts,

  // These follow the species's rows, each carried on by any genus rows that lead it to another.
  species_chains: Chains<Species>,
}
  claim identical(@genus_chains.steps, @rows.genera)
  claim every species: Species {
    shortcuts.is_shortcut(
      @rows.species,
      @rows.genera,
      species,
      @shortcuts.carry_to_own_row(species),
    )
  }

  claim every from, _ in @species_chains.steps { @rows.species.has(from) }
  claim every from, step in @rows.species {
    @species_chains.steps.get(from)
      == Step { to: @shortcuts.carry_to_own_row(step.to), line: step.line }
  }

// Renamings that go round for ever. `line` is the row of the first name.
pub data CircularRenaming { line: Int, names: List<Text> }

// Many circles may share one long chain of genera, so a message only gives the start of that.
const max_sunk_names_shown = 10

pub fn Renamings.empty() -> Renamings { Renamings.following(Rows {}) }

pub fn Renamings.parse(text: Str) -> Renamings {
  Renamings.following(Rows.of(tables.read_rows(text, ["old_name", "new_name"])))
}

fn Rows.of(rows: [tables.Row]) -> Rows {
  // Every row is obeyed, and there's no renaming without a row.
  claim if succeeds {
    every row in rows { has_row(result, row) }
  }

  claim if succeeds {
    every from, step in result.species {
      any row in rows {
        row.line == step.line and names.parse_plain(row.cells[0]) == :species(from)
      }
    }
  }

  claim if succeeds {
    every from, step in result.genera {
      any row in rows {
        row.line == step.line and names.parse_plain(row.cells[0]) == :bare(from)
      }
    }
  }

  var known = Rows {}
  for at, row in rows {
    // The prover can find this itself, but only by a long search.
    invariant every done in rows[..at] { has_row(known, done) }

    match (parse_name(row, row.cells[0]), parse_name(row, row.cells[1])) {
      (:species(from), :species(to)) => {
        first = known.species.get_or_insert(from, Step { to, line: row.line })
        if first.to != to { fail second_new_name(row, first.to.name(), first.line) }
      }
      (:bare(from), :bare(to)) => {
        first = known.genera.get_or_insert(from, Step { to, line: row.line })
        if first.to != to { fail second_new_name(row, first.to, first.line) }
      }
      else => fail row.error("a row needs a genus on both sides, or a species on both sides")
    }
  }

  known
}

spec fn has_row(rows: Rows, row: tables.Row) -> Bool {
  [from, to, ..] = row.cells else return false
  match names.parse_plain(from) {
    some(:species(species)) =>
      rows.species.has(species) and names.parse_plain(to) == :species(rows.species[species].to)
    some(:bare(genus)) =>
      rows.genera.has(genus) and names.parse_plain(to) == :bare(rows.genera[genus].to)
    else => false
  }
}

fn parse_name(row: tables.Row, cell: Str) -> Name {
  names.parse_plain(cell)
    else fail row.error("'{cell}' isn't just a genus and a species, or just a genus")
}

fn second_new_name(row: tables.Row, first_name: Str, first_line: Int) -> tables.TableError {
  row.error("{row.cells[0]} was already renamed {first_name} on line {first_line}")
}

fn Renamings.following(take rows: Rows) -> Renamings {
  claim identical(result.rows, old rows)

  genus_chains = chains.follow_all(rows.genera)
  new_shortcuts = Shortcuts(rows.species, genus_chains)
  var steps = Map<Species, Step<Species>>()
  for from, step in rows.species {
    steps[from] = Step { to: new_shortcuts.carry_to_own_row(step.to), line: step.line }
  }

  Renamings {
    rows,
    genus_chains,
    shortcuts: new_shortcuts,
    species_chains: chains.follow_all(steps),
  }
}

// Returns none if the genus's renamings never end.
pub fn Renamings.latest_genus(self, genus: Text) -> Text? {
  // A genus takes the name that its rows lead to, which isn't sunk. It only has none if they lead
  // into a circle that's listed.
  claim match result {
    some(latest) => chains.leads_to(@rows.genera, genus, latest) and not @sinks(latest)
    none => chains.leads_into(@rows.genera, genus, @genus_chains.circles)
  }

  @genus_chains.end_of(genus)
}

// Returns none if the species's renamings never end.
pub fn Renamings.latest_name(self, species: Species) -> Species? {
  // Once it's past the last of its own rows, a species goes wherever its genus does.
  last = try @species_chains.end_of(@shortcuts.carry_to_own_row(species))
  Species { genus: try @latest_genus(last.genus), epithet: last.epithet }
}

// What one row makes of a species. Its own row wins over its genus's.
spec fn Rows.next(self, species: Species) -> Species? {
  if @species.get(species) is some(step) { return step.to }
  step = @genera.get(species.genus) else return none
  Species { genus: step.to, epithet: species.epithet }
}

spec fn Rows.after(self, species: Species, times: Int) -> Species {
  if times <= 0 { return species }
  next = @next(species) else return species
  @after(next, times - 1)
}

// Whether the table's rows lead from one name to the other, in any number of steps or in none.
pub spec fn Renamings.links(self, from: Species, to: Species) -> Bool {
  opaque
  any times: Times { times.count >= 0 and @rows.after(from, times.count) == to }
}

pub spec fn Renamings.sinks(self, genus: Text) -> Bool { @rows.genera.has(genus) }

pub spec fn Renamings.replaces(self, species: Species) -> Bool {
  @rows.species.has(species) or @sinks(species.genus)
}

// A species that stays under no row of its own, however far genus rows take it.
spec fn Renamings.goes_with_its_genus(self, species: Species) -> Bool {
  shortcuts.meets_no_row(@rows.species, @rows.genera, species)
}

spec fn Renamings.leads_into_listed_circle(self, species: Species) -> Bool {
  (any circle in @species_chains.circles { @links(species, circle.members[0]) })
    or any later: Species {
      @links(species, later)
        and @goes_with_its_genus(later)
        and chains.leads_into(@rows.genera, later.genus, @genus_chains.circles)
    }
}

// A species takes the name that its rows lead to, which has no row and no sunk genus. It only has
// none if they lead into a circle that's listed.
pub proof fn a_species_ends_where_its_rows_do(renamings: Renamings, species: Species) {
  claim match renamings.latest_name(species) {
    some(latest) => renamings.links(species, latest) and not renamings.replaces(latest)
    none => renamings.leads_into_listed_circle(species)
  }

  claim renamings.replaces(species) or renamings.latest_name(species) == species

  start = renamings.shortcuts.carry_to_own_row(species)
  links_to_shortcut(renamings, species)
  if not renamings.replaces(species) { shortcut_after_a_row(renamings, species) }
  if renamings.species_chains.end_of(start) is some(last) {
    chains.leads_to_itself(renamings.species_chains.steps, start)
    follows_own_rows(renamings, species, last)
    if renamings.latest_genus(last.genus) is some(genus) {
      chains.leads_to_itself(renamings.rows.genera, last.genus)
      follows_genus_rows(renamings, last, genus)
      links_through(renamings, species, last, Species { ..last, genus })
    }
  } else {
    prove every circle in renamings.species_chains.circles {
      if chains.leads_to(renamings.species_chains.steps, start, circle.members[0]) {
        renamings.links(species, circle.members[0])
      }
    } by {
      follows_own_rows(renamings, species, circle.members[0])
    }
  }
}

// A species has one latest name, from whichever point in its history it's looked up.
pub proof fn linked_names_end_together(renamings: Renamings, from: Species, to: Species) {
  require renamings.links(from, to)
  claim renamings.latest_name(from) == renamings.latest_name(to)

  prove every times: Times {
    renamings.latest_name(renamings.rows.after(from, times.count)) == renamings.latest_name(from)
  } by {
    keeps_latest_name(renamings, from, times.count)
  }
}

// A species whose renamings come back to it has no name to count under, and leads into a circle
// that's listed. If it has its own row, it's one of that circle's members.
pub proof fn every_circle_is_reported(renamings: Renamings, species: Species, next: Species) {
  require renamings.rows.next(species) == next, renamings.links(next, species)
  claim renamings.latest_name(species) is none and renamings.leads_into_listed_circle(species)
  claim if renamings.rows.species.has(species) {
    renamings.species_chains.circles.any(circle => circle.members.has(species))
  }

  a_species_ends_where_its_rows_do(renamings, species)
  if renamings.latest_name(species) is some(latest) { never_ends(renamings, species, next, latest) }
  if renamings.rows.species.has(species) {
    misses_no_own_row(renamings, next, species)
    chains.every_circle_is_listed(renamings.species_chains, species)
  }
}

// Each member's own row, and then genus rows alone, lead to the next member.
pub proof fn every_listed_circle_is_real(renamings: Renamings) {
  spec rows = renamings.rows
  claim every circle in renamings.species_chains.circles {
    every at, member in circle.members {
      next = circle.members[if at + 1 < circle.members.size { at + 1 } else { 0 }]
      rows.species.has(member)
        and shortcuts.is_carried_to(rows.species, rows.genera, rows.species[member].to, next)
    }
  }

  claim every circle in renamings.species_chains.circles {
    circle.line == rows.species[circle.members[0]].line
  }

  claim every circle in renamings.genus_chains.circles { chains.is_circle(circle, rows.genera) }

  // None of them has a name to count under.
  claim every circle in renamings.species_chains.circles {
    every member in circle.members { renamings.latest_name(member) is none }
  } by {
    shortcut_after_a_row(renamings, member)
  }

  claim every circle in renamings.genus_chains.circles {
    every member in circle.members { renamings.latest_genus(member) is none }
  }
}

pub fn Renamings.circles(self) -> List<CircularRenaming> {
  @genus_chains.circles.map(circle => CircularRenaming { line: circle.line, names: circle.members })
    + @species_chains.circles.map(circle => CircularRenaming {
      line: circle.line,
      names: circle.members.flat_map(member => @rows.names_until_own_row(member)),
    })
}

// A member of a circle, and the names that genus rows take it through on its way to the next.
fn Rows.names_until_own_row(self, member: Species) -> List<Text> {
  var shown: List<Text> = [member.name()], at = @species[member].to
  while not @species.has(at) {
    if shown.size > max_sunk_names_shown { return shown + ["..."] }
    shown.push(at.name())
    at.genus = @genera[at.genus].to
  }

  shown
}

pub fn CircularRenaming.description(self) -> Text { (@names + @names.first_items(1)).join(" -> ") }
