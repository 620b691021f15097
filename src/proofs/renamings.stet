// Lemmas that tie the shortcuts and the two sets of chains to following the table a row at a time.
part of renamings

proof fn links_in(renamings: Renamings, from: Species, times: Times) {
  require times.count >= 0
  claim renamings.links(from, renamings.rows.after(from, times.count))
}

proof fn steps_add_up(rows: Rows, from: Species, a: Int, b: Int) {
  require a >= 0, b >= 0
  claim rows.after(rows.after(from, a), b) == rows.after(from, a + b)
  decreases a

  if a > 0 and rows.next(from) is some(next) { steps_add_up(rows, next, a - 1, b) }
}

proof fn links_through(renamings: Renamings, from: Species, via: Species, to: Species) {
  require renamings.links(from, via), renamings.links(via, to)
  claim renamings.links(from, to)

  rows = renamings.rows
  prove every a: Times {
    every b: Times {
      if a.count >= 0
          and b.count >= 0
          and rows.after(from, a.count) == via
          and rows.after(via, b.count) == to {
        renamings.links(from, to)
      }
    }
  } by {
    steps_add_up(rows, from, a.count, b.count)
  }
}

proof fn links_to_next(renamings: Renamings, from: Species) {
  claim renamings.links(from, from)
  claim if renamings.rows.next(from) is some(next) { renamings.links(from, next) }

  links_in(renamings, from, Times { count: 1 })
}

proof fn links_to_carried(renamings: Renamings, from: Species, times: Int) {
  spec rows = renamings.rows
  claim renamings.links(from, shortcuts.carried(rows.species, rows.genera, from, times))

  decreases times

  if times > 0 and not rows.species.has(from) and rows.next(from) is some(next) {
    links_to_carried(renamings, next, times - 1)
  }
}

spec fn Renamings.shortcut(self, species: Species) -> Species {
  @shortcuts.carry_to_own_row(species)
}

proof fn links_to_shortcut(renamings: Renamings, from: Species) {
  claim renamings.links(from, renamings.shortcut(from))
  claim renamings.shortcut(renamings.shortcut(from)) == renamings.shortcut(from)

  rows = renamings.rows
  links_to_next(renamings, from)
  shortcut_after_a_row(renamings, renamings.shortcut(from))
  if rows.species.has(renamings.shortcut(from)) {
    prove every times: Times {
      renamings.links(from, shortcuts.carried(rows.species, rows.genera, from, times.count))
    } by {
      links_to_carried(renamings, from, times.count)
    }
  }
}

// A species that a genus's row moves has the same row of its own ahead of it as before, or none.
proof fn shortcut_after_a_row(renamings: Renamings, from: Species) {
  spec rows = renamings.rows
  claim if not rows.species.has(from) and rows.next(from) is some(next) {
    if rows.species.has(renamings.shortcut(next)) {
      renamings.shortcut(from) == renamings.shortcut(next)
    } else {
      renamings.shortcut(from) == from and renamings.shortcut(next) == next
    }
  } else {
    renamings.shortcut(from) == from
  }

  if not rows.species.has(from) and rows.next(from) is some(next) {
    shortcuts.same_shortcut_a_row_later(
      rows.species,
      rows.genera,
      from,
      renamings.shortcut(from),
      renamings.shortcut(next),
    )
  }
}

proof fn follows_own_rows_for(renamings: Renamings, from: Species, times: Int) {
  spec later = chains.followed(renamings.species_chains.steps, renamings.shortcut(from), times)
  claim renamings.links(from, later) and renamings.shortcut(later) == later

  if times <= 0 {
    links_to_shortcut(renamings, from)
    return
  }

  follows_own_rows_for(renamings, from, times - 1)
  previous = chains.followed(renamings.species_chains.steps, renamings.shortcut(from), times - 1)
  if renamings.rows.species.get(previous) is some(step) {
    links_to_next(renamings, previous)
    links_through(renamings, from, previous, step.to)
    links_to_shortcut(renamings, step.to)
  }
}

proof fn follows_own_rows(renamings: Renamings, from: Species, to: Species) {
  spec steps = renamings.species_chains.steps

  require chains.leads_to(steps, renamings.shortcut(from), to)

  claim renamings.links(from, to) and renamings.shortcut(to) == to

  prove every times: Times {
    later = chains.followed(steps, renamings.shortcut(from), times.count)
    renamings.links(from, later) and renamings.shortcut(later) == later
  } by {
    follows_own_rows_for(renamings, from, times.count)
  }
}

proof fn follows_genus_rows_for(renamings: Renamings, from: Species, times: Int) {
  spec rows = renamings.rows

  require not rows.species.has(renamings.shortcut(from))

  spec later = Species { ..from, genus: chains.followed(rows.genera, from.genus, times) }
  claim renamings.links(from, later) and not rows.species.has(renamings.shortcut(later))

  if times <= 0 { return }

  follows_genus_rows_for(renamings, from, times - 1)
  previous = Species { ..from, genus: chains.followed(rows.genera, from.genus, times - 1) }
  shortcut_after_a_row(renamings, previous)
  links_to_next(renamings, previous)
  links_through(renamings, from, previous, later)
}

proof fn follows_genus_rows(renamings: Renamings, from: Species, genus: Text) {
  spec rows = renamings.rows

  require not rows.species.has(renamings.shortcut(from)),
    chains.leads_to(rows.genera, from.genus, genus)

  claim renamings.links(from, Species { ..from, genus })
    and not rows.species.has(Species { ..from, genus })

  prove every times: Times {
    later = Species { ..from, genus: chains.followed(rows.genera, from.genus, times.count) }
    renamings.links(from, later) and not rows.species.has(renamings.shortcut(later))
  } by {
    follows_genus_rows_for(renamings, from, times.count)
  }
}

proof fn keeps_latest_name(renamings: Renamings, from: Species, times: Int) {
  claim renamings.latest_name(renamings.rows.after(from, times)) == renamings.latest_name(from)
  decreases times

  if times > 0 and renamings.rows.next(from) is some(next) {
    shortcut_after_a_row(renamings, from)
    prove renamings.latest_name(next) == renamings.latest_name(from)
    keeps_latest_name(renamings, next, times - 1)
  }
}

proof fn never_ends_after(rows: Rows, species: Species, next: Species, round: Int, times: Int) {
  require rows.next(species) == next, round >= 0, rows.after(next, round) == species
  claim rows.next(rows.after(species, times)) is not none
  decreases times

  if times > 0 and rows.next(next) is some(later) {
    steps_add_up(rows, next, round, 1)
    never_ends_after(rows, next, later, round, times - 1)
  }
}

// If a species comes back to itself, then a row applies to every name that it leads to.
proof fn never_ends(renamings: Renamings, species: Species, next: Species, later: Species) {
  spec rows = renamings.rows

  require rows.next(species) == next,
    renamings.links(next, species),
    renamings.links(species, later)

  claim renamings.replaces(later)

  prove every round: Times {
    every times: Times {
      if round.count >= 0 and rows.after(next, round.count) == species {
        rows.next(rows.after(species, times.count)) is not none
      }
    }
  } by {
    never_ends_after(rows, species, next, round.count, times.count)
  }
}

proof fn misses_no_own_row_in(renamings: Renamings, from: Species, to: Species, times: Int) {
  spec rows = renamings.rows
  spec steps = renamings.species_chains.steps

  require rows.after(from, times) == to, rows.species.has(to)

  claim chains.leads_to(steps, renamings.shortcut(from), to)
    and rows.species.has(renamings.shortcut(from))

  decreases times

  shortcut_after_a_row(renamings, from)
  chains.leads_to_itself(steps, from)
  if times > 0 and rows.next(from) is some(next) {
    misses_no_own_row_in(renamings, next, to, times - 1)
    if rows.species.has(from) {
      chains.leads_on(steps, from, from)
      chains.leads_through(steps, from, renamings.shortcut(next), to)
    }
  }
}

proof fn misses_no_own_row(renamings: Renamings, from: Species, to: Species) {
  require renamings.links(from, to), renamings.rows.species.has(to)
  claim chains.leads_to(renamings.species_chains.steps, renamings.shortcut(from), to)

  prove every times: Times {
    if renamings.rows.after(from, times.count) == to {
      chains.leads_to(renamings.species_chains.steps, renamings.shortcut(from), to)
    }
  } by {
    misses_no_own_row_in(renamings, from, to, times.count)
  }
}
