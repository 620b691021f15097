// Lemmas about following renamings a row at a time.
part of renamings

spec fn is_reached(from: Species, end: End, steps: Map<Species, Step>, circles: [Circle]) -> Bool {
  match end {
    :named(latest) => leads_to(steps, from, latest)
    :circular => leads_into(steps, from, circles)
  }
}

proof fn leads_in(steps: Map<Species, Step>, from: Species, times: Times) {
  require times.count >= 0
  claim leads_to(steps, from, renamed(steps, from, times.count))
}

proof fn leads_to_itself(steps: Map<Species, Step>, species: Species) {
  claim leads_to(steps, species, species)
}

proof fn renamings_add_up(steps: Map<Species, Step>, from: Species, a: Int, b: Int) {
  require a >= 0, b >= 0
  claim renamed(steps, renamed(steps, from, a), b) == renamed(steps, from, a + b)

  if b > 0 { renamings_add_up(steps, from, a, b - 1) }
}

proof fn leads_through(steps: Map<Species, Step>, from: Species, via: Species, to: Species) {
  require leads_to(steps, from, via), leads_to(steps, via, to)
  claim leads_to(steps, from, to)
  prove every a: Times {
    every b: Times {
      if a.count >= 0
          and b.count >= 0
          and renamed(steps, from, a.count) == via
          and renamed(steps, via, b.count) == to {
        leads_to(steps, from, to)
      }
    }
  } by {
    renamings_add_up(steps, from, a.count, b.count)
  }
}

proof fn leads_on(steps: Map<Species, Step>, from: Species, via: Species) {
  require leads_to(steps, from, via), steps.has(via)
  claim leads_to(steps, from, steps[via].to)

  leads_in(steps, via, Times { count: 1 })
  leads_through(steps, from, via, steps[via].to)
}

proof fn reached_from_earlier(
  from: Species,
  via: Species,
  end: End,
  steps: Map<Species, Step>,
  circles: [Circle],
) {
  require leads_to(steps, from, via), is_reached(via, end, steps, circles)
  claim is_reached(from, end, steps, circles)

  match end {
    :named(latest) => leads_through(steps, from, via, latest)
    :circular => prove every circle in circles {
      if circle.members.size > 0 and leads_to(steps, via, circle.members[0]) {
        leads_to(steps, from, circle.members[0])
      }
    } by {
      leads_through(steps, from, via, circle.members[0])
    }
  }
}

proof fn stays_on_path(circle: Circle, steps: Map<Species, Step>, path: Set<Species>) {
  require is_circle(circle, steps), path.has(circle.members[0])
  require every from in path { steps.has(from) and path.has(steps[from].to) }
  claim every i in 0..circle.members.size { path.has(circle.members[i]) }
}

proof fn comes_back_after(steps: Map<Species, Step>, species: Species, times: Int) {
  require steps.has(species), leads_to(steps, steps[species].to, species)

  spec later = renamed(steps, species, times)
  claim steps.has(later) and leads_to(steps, steps[later].to, species)

  if times <= 0 { return }
  comes_back_after(steps, species, times - 1)
  if later != species { leads_from_next(steps, later, species) }
}

// If a species comes back to itself, so does any name that it leads to.
proof fn comes_back(steps: Map<Species, Step>, species: Species, later: Species) {
  require steps.has(species), leads_to(steps, steps[species].to, species)
  require leads_to(steps, species, later)
  claim steps.has(later) and leads_to(steps, later, species)

  prove every times: Times {
    if renamed(steps, species, times.count) == later {
      steps.has(later) and leads_to(steps, steps[later].to, species)
    }
  } by {
    comes_back_after(steps, species, times.count)
  }
}

proof fn leads_from_next(steps: Map<Species, Step>, from: Species, to: Species) {
  require leads_to(steps, from, to), from != to
  claim steps.has(from) and leads_to(steps, steps[from].to, to)

  prove every times: Times {
    if times.count >= 0 and renamed(steps, from, times.count) == to {
      steps.has(from) and leads_to(steps, steps[from].to, to)
    }
  } by {
    prove if not steps.has(from) { renamed(steps, from, times.count) == from }
    renamings_add_up(steps, from, 1, times.count - 1)
  }
}

proof fn stays_in_circle(circle: Circle, steps: Map<Species, Step>, species: Species) {
  require is_circle(circle, steps), leads_to(steps, circle.members[0], species)
  claim circle.members.has(species)
  prove every times: Times {
    circle.members.has(renamed(steps, circle.members[0], times.count))
  }
}

proof fn keeps_latest_name(renamings: Renamings, from: Species, times: Int) {
  claim renamings.latest_name(renamed(renamings.steps, from, times)) == renamings.latest_name(from)

  if times > 0 { keeps_latest_name(renamings, from, times - 1) }
}
