// Lemmas about following chains a row at a time.
part of chains

spec fn is_reached<N: Key + Copy>(
  from: N,
  end: End<N>,
  steps: Map<N, Step<N>>,
  circles: [Circle<N>],
) -> Bool {
  match end {
    :ends_at(last) => leads_to(steps, from, last)
    :circular => leads_into(steps, from, circles)
  }
}

proof fn leads_in<N: Key + Copy>(steps: Map<N, Step<N>>, from: N, times: Times) {
  require times.count >= 0
  claim leads_to(steps, from, followed(steps, from, times.count))
}

pub proof fn leads_to_itself<N: Key + Copy>(steps: Map<N, Step<N>>, name: N) {
  claim leads_to(steps, name, name)
}

proof fn times_add_up<N: Key + Copy>(steps: Map<N, Step<N>>, from: N, a: Int, b: Int) {
  require a >= 0, b >= 0
  claim followed(steps, followed(steps, from, a), b) == followed(steps, from, a + b)

  if b > 0 { times_add_up(steps, from, a, b - 1) }
}

pub proof fn leads_through<N: Key + Copy>(steps: Map<N, Step<N>>, from: N, via: N, to: N) {
  require leads_to(steps, from, via), leads_to(steps, via, to)
  claim leads_to(steps, from, to)
  prove every a: Times {
    every b: Times {
      if a.count >= 0
          and b.count >= 0
          and followed(steps, from, a.count) == via
          and followed(steps, via, b.count) == to {
        leads_to(steps, from, to)
      }
    }
  } by {
    times_add_up(steps, from, a.count, b.count)
  }
}

pub proof fn leads_on<N: Key + Copy>(steps: Map<N, Step<N>>, from: N, via: N) {
  require leads_to(steps, from, via), steps.has(via)
  claim leads_to(steps, from, steps[via].to)

  leads_in(steps, via, Times { count: 1 })
  leads_through(steps, from, via, steps[via].to)
}

proof fn reached_from_earlier<N: Key + Copy>(
  from: N,
  via: N,
  end: End<N>,
  steps: Map<N, Step<N>>,
  circles: [Circle<N>],
) {
  require leads_to(steps, from, via), is_reached(via, end, steps, circles)
  claim is_reached(from, end, steps, circles)

  match end {
    :ends_at(last) => leads_through(steps, from, via, last)
    :circular => prove every circle in circles {
      if circle.members.size > 0 and leads_to(steps, via, circle.members[0]) {
        leads_to(steps, from, circle.members[0])
      }
    } by {
      leads_through(steps, from, via, circle.members[0])
    }
  }
}

proof fn stays_on_path<N: Key + Copy>(circle: Circle<N>, steps: Map<N, Step<N>>, path: Set<N>) {
  require is_circle(circle, steps), path.has(circle.members[0])
  require every from in path { steps.has(from) and path.has(steps[from].to) }
  claim every i in 0..circle.members.size { path.has(circle.members[i]) }
}

proof fn comes_back_after<N: Key + Copy>(steps: Map<N, Step<N>>, name: N, times: Int) {
  require steps.has(name), leads_to(steps, steps[name].to, name)

  spec later = followed(steps, name, times)
  claim steps.has(later) and leads_to(steps, steps[later].to, name)

  if times <= 0 { return }
  comes_back_after(steps, name, times - 1)
  if later != name { leads_from_next(steps, later, name) }
}

// If a name comes back to itself, so does any name that it leads to.
proof fn comes_back<N: Key + Copy>(steps: Map<N, Step<N>>, name: N, later: N) {
  require steps.has(name), leads_to(steps, steps[name].to, name)
  require leads_to(steps, name, later)
  claim steps.has(later) and leads_to(steps, later, name)

  prove every times: Times {
    if followed(steps, name, times.count) == later {
      steps.has(later) and leads_to(steps, steps[later].to, name)
    }
  } by {
    comes_back_after(steps, name, times.count)
  }
}

proof fn leads_from_next<N: Key + Copy>(steps: Map<N, Step<N>>, from: N, to: N) {
  require leads_to(steps, from, to), from != to
  claim steps.has(from) and leads_to(steps, steps[from].to, to)

  prove every times: Times {
    if times.count >= 0 and followed(steps, from, times.count) == to {
      steps.has(from) and leads_to(steps, steps[from].to, to)
    }
  } by {
    prove if not steps.has(from) { followed(steps, from, times.count) == from }
    times_add_up(steps, from, 1, times.count - 1)
  }
}

proof fn stays_in_circle<N: Key + Copy>(circle: Circle<N>, steps: Map<N, Step<N>>, name: N) {
  require is_circle(circle, steps), leads_to(steps, circle.members[0], name)
  claim circle.members.has(name)
  prove every times: Times {
    circle.members.has(followed(steps, circle.members[0], times.count))
  }
}
