// Follows rows that each lead from one name to another, to where they end or go round in a circle.
// A row may lead from an old name to a new one, or from a taxon to its parent.
part proofs/chains

// Names that each lead to the next, and the last to the first. `line` is the first's row.
pub data Circle<N> { line: Int, members: List<N> }

pub type Chains<N: Key + Copy + Owned> {
  // Where the chain from each name that has a row ends, which is nowhere if it runs into a circle.
  ends: Map<N, End<N>>,
  pub readonly circles: List<Circle<N>>,
  pub readonly steps: Map<N, Step<N>>,  // These are the table's rows.
}
  // A name ends where the one that its row leads to does.
  claim every from, step in @steps { @end_of(from) == @end_of(step.to) }

  // No chain ends at a name that has a row, and any other name is its own end.
  claim every name: N {
    if @end_of(name) is some(last) { not @steps.has(last) }
  }

  claim every name: N { @steps.has(name) or @end_of(name) == name }

  // A name's end is one that its own rows lead to, and it has none only if they lead into a circle
  // that's listed.
  claim every from, _ in @steps {
    match @end_of(from) {
      some(last) => leads_to(@steps, from, last)
      none => leads_into(@steps, from, @circles)
    }
  }

  // What's listed is a circle, and its members have no end.
  claim every circle in @circles { is_circle(circle, @steps) }
  claim every circle in @circles {
    every member in circle.members { @end_of(member) is none }
  }

  // No circle is listed twice.
  claim every i in 0..@circles.size {
    every j in 0..i { not @circles[j].members.has(@circles[i].members[0]) }
  }

type End<N> = ends_at(N) | circular

pub data Step<N> { to: N, line: Int }

// Returns none if the name's rows lead into a circle.
pub fn Chains.end_of(self, name: N) -> N? {
  match @ends.get(name) {
    none => name
    some(:ends_at(last)) => last
    some(:circular) => none
  }
}

// Follows each row once, however long the chains are.
pub fn follow_all<N: Key + Copy + Owned>(take steps: Map<N, Step<N>>) -> Chains<N> {
  claim identical(result.steps, old steps)

  var ends = Map<N, End<N>>(), circles = List<Circle<N>>()
  for start, _ in steps {
    invariant every from, _ in steps { _rest.has(from) or ends.has(from) }
    invariant every from, _ in ends { is_settled(from, steps, ends) }
    invariant every from, end in ends { is_reached(from, end, steps, circles) }
    invariant every circle in circles { is_circle(circle, steps) }
    invariant every circle in circles {
      every member in circle.members { ends.get(member) == :circular }
    }

    invariant every i in 0..circles.size {
      every j in 0..i { not circles[j].members.has(circles[i].members[0]) }
    }

    var path = Set<N>(), at = start
    while steps.has(at) and not ends.has(at) and not path.has(at) {
      invariant at == start or path.has(start)
      invariant every from in path {
        steps.has(from)
          and not ends.has(from)
          and (path.has(steps[from].to) or steps[from].to == at)
      }

      invariant every from in path { leads_to(steps, from, at) }

      proof leads_to_itself(steps, at)
      prove every from in path { leads_to(steps, from, steps[at].to) } by {
        leads_on(steps, from, at)
      }

      proof leads_on(steps, at, at)
      path.add(at)
      at = steps[at].to
    }

    came_round = path.has(at)
    if came_round {
      circle = circle_from(at, steps)
      proof stays_on_path(circle, steps, path)
      circles.push(circle)
    }

    prove every from, end in ends { is_reached(from, end, steps, circles) }
    spec last = at
    end: End<N> = if came_round { :circular } else { ends.get(at) else :ends_at(at) }
    proof leads_to_itself(steps, last)
    prove is_reached(last, end, steps, circles)
    prove every from in path { is_reached(from, end, steps, circles) } by {
      reached_from_earlier(from, last, end, steps, circles)
    }

    spec before = ends
    for name in path {
      invariant every other: N {
        ends.get(other)
          == if path.has(other) and not _rest.has(other) { end } else { before.get(other) }
      }

      ends[name] = end
    }
  }

  Chains { ends, circles, steps }
}

// Any name whose rows lead back to it is in a circle that's listed.
pub proof fn every_circle_is_listed<N: Key + Copy + Owned>(chains: Chains<N>, name: N) {
  spec steps = chains.steps

  require steps.has(name), leads_to(steps, steps[name].to, name)

  claim chains.circles.any(circle => circle.members.has(name))

  if chains.end_of(name) is some(last) { comes_back(steps, name, last) }
  prove every circle in chains.circles {
    if leads_to(steps, name, circle.members[0]) { circle.members.has(name) }
  } by {
    // The circle leads back to the name, and it leads only to its own members.
    comes_back(steps, name, circle.members[0])
    stays_in_circle(circle, steps, name)
  }
}

// A name with a row ends where the next name does, and never at one that has a row.
spec fn is_settled<N: Key + Copy>(from: N, steps: Map<N, Step<N>>, ends: Map<N, End<N>>) -> Bool {
  step = steps.get(from) else return false
  end = ends.get(from) else return false
  if end is :ends_at(last) and steps.has(last) { return false }
  if steps.has(step.to) { ends.get(step.to) == end } else { end == :ends_at(step.to) }
}

// Where a name leads after some rows. It stays at one that has no row.
pub spec fn followed<N: Key + Copy>(steps: Map<N, Step<N>>, name: N, times: Int) -> N {
  if times <= 0 { return name }
  previous = followed(steps, name, times - 1)
  if steps.has(previous) { steps[previous].to } else { previous }
}

pub spec data Times { count: Int }

pub spec fn leads_to<N: Key + Copy>(steps: Map<N, Step<N>>, from: N, to: N) -> Bool {
  opaque
  any times: Times {
    times.count >= 0 and followed(steps, from, times.count) == to
  }
}

pub spec fn leads_into<N: Key + Copy>(
  steps: Map<N, Step<N>>,
  from: N,
  circles: [Circle<N>],
) -> Bool {
  any circle in circles {
    circle.members.size > 0 and leads_to(steps, from, circle.members[0])
  }
}

// Its members go round just once, and it has the line of the first one's row.
pub spec fn is_circle<N: Key + Copy>(circle: Circle<N>, steps: Map<N, Step<N>>) -> Bool {
  members = circle.members
  members.size > 0
    and (every i, member in members {
      steps.has(member)
        and steps[member].to == members[if i + 1 < members.size { i + 1 } else { 0 }]
    })
    and (every i in 1..members.size { members[i] != members[0] })
    and circle.line == steps[members[0]].line
}

fn circle_from<N: Key + Copy + Owned>(first: N, steps: Map<N, Step<N>>) -> Circle<N> {
  claim is_circle(result, steps) and result.members[0] == first

  var members: List<N> = [first], at = steps[first].to
  while at != first {
    invariant every i, member in members {
      steps.has(member)
        and steps[member].to == if i + 1 < members.size { members[i + 1] } else { at }
    }

    members.push(at)
    at = steps[at].to
  }

  Circle { line: steps[first].line, members }
}
