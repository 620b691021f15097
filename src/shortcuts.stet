// Finds where a species that's carried along by its genus's rows first meets a row of its own.
// Going a row at a time would walk the whole of a long chain of genera for every epithet in it.
import ./chains { Chains, Circle, Step, Times }
import ./names { Species }
import ./trees { Tree }

part proofs/shortcuts

pub type SpeciesRows = Map<Species, Step<Species>>
pub type GenusRows = Map<Text, Step<Text>>

pub type Shortcuts {
  numbers: Map<Text, Size>,  // This numbers the epithets that have rows.

  // For a genus that's sunk, and an epithet's number, this has the first genus from there on in
  // which that species has a row.
  ahead: Map<Text, Tree>,
}

pub fn Shortcuts.new(rows: SpeciesRows, genera: Chains<Text>) -> Shortcuts {
  claim every species: Species {
    is_skip(rows, genera.steps, species, result.skip_to_own_row(species))
  }

  if genera.steps.is_empty() {
    prove every species: Species { is_skip(rows, genera.steps, species, species) } by {
      stays(rows, genera.steps, species)
    }

    return Shortcuts { numbers: Map(), ahead: Map() }
  }

  own = OwnRows(rows)
  var ahead = Map<Text, Tree>()

  // Each tree is made from the next genus's, so a circle needs one to begin with.
  for circle in genera.circles {
    invariant every genus, tree in ahead { own.is_right(tree, genus, genera.steps) }

    ahead[circle.members[0]] = own.once_round(circle, genera)
  }

  for start, _ in genera.steps {
    invariant every genus, tree in ahead { own.is_right(tree, genus, genera.steps) }
    invariant every genus, _ in genera.steps { _rest.has(genus) or ahead.has(genus) }

    add_trees(edit ahead, start, own, genera.steps)
  }

  spec before = own
  shortcuts = Shortcuts { numbers: own.numbers, ahead }
  prove every species: Species {
    is_skip(rows, genera.steps, species, shortcuts.skip_to_own_row(species))
  } by {
    skips_rightly(shortcuts, before, genera.steps, species)
  }

  shortcuts
}

// Gives a tree to the genus, and to each one after it that has none yet.
fn add_trees(edit ahead: Map<Text, Tree>, start: Text, own: OwnRows, genera: GenusRows) {
  proved require every genus, tree in ahead { own.is_right(tree, genus, genera) }
  claim every genus, tree in ahead { own.is_right(tree, genus, genera) }
  claim ahead.has(start) and every genus, _ in old ahead { ahead.has(genus) }

  var path = List<Text>(), at = start
  while genera.has(at) and not ahead.has(at) {
    invariant start == if path.is_empty() { at } else { path[0] }

    path.push(at)
    at = genera[at].to
  }

  if not ahead.has(at) { ahead[at] = own.added_to(:empty, at) }

  for genus in reverse path {
    invariant every known, tree in ahead { own.is_right(tree, known, genera) }

    next = ahead[genera[genus].to]
    tree = own.added_to(next, genus)
    proof is_right_a_row_earlier(own, genera, genus, next, tree)
    ahead[genus] = tree
  }
}

// The species that have rows.
type OwnRows {
  by_genus: Map<Text, List<Species>>,
  numbers: Map<Text, Size>,
  rows: ProofOnly<SpeciesRows>,
}
  claim every species, _ in @rows { @numbers.has(species.epithet) }
  claim every species, _ in @rows {
    @by_genus.has(species.genus) and @by_genus[species.genus].has(species)
  }
  claim every genus, members in @by_genus {
    every species in members { species.genus == genus and @rows.has(species) }
  }
  claim every a, number in @numbers {
    every b, other in @numbers { a == b or number != other }
  }

fn OwnRows.new(rows: SpeciesRows) -> OwnRows {
  claim identical(result.rows, rows)

  var numbers = Map<Text, Size>()
  for species, _ in rows {
    invariant every _, number in numbers { number < numbers.size }

    if not numbers.has(species.epithet) { numbers[species.epithet] = numbers.size }
  }

  by_genus = rows.keys().group_by(species => species.genus)
  OwnRows { by_genus, numbers, rows: proof_only(rows) }
}

// Puts one genus's rows in front of those in the tree.
fn OwnRows.added_to(self, later: Tree, genus: Text) -> Tree {
  claim @extends(result, later, genus)

  members = @by_genus.get(genus) else return later
  var tree = later
  for at, species in members {
    invariant every epithet, number in @numbers {
      tree.at(number)
        == if members[..at].has(Species { genus, epithet }) { genus } else { later.at(number) }
    }

    tree = tree.with_entry(@numbers[species.epithet], genus)
  }

  tree
}

// The tree for a circle's first genus.
fn OwnRows.once_round(self, circle: Circle<Text>, genera: Chains<Text>) -> Tree {
  proved require chains.is_circle(circle, genera.steps)
  claim @is_right(result, circle.members[0], genera.steps)

  var tree = Tree.empty
  for at, genus in reverse circle.members {
    invariant @is_right_so_far(tree, circle.members, at, genera.steps)

    spec later = tree
    tree = @added_to(tree, genus)
    proof is_right_further_round(self, genera.steps, circle, at, later, tree)
  }

  proof is_right_all_round(self, genera.steps, circle, tree)
  tree
}

// Returns the species as it is if it never meets a row of its own.
pub fn Shortcuts.skip_to_own_row(self, species: Species) -> Species {
  tree = @ahead.get(species.genus) else return species
  number = @numbers.get(species.epithet) else return species
  Species { genus: tree.get(number) else species.genus, epithet: species.epithet }
}

// Whether `to` is the first name with its own row that genus rows take `from` to, or else `from`.
pub spec fn is_skip(rows: SpeciesRows, genera: GenusRows, from: Species, to: Species) -> Bool {
  if rows.has(to) {
    drifts_to(rows, genera, from, to)
  } else {
    to == from and meets_no_row(rows, genera, from)
  }
}

// Where a species is after some genus rows. It stays once it has a row of its own.
pub spec fn drifted(rows: SpeciesRows, genera: GenusRows, species: Species, times: Int) -> Species {
  if times <= 0 or rows.has(species) or not genera.has(species.genus) { return species }
  drifted(rows, genera, Species { ..species, genus: genera[species.genus].to }, times - 1)
}

pub spec fn drifts_to(rows: SpeciesRows, genera: GenusRows, from: Species, to: Species) -> Bool {
  opaque
  any times: Times { drifted(rows, genera, from, times.count) == to }
}

pub spec fn meets_no_row(rows: SpeciesRows, genera: GenusRows, species: Species) -> Bool {
  opaque
  every times: Times { not rows.has(drifted(rows, genera, species, times.count)) }
}
