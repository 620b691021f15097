// Finds where a species that's carried along by its genus's rows first meets a row of its own.
// Going a row at a time would walk the whole of a long chain of genera for every epithet in it.
import ./chains { Chains, Step }
import ./names { Species }
import ./trees { Tree }

pub type Shortcuts {
  numbers: Map<Text, Size>,  // This numbers the epithets that have rows.

  // For a genus that's sunk, and an epithet's number, this has the first genus from there on in
  // which that species has a row.
  ahead: Map<Text, Tree>,
}

pub fn Shortcuts.new(rows: Map<Species, Step<Species>>, genera: Chains<Text>) -> Shortcuts {
  numbers = number_epithets(rows)
  own_rows = rows.keys().group_by(species => species.genus)
  var ahead = Map<Text, Tree>()

  // Each tree is made from the next genus's, so a circle needs one to begin with.
  for circle in genera.circles {
    var tree = Tree.empty
    for genus in reverse circle.members { tree = with_rows_of(genus, tree, own_rows, numbers) }
    ahead[circle.members[0]] = tree
  }

  for start, _ in genera.steps {
    var path = List<Text>(), at = start
    while genera.steps.has(at) and not ahead.has(at) {
      path.push(at)
      at = genera.steps[at].to
    }

    if not ahead.has(at) { ahead[at] = with_rows_of(at, :empty, own_rows, numbers) }
    for genus in reverse path {
      ahead[genus] = with_rows_of(genus, ahead[genera.steps[genus].to], own_rows, numbers)
    }
  }

  Shortcuts { numbers, ahead }
}

fn number_epithets(rows: Map<Species, Step<Species>>) -> Map<Text, Size> {
  var numbers = Map<Text, Size>()
  for species, _ in rows {
    if not numbers.has(species.epithet) { numbers[species.epithet] = numbers.size }
  }

  numbers
}

fn with_rows_of(
  genus: Text,
  take tree: Tree,
  own_rows: Map<Text, List<Species>>,
  numbers: Map<Text, Size>,
) -> Tree {
  for species in own_rows.get(genus) else return tree {
    tree = tree.with_entry(numbers[species.epithet], genus)
  }

  tree
}

// Returns the species as it is if it never meets a row of its own.
pub fn Shortcuts.skip_to_own_row(self, species: Species) -> Species {
  tree = @ahead.get(species.genus) else return species
  number = @numbers.get(species.epithet) else return species
  Species { genus: tree.get(number) else species.genus, epithet: species.epithet }
}
