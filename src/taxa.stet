// The table of genera, and of the groups that they belong to.
import ./chains { Chains, Step }
import ./finds { Find }
import ./names
import ./tables

// A group is anything above a genus.
pub type Rank = genus | group

pub type Taxa { ranks: Map<Text, Rank>, parents: Map<Text, Step<Text>> }

pub fn Taxa.parse(text: Str) -> Taxa {
  var ranks = Map<Text, Rank>(), parents = Map<Text, Step<Text>>()
  for row in tables.read_rows(text, ["name", "rank", "parent"]) {
    name = row.cells[0]
    rank = parse_rank(row)
    if ranks.has(name) { fail row.error("{name} is listed twice") }
    ranks[name] = rank
    if not row.cells[2].is_empty() { parents[name] = Step { to: row.cells[2], line: row.line } }
  }

  for name, parent in parents {
    message = match ranks.get(parent.to) {
      some(:group) => continue
      some(:genus) => "the parent of {name} has to be a group, and {parent.to} is a genus"
      none => "the parent of {name} has to be a group, and '{parent.to}' isn't listed"
    }

    fail tables.TableError { line: parent.line, message }
  }

  if chains.follow_all(parents).circles.first() is some(circle) {
    fail tables.TableError { line: circle.line, message: "{circle.members[0]} is its own ancestor" }
  }

  Taxa { ranks, parents }
}

fn parse_rank(row: tables.Row) -> Rank {
  name = row.cells[0]
  rank = row.cells[1]
  if not names.is_name(name) {
    fail row.error("'{name}' isn't just a name of one capitalized word")
  }

  if rank.is_empty() { fail row.error("{name} has no rank") }
  if not rank.equals_no_case_ascii("genus") { return :group }
  if not names.is_genus(name) {
    fail row.error("{name} ends like a family, so it can't be a genus")
  }

  :genus
}

// Returns none if the name isn't listed.
pub fn Taxa.rank(self, name: Str) -> Rank? { try @ranks.get(name) }

// A group and all that lies below it.
pub type Group {
  name: Text,
  // These lead from each name up through its parents, but not past this one.
  lineages: Chains<Text>,
}

// Returns none unless the name is listed as a group.
pub fn Taxa.group(self, name: Str) -> Group? {
  if @rank(name) != :group { return none }
  Group { name, lineages: chains.follow_all(@parents.filter((child, _) => child != name)) }
}

fn Group.has(self, name: Text) -> Bool { @lineages.latest_name(name) == @name }

pub fn Group.own_finds(self, take finds: List<Find>) -> List<Find> {
  finds.retain(find => @has(find.taxon.genus_or_group()))
  finds
}
