// The table of genera, and of the groups that they belong to.
import ./chains { Chains, Step, Times }
import ./finds { Find }
import ./names
import ./ranges
import ./tables

part proofs/taxa

// A group is anything above a genus.
pub type Rank = genus | group

pub type Taxa { ranks: Map<Text, Rank>, parents: Map<Text, Step<Text>> }
  claim every name, parent in @parents { @ranks.has(name) and @ranks.get(parent.to) == :group }

pub fn Taxa.parse(text: Str) -> Taxa {
  Taxa.of_rows(tables.read_rows(text, ["name", "rank", "parent"]))
}

fn Taxa.of_rows(rows: [tables.Row]) -> Taxa {
  // Each row gives its name's rank and parent, and nothing is listed without a row.
  claim if succeeds {
    every row in rows { has_row(result.ranks, result.parents, row) }
  }

  claim if succeeds {
    every name, _ in result.ranks {
      any row in rows { row.cells[0] == name }
    }
  }

  // A name whose rank speaks of a genus is never taken for a group, whose finds count under none.
  claim if succeeds {
    every row in rows { not is_demoted(result.ranks, row) }
  }

  var ranks = Map<Text, Rank>(), parents = Map<Text, Step<Text>>()
  for at, row in rows {
    invariant every done in rows[..at] { has_row(ranks, parents, done) }
    invariant every child, _ in parents { ranks.has(child) }

    name = row.cells[0]
    rank = parse_rank(row)
    if ranks.has(name) { fail row.error("{name} is listed twice") }
    ranks[name] = rank
    if not row.cells[2].is_empty() { parents[name] = Step { to: row.cells[2], line: row.line } }
  }

  for name, parent in parents {
    message = match ranks.get(parent.to) {
      some(:group) => continue
      some(:genus) => "the parent of {name} has to be a group, and {parent.to} is a genus"
      none => "the parent of {name} has to be a group, and '{parent.to}' isn't listed"
    }

    fail tables.TableError { line: parent.line, message }
  }

  if chains.follow_all(parents).circles.first() is some(circle) {
    fail tables.TableError { line: circle.line, message: "{circle.members[0]} is its own ancestor" }
  }

  Taxa { ranks, parents }
}

spec fn has_row(ranks: Map<Text, Rank>, parents: Map<Text, Step<Text>>, row: tables.Row) -> Bool {
  [name, rank, parent, ..] = row.cells else return false
  ranks.has(name)
    and (ranks[name] is :genus) == rank.equals_no_case_ascii("genus")
    and if parent.is_empty() {
      not parents.has(name)
    } else {
      parents.has(name) and parents[name].to == parent
    }
}

spec fn is_demoted(ranks: Map<Text, Rank>, row: tables.Row) -> Bool {
  [name, rank, ..] = row.cells else return false
  rank.lower_ascii().contains("genus") and ranks.get(name) != :genus
}

fn parse_rank(row: tables.Row) -> Rank {
  name = row.cells[0]
  rank = row.cells[1]
  if not names.is_name(name) {
    fail row.error("'{name}' isn't just a name of one capitalized word")
  }

  if rank.is_empty() { fail row.error("{name} has no rank") }
  if not rank.lower_ascii().contains("genus") { return :group }
  if not rank.equals_no_case_ascii("genus") {
    fail row.error("{name} has the rank '{rank}'; write 'genus' or a group's rank")
  }

  if names.ends_like_a_family(name) {
    fail row.error("{name} ends like a family, so it can't be a genus")
  }

  :genus
}

// Returns none if the name isn't listed.
pub fn Taxa.rank(self, name: Str) -> Rank? { try @ranks.get(name) }

// A group and all that lies below it.
pub type Group {
  name: Text,
  // These lead from each name up through its parents, but not past this one.
  lineages: Chains<Text>,
}

// Whether the name is the group's own, or lies below it at any depth.
spec fn Taxa.lies_within(self, name: Text, group: Text) -> Bool {
  chains.leads_to(@parents, name, group)
}

// Returns none unless the name is listed as a group.
pub fn Taxa.group(self, name: Text) -> Group? {
  claim (result is not none) == (@rank(name) == :group)
  claim if result is some(group) {
    every other: Text { group.has(other) == @lies_within(other, name) }
  }

  if @rank(name) != :group { return none }
  lineages = chains.follow_all(@parents.filter((child, _) => child != name))
  prove every other: Text {
    (lineages.end_of(other) == name) == @lies_within(other, name)
  } by {
    ends_at_the_cut(@parents, lineages, name, other)
  }

  Group { name, lineages }
}

// The lineages stop at the group, so a name is in it if its own lineage ends there.
fn Group.has(self, name: Text) -> Bool { @lineages.end_of(name) == @name }

pub fn Group.own_finds(self, take finds: List<Find>) -> List<Find> {
  claim result == (old finds).filter(find => @has(find.taxon.genus_or_group()))

  finds.retain(find => @has(find.taxon.genus_or_group()))
  finds
}

// A genus in the group has just the finds that it had, in the same order, and no other genus is
// left. Its ranges and its records are worked out from those finds alone.
pub proof fn a_group_keeps_whole_genera(group: Group, finds: List<Find>) {
  spec kept = group.own_finds(finds)
  claim every genus in ranges.by_genus(kept) {
    group.has(genus.name) and ranges.by_genus(finds).has(genus)
  }

  claim every genus in ranges.by_genus(finds) {
    not group.has(genus.name) or ranges.by_genus(kept).has(genus)
  }

  prove every name: Text {
    kept.filter(find => find.genus() == name)
      == if group.has(name) { finds.filter(find => find.genus() == name) } else { [] }
  } by {
    keeps_all_or_none(group, finds, name)
  }
}
