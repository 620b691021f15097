// Lemmas about following parents up as far as one group, and about keeping its finds.
part of taxa

spec fn is_cut_at(lineages: Chains<Text>, parents: Map<Text, Step<Text>>, group: Text) -> Bool {
  every name: Text {
    lineages.steps.get(name) == if name == group { none } else { parents.get(name) }
  }
}

proof fn follows_parents(
  parents: Map<Text, Step<Text>>,
  lineages: Chains<Text>,
  group: Text,
  name: Text,
  times: Int,
) {
  require is_cut_at(lineages, parents, group)
  claim chains.leads_to(parents, name, chains.followed(lineages.steps, name, times))
  claim lineages.end_of(name) == group
    or lineages.end_of(name) == lineages.end_of(chains.followed(parents, name, times))

  if times <= 0 { return }

  follows_parents(parents, lineages, group, name, times - 1)
  previous = chains.followed(lineages.steps, name, times - 1)
  if lineages.steps.has(previous) { chains.leads_on(parents, name, previous) }
}

proof fn ends_at_the_cut(
  parents: Map<Text, Step<Text>>,
  lineages: Chains<Text>,
  group: Text,
  name: Text,
) {
  require is_cut_at(lineages, parents, group)
  claim (lineages.end_of(name) == group) == chains.leads_to(parents, name, group)

  prove every times: Times {
    chains.leads_to(parents, name, chains.followed(lineages.steps, name, times.count))
      and (chains.followed(parents, name, times.count) != group or lineages.end_of(name) == group)
  } by {
    follows_parents(parents, lineages, group, name, times.count)
  }
}

proof fn keeps_all_or_none(group: Group, finds: [Find], name: Text) {
  spec kept = finds.filter(find => group.has(find.taxon.genus_or_group()))
  claim kept.filter(find => find.genus() == name)
    == if group.has(name) { finds.filter(find => find.genus() == name) } else { [] }

  if finds.size > 0 { keeps_all_or_none(group, finds[..finds.size - 1], name) }
}
