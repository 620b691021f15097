// Says which taxon a name counts under. This is the one place that tells a genus from a group: by
// the table of taxa if there is one, and otherwise by the name's form.
import ./finds { Taxon }
import ./names { Identification, Name, Species, ends_like_a_family }
import ./rejections { Reason }
import ./renamings { Renamings, a_species_ends_where_its_rows_do }
import ./taxa { Rank, Taxa }

// By its form, "Ausidae bus" is a group with an epithet, which is no name at all. With a table it's
// read like any species, so that its message can say what the table has against it.
pub fn read_name(written: Str, taxa: Taxa?) -> Identification? {
  found = try names.parse(written)
  if taxa is none and found.name is :species(species) and ends_like_a_family(species.genus) {
    return none
  }

  found
}

// Fails if the name's renamings never end, or the table of taxa rules it out.
pub fn resolve(name: Name, renamings: Renamings, taxa: Taxa?) -> Taxon {
  claim succeeds == can_count(name, renamings, taxa)
  claim if succeeds { stands_for(name, result, renamings, taxa) }
  claim if succeeds {
    not (result is :species(species) and renamings.replaces(species))
  }

  if taxa is some(listed) { by_table(name, renamings, listed) } else { by_form(name, renamings) }
}

// What's taken for a group isn't renamed.
fn by_form(name: Name, renamings: Renamings) -> Taxon {
  match name {
    :species(species) => :species(latest_species(species, renamings))
    :bare(word) if not ends_like_a_family(word) => :genus(latest_word(word, renamings))
    :bare(word) | :indet(word) | :gen_indet(word) => :group(word)
  }
}

// A name is looked up after its renamings, so old names needn't be listed.
fn by_table(name: Name, renamings: Renamings, taxa: Taxa) -> Taxon {
  match name {
    :species(species) => {
      latest = latest_species(species, renamings)
      if listed_rank(latest.genus, taxa) is :group { fail Reason.group_with_epithet(latest) }
      :species(latest)
    }
    :bare(word) | :indet(word) => {
      latest = latest_word(word, renamings)
      if listed_rank(latest, taxa) is :genus { :genus(latest) } else { :group(latest) }
    }
    :gen_indet(word) => {
      if listed_rank(word, taxa) is :genus { fail Reason.genus_as_group(word) }
      :group(word)
    }
  }
}

fn latest_species(species: Species, renamings: Renamings) -> Species {
  proof a_species_ends_where_its_rows_do(renamings, species)
  renamings.latest_name(species) else fail Reason.circular_name(species.name())
}

fn latest_word(word: Text, renamings: Renamings) -> Text {
  renamings.latest_genus(word) else fail Reason.circular_name(word)
}

fn listed_rank(word: Str, taxa: Taxa) -> Rank { taxa.rank(word) else fail Reason.unlisted(word) }

// Whether a find that was written with this name should count under this taxon.
pub spec fn stands_for(name: Name, taxon: Taxon, renamings: Renamings, taxa: Taxa?) -> Bool {
  match name {
    :species(species) => taxon is :species(counted) and renamings.latest_name(species) == counted
    :bare(word) | :indet(word) if may_be_a_genus(name, taxa) => renamings.latest_genus(word)
        is some(latest)
      and taxon == if is_listed_as(:group, latest, taxa) { :group(latest) } else { :genus(latest) }
    :bare(word) | :indet(word) | :gen_indet(word) => taxon == :group(word)
  }
}

// Whether the name's renamings end, at one that the table of taxa allows.
pub spec fn can_count(name: Name, renamings: Renamings, taxa: Taxa?) -> Bool {
  match name {
    :species(species) => renamings.latest_name(species) is some(latest)
      and (taxa is none or is_listed_as(:genus, latest.genus, taxa))
    :bare(word) | :indet(word) if may_be_a_genus(name, taxa) => renamings.latest_genus(word)
        is some(latest)
      and (taxa is none or is_listed_as(:genus, latest, taxa) or is_listed_as(:group, latest, taxa))
    :bare(word) | :indet(word) | :gen_indet(word) =>
      taxa is none or is_listed_as(:group, word, taxa)
  }
}

spec fn may_be_a_genus(name: Name, taxa: Taxa?) -> Bool {
  taxa is not none or (name is :bare(word) and not ends_like_a_family(word))
}

pub spec fn is_listed_as(rank: Rank, name: Str, taxa: Taxa?) -> Bool {
  taxa is some(listed) and listed.rank(name) == rank
}
