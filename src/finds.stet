// What a submission's lines say, once their names and ages have been resolved.
import ./names { Species }
import ./spans { Span }
import ./timescale { Interval }

// How far a find was identified. A group is anything above a genus, such as a family.
pub type Taxon = group(Text) | genus(Text) | species(Species)

pub fn Taxon.genus_or_group(self) -> Str {
  match self {
    :group(name) | :genus(name) => name
    :species(species) => species.genus
  }
}

pub data Site { file: Text, name: Text, age: Interval }

pub data Find {
  site: Frozen<Site>,
  line: Int,
  written: Text,
  taxon: Taxon,  // This is the name that it counts under, after any renamings.
  is_doubtful: Bool,
}

pub fn Find.span(self) -> Span { @site.age.span }

// Returns none if it was only identified to a higher group.
pub fn Find.genus(self) -> Text? {
  match @taxon {
    :group(_) => none
    :genus(genus) => genus
    :species(species) => species.genus
  }
}
