// What a submission's lines say, once their names and ages have been resolved.
import ./names { Taxon }
import ./spans { Span }
import ./timescale { Interval }

pub data Site { file: Text, name: Text, age: Interval }

pub data Find {
  site: Frozen<Site>,
  line: Int,
  written: Text,
  taxon: Taxon,  // This is the name that it counts under, after any renamings.
  is_doubtful: Bool,
}

pub fn Find.span(self) -> Span { @site.age.span }

// Returns none if it was only identified to a higher group.
pub fn Find.genus(self) -> Text? {
  match @taxon {
    :group(_) => none
    :genus(genus) => genus
    :species(species) => species.genus
  }
}
