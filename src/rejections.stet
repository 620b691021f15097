// Why a line of a submission is left out, and what its contributor is told.
import ./names { Species }

// A line that was left out, and why.
pub data Rejection { line: Int, reason: Reason }

pub type Reason =
  | bad_header
  | hidden_header
  | not_indented
  | unknown_age(Text)
  | ambiguous_age(Text)
  | second_age(Text)
  | bad_name(Text)
  | bad_name_or_header(Text)
  | no_header
  | below_bad_header(line: Int)
  | circular_name(Text)
  | unlisted(Text)
  | group_with_epithet(Species)
  | genus_as_group(Text)

pub fn Reason.message(self) -> Text {
  match self {
    :bad_header => "a header has to read 'site NAME | AGE'"
    :hidden_header => "left out, as what's after '#' may be part of a header"
    :not_indented => "a find has to be indented, and a header has to read 'site NAME | AGE'"
    :unknown_age(age) => "'{age}' isn't an interval in the table, or a range of two"
    :ambiguous_age(age) => "'{age}' could be more than one range of intervals"
    :second_age(age) => "'{age}' is a second age; write a range as 'OLDER to YOUNGER'"
    :bad_name(written) => "can't read the name '{written}'"
    :bad_name_or_header(written) => "can't read '{written}' as a name or as a site's header"
    :no_header => "left out, as it comes before any site's header"
    :below_bad_header(line) => "left out, as its site is unknown until line {line} is mended"
    :circular_name(name) => "left out, as the renamings of {name} go round in a circle"
    :unlisted(name) => "left out, as {name} isn't in the table of taxa"
    :group_with_epithet(species) =>
      "left out, as {species.genus} is a group, and can't have the epithet '{species.epithet}'"
    :genus_as_group(name) =>
      "left out, as 'gen. et sp. indet.' needs a group, and {name} is a genus"
  }
}
