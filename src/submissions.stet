// Reads contributors' files, in which each site's header is followed by what was found there.
import unicode
import ./finds { Find, Site }
import ./line_ends { with_plain_line_ends }
import ./names { Identification, Judge, Species, Taxon }
import ./ranges
import ./renamings { Renamings, a_species_ends_where_its_rows_do, linked_names_end_together }
import ./taxa { Rank, Taxa }
import ./timescale { Timescale }

// A line that was left out, and why.
pub data Rejection { line: Int, reason: Reason }

pub type Reason =
  | bad_header
  | hidden_header
  | not_indented
  | unknown_age(Text)
  | ambiguous_age(Text)
  | second_age(Text)
  | bad_name(Text)
  | bad_name_or_header(Text)
  | no_header
  | below_bad_header(line: Int)
  | circular_name(Text)
  | unlisted(Text)
  | group_with_epithet(Species)
  | genus_as_group(Text)

pub fn Reason.message(self) -> Text {
  match self {
    :bad_header => "a header has to read 'site NAME | AGE'"
    :hidden_header => "left out, as what's after '#' may be part of a header"
    :not_indented => "a find has to be indented, and a header has to read 'site NAME | AGE'"
    :unknown_age(age) => "'{age}' isn't an interval in the table, or a range of two"
    :ambiguous_age(age) => "'{age}' could be more than one range of intervals"
    :second_age(age) => "'{age}' is a second age; write a range as 'OLDER to YOUNGER'"
    :bad_name(written) => "can't read the name '{written}'"
    :bad_name_or_header(written) => "can't read '{written}' as a name or as a site's header"
    :no_header => "left out, as it comes before any site's header"
    :below_bad_header(line) => "left out, as its site is unknown until line {line} is mended"
    :circular_name(name) => "left out, as the renamings of {name} go round in a circle"
    :unlisted(name) => "left out, as {name} isn't in the table of taxa"
    :group_with_epithet(species) =>
      "left out, as {species.genus} is a group, and can't have the epithet '{species.epithet}'"
    :genus_as_group(name) =>
      "left out, as 'gen. et sp. indet.' needs a group, and {name} is a genus"
  }
}

pub data Submission { finds: List<Find> = [], rejections: List<Rejection> = [] }

// What a line says by itself, whatever is above it.
type Line =
  | blank
  | header(Frozen<Site>)
  | disabled_header
  | faulty_header(Reason)  // This is any line that may have been meant as a header.
  | name(written: Text, found: Identification)
  | faulty_name(Text)

// The site that the next find belongs to.
type Heading = missing | unusable(line: Int) | site(Frozen<Site>)

pub fn parse(
  file: Str,
  text: Str,
  scale: Timescale,
  renamings: Renamings,
  taxa: Taxa?,
) -> Submission {
  // No find counts under a sunk genus, and with a table of taxa only listed genera are counted.
  claim every find in result.finds {
    if find.genus() is some(genus) {
      not renamings.sinks(genus) and (taxa is none or is_listed_as(:genus, genus, taxa))
    }
  }

  // From a find up to the header that dates it, only blanks and comments stand at the margin.
  spec raw_lines = with_plain_line_ends(text).lines()
  claim every find in result.finds {
    any top in 0..find.line - 1 {
      read_line(file, raw_lines[top], scale, judge_for(taxa)) is :header(site)
        and site == find.site
        and every below in top + 1..find.line { not is_at_margin(raw_lines[below]) }
    }
  }

  lines =
    with_plain_line_ends(text).lines().map(raw => read_line(file, raw, scale, judge_for(taxa)))
  place_finds(lines, renamings, taxa)
}

fn judge_for(taxa: Taxa?) -> Judge {
  if taxa is none { :by_form } else { :by_table }
}

spec fn is_at_margin(raw: Str) -> Bool {
  line = raw.trim_prefix("\u{feff}")
  is_blank_or_comment = unicode.trim(line.cut('#').0).is_empty()
  not is_blank_or_comment and line.chars.first() is some(c) and not c.is_space()
}

fn read_line(file: Str, raw: Str, scale: Timescale, judge: Judge) -> Line {
  spec stated = unicode.trim(raw.trim_prefix("\u{feff}").cut('#').0)

  // Only an empty line or a comment is passed over, and a name is all that's before the comment.
  claim (result is :blank | :disabled_header) == stated.is_empty()
  claim if result is :name(_, found) { names.parse(stated, judge) == found }

  // A line that has a bar, or stands at the margin, always ends the site above it.
  claim if stated.has('|') or is_at_margin(raw) { result is :header(_) | :faulty_header(_) }

  // A good header gives just one age, wherever its remark begins.
  claim if result is :header(_) {
    every at, field in raw.trim_prefix("\u{feff}").split('|').list() {
      at < 2 or not scale.is_age(field.cut('#').0)
    }
  }

  line = raw.trim_prefix("\u{feff}")  // Files that were joined have these in the middle too.
  (before_comment, comment) = line.cut('#')
  content = unicode.trim(before_comment)
  remark = comment else ""
  is_indented = line.chars.first() is some(c) and c.is_space()
  has_hidden_header = hides_header(remark, is_indented, scale)
  if content.is_empty() {
    return if has_hidden_header or is_disabled_header(remark, scale) {
      :disabled_header
    } else {
      :blank
    }
  }

  // Either sign is enough, so that a header with one slip in it is still known for one.
  if content.has('|') or starts_with_keyword(content) {
    site = parse_header(file, line, scale) catch reason { return :faulty_header(reason) }
    return :header(Frozen.of(site))
  }

  if has_hidden_header { return :faulty_header(:hidden_header) }
  if names.parse(content, judge) is some(found) {
    if not is_indented { return :faulty_header(:not_indented) }
    return :name(unicode.words(content).join(" "), found)
  }

  if is_indented and not has_bar_or_age(line, scale) { return :faulty_name(content) }
  :faulty_header(:bad_name_or_header(content))
}

// Gives each name its site and its latest genus, or says why it's left out.
fn place_finds(take lines: List<Line>, renamings: Renamings, taxa: Taxa?) -> Submission {
  // A find is what its own line says, at the site whose header is above it.
  claim every find in result.finds { is_from_its_line(find, lines, renamings, taxa) }
  claim every find in result.finds { is_under(lines, find.line - 1, find.site) }

  // No find counts under a name that has been replaced, or under a sunk genus.
  claim every find in result.finds { not (find.genus() is some(genus) and renamings.sinks(genus)) }
  claim every find in result.finds {
    not (find.taxon is :species(species) and renamings.replaces(species))
  }

  // With a table of taxa, a find is of a listed genus, or else of a listed group.
  claim every find in result.finds {
    taxa is none
      or is_listed_as(
        if find.genus() is none { :group } else { :genus },
        find.taxon.genus_or_group(),
        taxa,
      )
  }

  // Each line that could be a find gives either one find or one message, and no other gives any.
  claim every at, line in lines {
    result.finds.count(find => find.line == at + 1)
        + result.rejections.count(rejection => rejection.line == at + 1)
      == if line is :blank | :header(_) | :disabled_header { 0 } else { 1 }
  }

  // A name under a good header is only left out if its renamings never end, or the taxa rule it
  // out.
  claim every at, line in lines {
    if line is :name(_, found) and has_site(lines, at) and can_count(found.taxon, renamings, taxa) {
      any find in result.finds { find.line == at + 1 }
    }
  }

  var finds = List<Find>(), rejections = List<Rejection>(), heading = Heading.missing
  spec given = lines
  for at, line in take lines {
    invariant match heading {
      :site(site) => is_under(given, at, site)
      :missing | :unusable(_) => not has_site(given, at)
    }

    invariant every find in finds { find.line <= at }
    invariant every rejection in rejections { rejection.line <= at }
    invariant every done in 0..at {
      finds.count(find => find.line == done + 1)
          + rejections.count(rejection => rejection.line == done + 1)
        == if given[done] is :blank | :header(_) | :disabled_header { 0 } else { 1 }
    }

    number = at + 1
    match take line {
      :blank => {}
      :header(site) => heading = :site(site)
      :disabled_header => heading = :unusable(number)
      :faulty_header(reason) => {
        heading = :unusable(number)
        rejections.push(Rejection { line: number, reason })
      }
      :faulty_name(written) =>
        rejections.push(Rejection { line: number, reason: :bad_name(written) })
      :name(written, found) => finds.push(Find {
        site: heading.usable_site(),
        line: number,
        written,
        taxon: counted_taxon(found.taxon, renamings, taxa),
        is_doubtful: found.is_doubtful,
      }) catch reason {
        rejections.push(Rejection { line: number, reason })
      }
    }
  }

  Submission { finds, rejections }
}

// Finds of one species are held by one genus, and by no other, though their files use different
// names for it.
pub proof fn a_renamed_species_counts_under_one_genus(
  renamings: Renamings,
  taxa: Taxa?,
  lines: [Line],
  find: Find,
  other_lines: [Line],
  other: Find,
  archive: [Find],
) {
  require place_finds(lines, renamings, taxa).finds.has(find), archive.has(find)
  require place_finds(other_lines, renamings, taxa).finds.has(other), archive.has(other)
  require written_species(find, lines) is some(from)
    and written_species(other, other_lines) is some(to)
    and renamings.links(from, to)

  spec genera = ranges.by_genus(archive)
  claim genera.count(genus => genus.finds.has(find)) == 1
  claim every genus in genera { genus.finds.has(find) == genus.finds.has(other) }

  if written_species(find, lines) is some(from)
      and written_species(other, other_lines) is some(to) {
    linked_names_end_together(renamings, from, to)
  }

  ranges.a_find_is_held_by_one_genus(archive, find)
}

spec fn written_species(find: Find, lines: [Line]) -> Species? {
  if lines.get(find.line - 1) is some(:name(_, found)) and found.taxon is :species(species) {
    species
  } else {
    none
  }
}

spec fn is_from_its_line(find: Find, lines: [Line], renamings: Renamings, taxa: Taxa?) -> Bool {
  some(:name(written, found)) = lines.get(find.line - 1) else return false
  find.written == written and find.is_doubtful == found.is_doubtful and match found.taxon {
    :species(species) =>
      find.taxon is :species(counted) and renamings.latest_name(species) == counted
    :genus(genus) => renamings.latest_genus(genus) is some(latest)
      and find.taxon
        == if is_listed_as(:group, latest, taxa) { :group(latest) } else { :genus(latest) }
    :group(_) => find.taxon == found.taxon
  }
}

// Nothing that might be a header comes between the lines at these two positions.
spec fn is_unbroken(lines: [Line], top: Int, at: Int) -> Bool {
  0 <= top < at <= lines.size
    and every between in top + 1..at { lines[between] is :blank | :name(_, _) | :faulty_name(_) }
}

spec fn is_under(lines: [Line], at: Int, site: Frozen<Site>) -> Bool {
  any top, line in lines {
    line is :header(above) and above == site and is_unbroken(lines, top, at)
  }
}

spec fn has_site(lines: [Line], at: Int) -> Bool {
  any top, line in lines { line is :header(_) and is_unbroken(lines, top, at) }
}

spec fn is_listed_as(rank: Rank, name: Str, taxa: Taxa?) -> Bool {
  taxa is some(listed) and listed.rank(name) == rank
}

spec fn can_count(taxon: Taxon, renamings: Renamings, taxa: Taxa?) -> Bool {
  match taxon {
    :species(species) => renamings.latest_name(species) is some(latest)
      and (taxa is none or is_listed_as(:genus, latest.genus, taxa))
    :genus(genus) => renamings.latest_genus(genus) is some(latest)
      and (taxa is none or is_listed_as(:genus, latest, taxa) or is_listed_as(:group, latest, taxa))
    :group(group) => taxa is none or is_listed_as(:group, group, taxa)
  }
}

fn Heading.usable_site(self) -> Frozen<Site> {
  match self {
    :site(site) => site
    :missing => fail Reason.no_header
    :unusable(line) => fail Reason.below_bad_header(line)
  }
}

fn has_bar_or_age(text: Str, scale: Timescale) -> Bool { text.has('|') or scale.is_named_in(text) }

// A header that has been commented out still ends the site above it.
fn is_disabled_header(comment: Str, scale: Timescale) -> Bool {
  text = unicode.trim_where(comment, c => c == '#' or c.is_space())
  starts_with_keyword(text) and has_bar_or_age(text, scale)
}

// "Quarry #3 | Campanian" only lacks its keyword, and mustn't be read as a genus and a remark.
fn hides_header(remark: Str, is_indented: Bool, scale: Timescale) -> Bool {
  is_numbered = remark.get(0) is some('0'..='9')
  if is_numbered and not is_indented { return has_bar_or_age(remark, scale) }
  remark.has('|') and first_age(remark.split('|').list()[1..], scale) is not none
}

// Each field is what follows a bar, and is read up to any '#' in it.
fn first_age(fields: [Str], scale: Timescale) -> Str? {
  claim (result is none) == every field in fields { not scale.is_age(field.cut('#').0) }

  for field in fields {
    text = field.cut('#').0
    if scale.is_age(text) { return unicode.trim(text) }
  }

  none
}

// This takes in "Site:" and "site5", which a good header can't begin with.
fn starts_with_keyword(text: Str) -> Bool {
  unicode.split_prefix_where(text, c => unicode.is_letter(c)).0.equals_no_case_ascii("site")
}

fn after_keyword(text: Str) -> Str? {
  (keyword, rest) = unicode.split_prefix_where(unicode.trim(text), c => not c.is_space())
  if keyword.equals_no_case_ascii("site") { rest } else { none }
}

// A comment can't begin until after the first bar, since a site may be called "Quarry #3".
fn parse_header(file: Str, line: Str, scale: Timescale) -> Site {
  fields = line.split('|').list()
  [start, dating, ..] = fields else fail Reason.bad_header
  name = unicode.words(after_keyword(start) else fail Reason.bad_header).join(" ")
  written_age = unicode.trim(dating.cut('#').0)
  if name.is_empty() or written_age.is_empty() { fail Reason.bad_header }

  age = scale.resolve(written_age) catch e {
    match e {
      :unknown => fail Reason.unknown_age(written_age)
      :ambiguous => fail Reason.ambiguous_age(written_age)
    }
  }

  // Another age may be the far end of a range, or belong to a header that has been joined on.
  if first_age(fields[2..], scale) is some(second) { fail Reason.second_age(second) }

  Site { file, name, age }
}

fn counted_taxon(taxon: Taxon, renamings: Renamings, taxa: Taxa?) -> Taxon {
  latest = latest_taxon(taxon, renamings)
  if taxa is some(listed) { listed_taxon(latest, listed) } else { latest }
}

fn latest_taxon(taxon: Taxon, renamings: Renamings) -> Taxon {
  if taxon is :species(species) {
    proof a_species_ends_where_its_rows_do(renamings, species)
  }

  match taxon {
    :group(_) => taxon
    :genus(genus) => :genus(renamings.latest_genus(genus) else fail Reason.circular_name(genus))
    :species(species) =>
      :species(renamings.latest_name(species) else fail Reason.circular_name(species.name()))
  }
}

fn listed_taxon(take taxon: Taxon, taxa: Taxa) -> Taxon {
  name = taxon.genus_or_group()
  match taxa.rank(name) {
    none => fail Reason.unlisted(name)
    some(:genus) => if taxon is :group(_) { fail Reason.genus_as_group(name) } else { taxon }
    some(:group) => if taxon is :species(species) {
      fail Reason.group_with_epithet(species)
    } else {
      :group(name)
    }
  }
}
