// Reads a contributor's file, and puts each find under the header of its site.
import ./finds { Find, Site }
import ./line_ends { with_plain_line_ends }
import ./lines { Line, is_at_margin, read_line }
import ./names { Species }
import ./ranges
import ./rejections { Reason, Rejection }
import ./renamings { Renamings, linked_names_end_together }
import ./resolving { can_count, is_listed_as, resolve, stands_for }
import ./taxa { Taxa }
import ./timescale { Timescale }

pub data Submission { finds: List<Find> = [], rejections: List<Rejection> = [] }

// The site that the next find belongs to.
type Heading = missing | unusable(line: Int) | site(Frozen<Site>)

pub fn parse(
  file: Str,
  text: Str,
  scale: Timescale,
  renamings: Renamings,
  taxa: Taxa?,
) -> Submission {
  // No find counts under a sunk genus, and with a table of taxa only listed genera are counted.
  claim every find in result.finds {
    if find.genus() is some(genus) {
      not renamings.sinks(genus) and (taxa is none or is_listed_as(:genus, genus, taxa))
    }
  }

  // From a find up to the header that dates it, only blanks and remarks stand at the margin.
  spec raw_lines = with_plain_line_ends(text).lines()
  claim every find in result.finds {
    any top in 0..find.line - 1 {
      read_line(file, raw_lines[top], scale, taxa) is :header(site)
        and site == find.site
        and every below in top + 1..find.line { not is_at_margin(raw_lines[below]) }
    }
  }

  lines = with_plain_line_ends(text).lines().map(raw => read_line(file, raw, scale, taxa))
  place_finds(lines, renamings, taxa)
}

// Gives each name its site and its latest genus, or says why it's left out.
fn place_finds(take lines: List<Line>, renamings: Renamings, taxa: Taxa?) -> Submission {
  // A find is what its own line says, at the site whose header is above it.
  claim every find in result.finds { is_from_its_line(find, lines, renamings, taxa) }
  claim every find in result.finds { is_under(lines, find.line - 1, find.site) }

  // No find counts under a name that has been replaced, or under a sunk genus.
  claim every find in result.finds { not (find.genus() is some(genus) and renamings.sinks(genus)) }
  claim every find in result.finds {
    not (find.taxon is :species(species) and renamings.replaces(species))
  }

  // With a table of taxa, a find is of a listed genus, or else of a listed group.
  claim every find in result.finds {
    taxa is none
      or is_listed_as(
        if find.genus() is none { :group } else { :genus },
        find.taxon.genus_or_group(),
        taxa,
      )
  }

  // Each line that could be a find gives either one find or one message, and no other gives any.
  claim every at, line in lines {
    result.finds.count(find => find.line == at + 1)
        + result.rejections.count(rejection => rejection.line == at + 1)
      == if line is :blank | :header(_) | :disabled_header { 0 } else { 1 }
  }

  // A name under a good header is only left out if its renamings never end, or the taxa rule it
  // out.
  claim every at, line in lines {
    if line is :name(_, found) and has_site(lines, at) and can_count(found.name, renamings, taxa) {
      any find in result.finds { find.line == at + 1 }
    }
  }

  var finds = List<Find>(), rejections = List<Rejection>(), heading = Heading.missing
  spec given = lines
  for at, line in take lines {
    invariant match heading {
      :site(site) => is_under(given, at, site)
      :missing | :unusable(_) => not has_site(given, at)
    }

    invariant every find in finds { find.line <= at }
    invariant every rejection in rejections { rejection.line <= at }
    invariant every done in 0..at {
      finds.count(find => find.line == done + 1)
          + rejections.count(rejection => rejection.line == done + 1)
        == if given[done] is :blank | :header(_) | :disabled_header { 0 } else { 1 }
    }

    number = at + 1
    match take line {
      :blank => {}
      :header(site) => heading = :site(site)
      :disabled_header => heading = :unusable(number)
      :faulty_header(reason) => {
        heading = :unusable(number)
        rejections.push(Rejection { line: number, reason })
      }
      :faulty_name(written) =>
        rejections.push(Rejection { line: number, reason: :bad_name(written) })
      :name(written, found) => finds.push(Find {
        site: heading.usable_site(),
        line: number,
        written,
        taxon: resolve(found.name, renamings, taxa),
        is_doubtful: found.is_doubtful,
      }) catch reason {
        rejections.push(Rejection { line: number, reason })
      }
    }
  }

  Submission { finds, rejections }
}

// Finds of one species are held by one genus, and by no other, though their files use different
// names for it.
pub proof fn a_renamed_species_counts_under_one_genus(
  renamings: Renamings,
  taxa: Taxa?,
  lines: [Line],
  find: Find,
  other_lines: [Line],
  other: Find,
  archive: [Find],
) {
  require place_finds(lines, renamings, taxa).finds.has(find), archive.has(find)
  require place_finds(other_lines, renamings, taxa).finds.has(other), archive.has(other)
  require written_species(find, lines) is some(from)
    and written_species(other, other_lines) is some(to)
    and renamings.links(from, to)

  spec genera = ranges.by_genus(archive)
  claim genera.count(genus => genus.finds.has(find)) == 1
  claim every genus in genera { genus.finds.has(find) == genus.finds.has(other) }

  if written_species(find, lines) is some(from)
      and written_species(other, other_lines) is some(to) {
    linked_names_end_together(renamings, from, to)
  }

  ranges.a_find_is_held_by_one_genus(archive, find)
}

spec fn written_species(find: Find, lines: [Line]) -> Species? {
  if lines.get(find.line - 1) is some(:name(_, found)) and found.name is :species(species) {
    species
  } else {
    none
  }
}

spec fn is_from_its_line(find: Find, lines: [Line], renamings: Renamings, taxa: Taxa?) -> Bool {
  some(:name(written, found)) = lines.get(find.line - 1) else return false
  find.written == written
    and find.is_doubtful == found.is_doubtful
    and stands_for(found.name, find.taxon, renamings, taxa)
}

// Nothing that might be a header comes between the lines at these two positions.
spec fn is_unbroken(lines: [Line], top: Int, at: Int) -> Bool {
  0 <= top < at <= lines.size
    and every between in top + 1..at { lines[between] is :blank | :name(_, _) | :faulty_name(_) }
}

spec fn is_under(lines: [Line], at: Int, site: Frozen<Site>) -> Bool {
  any top, line in lines {
    line is :header(above) and above == site and is_unbroken(lines, top, at)
  }
}

spec fn has_site(lines: [Line], at: Int) -> Bool {
  any top, line in lines { line is :header(_) and is_unbroken(lines, top, at) }
}

fn Heading.usable_site(self) -> Frozen<Site> {
  match self {
    :site(site) => site
    :missing => fail Reason.no_header
    :unusable(line) => fail Reason.below_bad_header(line)
  }
}
