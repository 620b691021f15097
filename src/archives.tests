// Archives for tests to draw. Each find is drawn inside its site, so what should become of it is
// known as the files are written, without reading them back.
import ./model { Age, Entry }

// Only the species whose epithet is "bb" are ever renamed.
pub table Name | text: Str      | genus: Str | epithet: Str | is_sure: Bool {
  plain        | "Aus aa"       | "Aus"      | "aa"         | true
  open         | "Aus sp."      | "Aus"      | ""           | true
  queried      | "Aus? aa"      | "Aus"      | "aa"         | false
  moved        | "Aus bb"       | "Aus"      | "bb"         | true
  compared     | "Aus cf. bb"   | "Aus"      | "bb"         | false
  halfway      | "Cus bb"       | "Cus"      | "bb"         | true
  subgenus     | "Bus (Cus) bb" | "Bus"      | "bb"         | true
  group        | "Ausia indet." | ""         | ""           | true
}

pub type Genus = aus | bus | cus

fn Genus.text(self) -> Text { ["Aus", "Bus", "Cus"][Int(self)] }

const not_indented: Str = "a find has to be indented, and a header has to read 'site NAME | AGE'"

// A header that's commented out has no message of its own.
pub table Fault | text: Str            | message: Str {
  no_bar        | "  site X One"       | "a header has to read 'site NAME | AGE'"
  no_keyword    | "  X | One"          | "a header has to read 'site NAME | AGE'"
  no_age        | "site X |"           | "a header has to read 'site NAME | AGE'"
  unknown_age   | "site X | Five"      | "'Five' isn't an interval in the table, or a range of two"
  second_age    | "site X | One | Two" | "'Two' is a second age; write a range as 'OLDER to YOUNGER'"
  prose         | "Pit 5: One"         | "can't read 'Pit 5: One' as a name or as a site's header"
  hidden        | "Pit #5 | One"       | "left out, as what's after '#' may be part of a header"
  just_an_age   | "One"                | not_indented
  just_a_place  | "\u{feff}Upper bed"  | not_indented
  flush_find    | "Aus cf. bb  # worn" | not_indented
  disabled      | "# site X | One"     | ""
}

// Lines that give no find, and leave the site as it was.
pub table Aside | text: Str            | message: Str {
  empty         | " "                  | ""
  comment       | "# site was flooded" | ""
  bad_name      | "\tA. aa  # worn"    | "can't read the name 'A. aa'"
}

pub table Margin | before: Str | after: Str {
  spaced         | " "         | ""
  tabbed         | "\t"        | " "
  remarked       | "\u{a0} "   | "  # cf. aa? | One side"
}

pub table LineEnd | text: Str {
  unix            | "\n"
  windows         | "\r\n"
  old_mac         | "\r"
  vertical_tab    | "\u{b}"
  line_separator  | "\u{2028}"
  paragraph       | "\u{2029}"
}

pub type Line = find(Name, Margin) | aside(Aside)
pub type Header = good(Age) | faulty(Fault)
pub type Lines = List<Line> where it.size <= 6
pub data Site { header: Header, lines: Lines }
pub data File { before_any_header: Line?, sites: List<Site>, line_end: LineEnd }
pub type Files = List<File> where 1 <= it.size <= 3

// A later row for the same species is dropped, since it would stop the run.
pub data Archive { renamings: List<(Genus, Genus)>, files: Files }

// An archive with no faults, in which Aus bb has moved to Cus and then to Bus.
pub fn with_a_site_each(finds: [(Age, Name)]) -> Archive {
  sites = finds.map(((age, name)) => Site { header: :good(age), lines: [:find(name, :spaced)] })
  Archive {
    renamings: [(:aus, :cus), (:cus, :bus)],
    files: [File { before_any_header: none, sites, line_end: :unix }],
  }
}

// Drawn archives are mostly small. This one has every kind of line under every kind of header, each
// fault below a good site, and finds that are repeated.
pub fn with_everything(renamings: [(Genus, Genus)], line_ends: [LineEnd]) -> Archive {
  var sites = List<Site>()
  for at, name in Name.all {
    finds = Margin.all.map(margin => Line.find(name, margin))
    lines = finds[..1] + Aside.all.map(aside => Line.aside(aside)) + finds[1..]
    for turn, fault in Fault.all {
      sites.push(Site { header: :good(Age.all[(at + turn) % Age.all.size]), lines })
      sites.push(Site { header: :faulty(fault), lines })
    }
  }

  sites.push(sites[0])
  files =
    line_ends.map(line_end => File { before_any_header: :find(:plain, :spaced), sites, line_end })
  Archive { renamings, files }
}

// The files of an archive, and what the command should make of them.
pub data Written {
  moves: Map<Text, Text> = Map(),
  renamings_csv: Text = "old_name,new_name\n",
  files: Map<Text, Text> = Map(),
  entries: List<Entry> = [],
  stderr: Text = "",
}

pub fn Archive.write(self) -> Written {
  var written = Written {}
  for (from, to) in @renamings {
    if written.moves.has(from.text()) { continue }
    written.moves[from.text()] = to.text()
    written.renamings_csv.add("{from.text()} bb,{to.text()} bb\n")
  }

  written.report_circles()
  for at, file in @files { written.add_file("f{at}", file) }
  written
}

// The genus, and the next three that its species is moved to. With just three genera, a species
// that has been moved three times is going round in a circle.
fn Written.trail(self, genus: Str) -> List<Text> {
  var trail: List<Text> = [genus]
  while trail.size < 4 and @moves.get(trail[trail.size - 1]) is some(next) { trail.push(next) }
  trail
}

// A circle is given from where the earliest row that leads into it joins it.
fn Written.report_circles(edit self) {
  old_names = @moves.keys()
  var reported = List<Text>()
  for start in old_names {
    first = @trail(start).first_where(genus => @trail(genus)[1..].has(genus)) else continue
    if reported.has(first) { continue }

    trail = @trail(first)
    circle = trail[..(trail[1..].find(first) else panic("it comes back")) + 2]
    reported += circle
    line = (old_names.find(first) else panic("it has a row")) + 2
    names = circle.map(genus => "{genus} bb").join(" -> ")
    @report("r.csv:{line}", "circular renaming: {names}")
  }
}

fn Written.report(edit self, source: Str, message: Str) {
  if message != "" { @stderr.add("{source}: {message}\n") }
}

// Where a line stands, and so what becomes of a name there.
type Place = at_site(name: Text, age: Age) | nowhere(message: Text)

fn Written.add_file(edit self, name: Str, file: File) {
  var lines = List<Text>()
  if file.before_any_header is some(line) {
    lines.push(
      @add_line("{name}:1", line, :nowhere("left out, as it comes before any site's header"))
    )
  }

  for at, site in file.sites {
    top = lines.size + 1
    site_name = "Pit #{at % 3}"  // Sites may share a name.
    place: Place = match site.header {
      :good(age) => {
        lines.push("site {site_name} | {age.text} | a note")
        :at_site(site_name, age)
      }
      :faulty(fault) => {
        lines.push(fault.text)
        @report("{name}:{top}", fault.message)
        :nowhere("left out, as its site is unknown until line {top} is mended")
      }
    }

    for below, line in site.lines {
      lines.push(@add_line("{name}:{top + below + 1}", line, place))
    }
  }

  @files[name] = lines.join(file.line_end.text)
}

// Returns the line's text.
fn Written.add_line(edit self, source: Str, line: Line, place: Place) -> Text {
  match line {
    :aside(aside) => {
      @report(source, aside.message)
      aside.text
    }
    :find(name, margin) => {
      @add_find(source, name, place)
      "{margin.before}{name.text}{margin.after}"
    }
  }
}

fn Written.add_find(edit self, source: Str, name: Name, place: Place) {
  trail: List<Text> = if name.epithet == "bb" { @trail(name.genus) } else { [name.genus] }
  match place {
    :nowhere(message) => @report(source, message)
    :at_site(_, _) if trail.size == 4 =>
      @report(source, "left out, as the renamings of {name.genus} bb go round in a circle")
    :at_site(site, age) => @entries.push(Entry {
      age,
      genus: trail[trail.size - 1],
      epithet: name.epithet,
      is_sure: name.is_sure,
      site,
      written: name.text,
      source,
    })
  }
}
