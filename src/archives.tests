// Archives for tests to draw. Each find is drawn inside its site, so what should become of it is
// known as the files are written, without reading them back.
import ./model { Age, Entry }

// Only the species whose epithet is "bb" ever have rows of their own.
pub table Name | text: Str                | genus: Str | epithet: Str | is_sure: Bool {
  plain        | "Aus aa"                 | "Aus"      | "aa"         | true
  open         | "Aus sp."                | "Aus"      | ""           | true
  queried      | "Aus? aa"                | "Aus"      | "aa"         | false
  moved        | "Aus bb"                 | "Aus"      | "bb"         | true
  compared     | "Aus cf. bb"             | "Aus"      | "bb"         | false
  halfway      | "Cus bb"                 | "Cus"      | "bb"         | true
  subgenus     | "Bus (Cus) bb"           | "Bus"      | "bb"         | true
  group        | "Ausia indet."           | "Ausia"    | ""           | true
  indet        | "?Cus indet."            | "Cus"      | ""           | false
  spelled_out  | "Bus gen. et sp. indet." | "Bus"      | ""           | true
}

pub type Genus = aus | bus | cus

fn Genus.text(self) -> Text { ["Aus", "Bus", "Cus"][Int(self)] }

const not_indented: Str = "a find has to be indented, and a header has to read 'site NAME | AGE'"

// A header that's commented out has no message of its own.
pub table Fault | text: Str            | message: Str {
  no_bar        | "  site X One"       | "a header has to read 'site NAME | AGE'"
  no_keyword    | "  X | One"          | "a header has to read 'site NAME | AGE'"
  no_age        | "site X |"           | "a header has to read 'site NAME | AGE'"
  unknown_age   | "site X | Five"      | "'Five' isn't an interval in the table, or a range of two"
  second_age    | "site X | One | Two" | "'Two' is a second age; write a range as 'OLDER to YOUNGER'"
  prose         | "Pit 5: One"         | "can't read 'Pit 5: One' as a name or as a site's header"
  hidden        | "Pit #5 | One"       | "left out, as what's after '#' may be part of a header"
  just_an_age   | "One"                | not_indented
  just_a_place  | "\u{feff}Upper bed"  | not_indented
  flush_find    | "Aus cf. bb  # worn" | not_indented
  disabled      | "# site X | One"     | ""
}

// Lines that give no find, and leave the site as it was.
pub table Aside | text: Str            | message: Str {
  empty         | " "                  | ""
  remark        | "# site was flooded" | ""
  bad_name      | "\tA. aa  # worn"    | "can't read the name 'A. aa'"
}

pub table Margin | before: Str | after: Str {
  spaced         | " "         | ""
  tabbed         | "\t"        | " "
  remarked       | "\u{a0} "   | "  # cf. aa? | One side"
}

pub table LineEnd | text: Str {
  unix            | "\n"
  windows         | "\r\n"
  old_mac         | "\r"
  vertical_tab    | "\u{b}"
  form_feed       | "\u{c}"
  next_line       | "\u{85}"
  line_separator  | "\u{2028}"
  paragraph       | "\u{2029}"
}

pub type Line = find(Name, Margin) | aside(Aside)
pub type Header = good(Age) | faulty(Fault)
pub type Lines = List<Line> where it.size <= 6
pub data Site { header: Header, lines: Lines }
pub data File { before_any_header: Line?, sites: List<Site>, line_end: LineEnd }
pub type Files = List<File> where 1 <= it.size <= 3

// These two groups are always listed, and Ausia is in Busia.
pub table Group | text: Str {
  ausia         | "Ausia"
  busia         | "Busia"
}

pub data Listing { is_genus: Bool, parent: Group? }

// A genus that has no listing isn't in the table.
pub data Taxa { aus: Listing?, bus: Listing?, cus: Listing?, within: Group? }

// More rows would nearly always put every name in a circle.
pub type FewRows = List<(Genus, Genus)> where it.size <= 2

// A later row for the same species or genus is dropped, since it would stop the run.
pub data Archive {
  renamings: List<(Genus, Genus)>,
  sunk: FewRows = [],
  taxa: Taxa? = none,
  files: Files,
}

// Has each name once, at sites of several ages.
pub fn with_each_name(renamings: [(Genus, Genus)], sunk: FewRows, taxa: Taxa?) -> Archive {
  finds = Name.all.map(name => (Age.all[Int(name) % Age.all.size], name))
  Archive { ..with_a_site_each(finds), renamings, sunk, taxa }
}

// An archive with no faults, in which Aus bb has moved to Cus and then to Bus.
pub fn with_a_site_each(finds: [(Age, Name)]) -> Archive {
  sites = finds.map(((age, name)) => Site { header: :good(age), lines: [:find(name, :spaced)] })
  Archive {
    renamings: [(:aus, :cus), (:cus, :bus)],
    files: [File { before_any_header: none, sites, line_end: :unix }],
  }
}

// Drawn archives are mostly small. This one has every kind of line under every kind of header, each
// fault below a good site, and finds that are repeated.
pub fn with_everything(renamings: [(Genus, Genus)], line_ends: [LineEnd]) -> Archive {
  var sites = List<Site>()
  for at, name in Name.all {
    finds = Margin.all.map(margin => Line.find(name, margin))
    lines = finds[..1] + Aside.all.map(aside => Line.aside(aside)) + finds[1..]
    for turn, fault in Fault.all {
      sites.push(Site { header: :good(Age.all[(at + turn) % Age.all.size]), lines })
      sites.push(Site { header: :faulty(fault), lines })
    }
  }

  sites.push(sites[0])
  files =
    line_ends.map(line_end => File { before_any_header: :find(:plain, :spaced), sites, line_end })
  Archive { renamings, files }
}

// The files of an archive, and what the command should make of them.
pub data Written {
  moves: Map<Text, Text> = Map(),
  sunk: Map<Text, Text> = Map(),
  renamings_csv: Text = "old_name,new_name\n",
  listings: Map<Text, Listing> = Map(),  // This is empty if there's no table of taxa.
  taxa_csv: Text = "name,rank,parent\n",
  within: Group? = none,
  files: Map<Text, Text> = Map(),
  entries: List<Entry> = [],
  stderr: Text = "",
}

pub fn Archive.write(self) -> Written {
  var written = Written {}
  for (from, to) in @renamings {
    if written.moves.has(from.text()) { continue }
    written.moves[from.text()] = to.text()
    written.renamings_csv.add("{from.text()} bb,{to.text()} bb\n")
  }

  for (from, to) in @sunk {
    if written.sunk.has(from.text()) { continue }
    written.sunk[from.text()] = to.text()
    written.renamings_csv.add("{from.text()},{to.text()}\n")
  }

  if @taxa is some(taxa) { written.add_taxa(taxa) }
  written.report_circles("")
  written.report_circles("bb")
  for at, file in @files { written.add_file("f{at}", file) }
  written
}

fn Written.add_taxa(edit self, taxa: Taxa) {
  for (name, listing) in [("Aus", taxa.aus), ("Bus", taxa.bus), ("Cus", taxa.cus)] {
    if listing is some(listed) { @listings[name] = listed }
  }

  @listings["Ausia"] = Listing { is_genus: false, parent: :busia }
  @listings["Busia"] = Listing { is_genus: false, parent: none }
  @within = taxa.within
  for name, listing in @listings {
    rank = if listing.is_genus { "genus" } else { "clade" }
    @taxa_csv.add("{name},{rank},{listing.parent?.text else ""}\n")
  }
}

pub fn Written.options(self) -> Text {
  if @listings.is_empty() { return "" }
  if @within is some(group) { " --taxa t.csv --within {group.text}" } else { " --taxa t.csv" }
}

fn Written.is_within(self, name: Str, group: Group) -> Bool {
  name == group.text or (@listings[name].parent is some(parent) and @is_within(parent.text, group))
}

fn full_name(genus: Str, epithet: Str) -> Text { "{genus} {epithet}".trim() }

// The genus, and the next three that a find is moved to. With just three genera, one that has been
// moved three times is going round in a circle.
fn Written.trail(self, genus: Str, epithet: Str) -> List<Text> {
  var trail: List<Text> = [genus]
  while trail.size < 4 {
    last = trail[trail.size - 1]
    own = if epithet == "bb" { @moves.get(last) } else { none }
    trail.push(own else @sunk.get(last) else break)
  }

  trail
}

// A circle is given from the first row of its own kind that the earliest such row leads to in it.
fn Written.report_circles(edit self, epithet: Str) {
  (old_names, top) = if epithet == "" {
    (@sunk.keys(), @moves.size + 2)
  } else {
    (@moves.keys(), 2)
  }

  var reported = List<Text>()
  for start in old_names {
    first = @trail(start, epithet)
        .first_where(genus => old_names.has(genus) and @trail(genus, epithet)[1..].has(genus))
      else continue
    if reported.has(first) { continue }

    trail = @trail(first, epithet)
    circle = trail[..(trail[1..].find(first) else panic("it comes back")) + 2]
    reported += circle
    line = (old_names.find(first) else panic("it has a row")) + top
    names = circle.map(genus => full_name(genus, epithet)).join(" -> ")
    @report("r.csv:{line}", "circular renaming: {names}")
  }
}

fn Written.report(edit self, source: Str, message: Str) {
  if message != "" { @stderr.add("{source}: {message}\n") }
}

// Where a line stands, and so what becomes of a name there.
type Place = at_site(name: Text, age: Age) | nowhere(message: Text)

fn Written.add_file(edit self, name: Str, file: File) {
  var lines = List<Text>()
  if file.before_any_header is some(line) {
    lines.push(
      @add_line("{name}:1", line, :nowhere("left out, as it comes before any site's header"))
    )
  }

  for at, site in file.sites {
    top = lines.size + 1
    site_name = "Pit #{at % 3}"  // Sites may share a name.
    place: Place = match site.header {
      :good(age) => {
        lines.push("site {site_name} | {age.text} | a note")
        :at_site(site_name, age)
      }
      :faulty(fault) => {
        lines.push(fault.text)
        @report("{name}:{top}", fault.message)
        :nowhere("left out, as its site is unknown until line {top} is mended")
      }
    }

    for below, line in site.lines {
      lines.push(@add_line("{name}:{top + below + 1}", line, place))
    }
  }

  @files[name] = lines.join(file.line_end.text)
}

// Returns the line's text.
fn Written.add_line(edit self, source: Str, line: Line, place: Place) -> Text {
  match line {
    :aside(aside) => {
      @report(source, aside.message)
      aside.text
    }
    :find(name, margin) => {
      @add_find(source, name, place)
      "{margin.before}{name.text}{margin.after}"
    }
  }
}

fn Written.add_find(edit self, source: Str, name: Name, place: Place) {
  is_group_by_form = name is :spelled_out or (name is :group | :indet and @listings.is_empty())
  trail: List<Text> = if is_group_by_form { [name.genus] } else { @trail(name.genus, name.epithet) }
  latest = trail[trail.size - 1]
  is_genus = @listings.get(latest)?.is_genus else (not is_group_by_form)
  match place {
    :nowhere(message) => @report(source, message)
    :at_site(_, _) if trail.size == 4 => {
      old_name = full_name(name.genus, name.epithet)
      @report(source, "left out, as the renamings of {old_name} go round in a circle")
    }
    :at_site(_, _) if @objection(name, latest) is some(why) => @report(source, "left out, as {why}")
    :at_site(_, _) if @within is some(group) and not @is_within(latest, group) => {}
    :at_site(site, age) => @entries.push(Entry {
      age,
      genus: if is_genus { latest } else { "" },
      epithet: name.epithet,
      is_sure: name.is_sure,
      site,
      written: name.text,
      source,
    })
  }
}

// What the table of taxa has against a find, if anything.
fn Written.objection(self, name: Name, latest: Str) -> Text? {
  if @listings.is_empty() { return none }
  listing = @listings.get(latest) else return "{latest} isn't in the table of taxa"
  if listing.is_genus and name is :spelled_out {
    return "'gen. et sp. indet.' needs a group, and {latest} is a genus"
  }

  if listing.is_genus or name.epithet == "" { return none }
  "{latest} is a group, and can't have the epithet '{name.epithet}'"
}
