// Says what each table of results holds. layout.stet writes them out.
import ./counts { Share }
import ./finds { Find }
import ./layout { Table, numbers, words }
import ./ranges { Appearance, Genus, Range }
import ./spans { Span, format_ma }
import ./timescale { Interval }

pub table Section | title: Str {
  ranges          | "Ranges (in millions of years ago)"
  appearances     | "First and last appearances"
  counts          | "Genera per interval"
  finds           | "How each find was resolved"
}

// The finds are as long as the input, so they're only listed on request.
pub const usual_sections: List<Section> = [:ranges, :appearances, :counts]

fn span_cells(span: Span) -> List<Text> { [format_ma(span.older), format_ma(span.younger)] }

fn range_cells(range: Range?) -> List<Text> {
  known = range else return ["", ""]
  [format_ma(known.older), format_ma(known.younger)]
}

fn source(find: Find) -> Text { "{find.site.file}:{find.line}" }

fn age_name(appearance: Appearance, finds: [Find]) -> Text {
  appearance.records(finds).first()?.site.age.name else ""
}

fn range_table(genera: [Genus]) -> Table {
  columns = words(["genus", "certain_first", "certain_last"])
    + numbers(["certain_from", "certain_to", "possible_from", "possible_to", "finds", "doubtful"])
  rows = genera.map(genus => {
    var row: List<Text> = [genus.name]
    row.push(age_name(:certain_first, genus.finds))
    row.push(age_name(:certain_last, genus.finds))
    row += range_cells(ranges.certain_range(genus.finds))
    row += range_cells(ranges.possible_range(genus.finds))
    row.push("{genus.finds.size}")
    row.push("{genus.finds.count(find => find.is_doubtful)}")
    row
  })

  Table { columns, rows }
}

fn appearance_table(genera: [Genus]) -> Table {
  columns = words(["genus", "appearance", "age"])
    + numbers(["from", "to"])
    + words(["site", "written", "source"])
  var rows = List<List<Text>>()
  for genus in genera {
    for appearance in Appearance.all {
      for record in appearance.records(genus.finds) {
        var row: List<Text> = [genus.name, appearance.label, record.site.age.name]
        row += span_cells(record.span())
        row += [record.site.name, record.written, source(record)]
        rows.push(row)
      }
    }
  }

  Table { columns, rows }
}

fn count_table(genera: [Genus], intervals: [Interval], share: Share) -> Table {
  columns = words(["interval"]) + numbers(["from", "to", "certain", "doubtful", "range_through"])
  var rows = List<List<Text>>()
  for at, count in counts.count_genera(genera, intervals.map(interval => interval.span), share) {
    var row: List<Text> = [intervals[at].name]
    row += span_cells(intervals[at].span)
    row += ["{count.certain}", "{count.doubtful}", "{count.range_through}"]
    rows.push(row)
  }

  Table { columns, rows }
}

fn find_table(finds: [Find]) -> Table {
  columns = words(["source", "site", "age"])
    + numbers(["from", "to"])
    + words(["written", "genus", "species", "identification"])
  rows = finds.map(find => {
    var row: List<Text> = [source(find), find.site.name, find.site.age.name]
    row += span_cells(find.span())
    row.push(find.written)
    row.push(find.genus() else "")
    row.push(if find.taxon is :species(species) { species.epithet } else { "" })
    row.push(if find.is_doubtful { "doubtful" } else { "sure" })
    row
  })

  Table { columns, rows }
}

pub type Results { finds: List<Find>, genera: List<Genus>, intervals: List<Interval>, share: Share }
  // Every table is made from the same finds.
  claim @genera == ranges.by_genus(@finds)

pub fn Results.new(
  take finds: List<Find>,
  take intervals: List<Interval>,
  share: Share,
) -> Results {
  genera = ranges.by_genus(finds)
  Results { finds, genera, intervals, share }
}

fn Results.table(self, section: Section) -> Table {
  match section {
    :ranges => range_table(@genera)
    :appearances => appearance_table(@genera)
    :counts => count_table(@genera, @intervals, @share)
    :finds => find_table(@finds)
  }
}

// The ranges, their records and the finds are the same, cell for cell, however genera are counted.
pub proof fn majority_changes_only_the_counts(
  finds: List<Find>,
  intervals: List<Interval>,
  section: Section,
) {
  require section is not :counts
  claim Results(finds, intervals, :majority).table(section)
    == Results(finds, intervals, :whole).table(section)
}

pub fn Results.text(self, sections: [Section]) -> Text {
  sections.map(section => "{section.title}\n{@table(section).aligned()}").join("\n")
}

pub fn Results.csv(self, section: Section) -> Text { @table(section).csv() }
