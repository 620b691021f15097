// Compares the whole command with the plain model, on archives that are generated.
import server/scenarios { run_command, write_file }
import ../archives { Archive }
import ../model
import ./tool { with_tool }

fn expect_as_modeled(archive: Archive, by_majority: Bool) {
  written = archive.write()
  options = written.options() + if by_majority { " --majority" } else { "" }
  arguments = "-i i.csv -r r.csv{options} {written.files.keys().join(" ")}"
  expected = [
    ("ranges", model.range_rows(written.entries)),
    ("appearances", model.appearance_rows(written.entries)),
    ("counts", model.count_rows(written.entries, by_majority)),
    ("finds", model.find_rows(written.entries)),
  ]
  with_tool(() => {
    write_file("i.csv", model.intervals_csv())
    write_file("r.csv", written.renamings_csv)
    write_file("t.csv", written.taxa_csv)
    for name, text in written.files { write_file(name, text) }
    for (section, rows) in expected {
      result = run_command("{arguments} -t {section} --csv")
      expect result.stdout.lines()[1..].map(line => copy line) == rows
      expect result.stderr == written.stderr
      expect result.exit_code == if written.stderr == "" { 0 } else { 1 }
    }
  })
}

test "the tables match a plain model" (finds: List<(model.Age, archives.Name)>) with scenarios {
  expect_as_modeled(archives.with_a_site_each(finds), each(false, true))
}

test "by majority, a sure or a doubtful find of each age matches the model" with scenarios {
  find: (model.Age, archives.Name) = (each(model.Age.all), each(:plain, :queried))
  expect_as_modeled(archives.with_a_site_each([find]), by_majority: true)
}

test "archives with faults, circles and several files match the model" (archive: Archive)
    with scenarios {
  expect_as_modeled(archive, each(false, true))
}

test "an archive with every kind of line matches the model" with scenarios {
  chain: List<(archives.Genus, archives.Genus)> = [(:cus, :bus), (:aus, :cus)]
  two_circles: List<(archives.Genus, archives.Genus)> = [(:aus, :cus), (:bus, :bus), (:cus, :aus)]
  line_ends = each(archives.LineEnd.all.chunks(3).map(chunk => copy chunk))
  expect_as_modeled(
    archives.with_everything(each(chain, two_circles), line_ends),
    each(false, true),
  )
}

test "each form of name matches the model, with any sunk genera, taxa and group" (
  renamings: archives.FewRows,
  sunk: archives.FewRows,
  taxa: archives.Taxa,
) with scenarios {
  expect_as_modeled(archives.with_each_name(renamings, sunk, taxa), each(false, true))
}
