// These tests run the real main on a simulated machine.
import csv
import server/scenarios { CommandResult, run_command, start_command, write_file }
import ./archives { Archive }
import ./command/tool { example_finds, example_renamings, example_report, with_tool }
import ./model

test "the example" with scenarios {
  with_tool(() => {
    expect run_command("-i i.csv -r r.csv example/finds.txt")
      == CommandResult { stdout: example_report }
  })
}

test "standard input is read if there's no file, or for a dash" with scenarios {
  arguments = each("-i i.csv -r r.csv", "-i i.csv -r r.csv -")
  with_tool(() => {
    expect run_command(arguments, input: example_finds)
      == CommandResult { stdout: example_report.replace("example/finds.txt", "stdin") }
  })
}

test "a file that's named twice is read twice" with scenarios {
  with_tool(() => {
    write_file("s", "site A | Danian\n  Aus bus\n")
    result = run_command("-i i.csv -t ranges --csv s s")
    expect result.exit_code == 0 and result.stdout.lines()[1] == "Aus,Danian,Danian,,,66,61.6,2,0"
  })
}

const finds_heading: Str = "source,site,age,from,to,written,genus,species,identification\n"

const regional_csv: Str = """
  name,start_ma,end_ma
  Campanian,83.6,72.1
  Maastrichtian,72.1,66
  Edmontonian,73.5,69
  Danian,66,61.6
  """

const counts_heading: Str = "interval,from,to,certain,doubtful,range_through\n"

test "with --majority, a site counts where most of its age lies" with scenarios {
  (option, maastrichtian) = each((" --majority", "2,1,2"), ("", "0,0,0"))
  input = """
    site Horseshoe Canyon | Edmontonian
      Albertosaurus sarcophagus
      Saurolophus osborni
      cf. Troodon
      Theropoda indet.
    """
  with_tool(() => {
    write_file("i.csv", regional_csv)
    expect run_command("-i i.csv -t counts --csv{option}", input: input) == CommandResult {
      stdout: counts_heading + """
        Campanian,83.6,72.1,0,0,0
        Edmontonian,73.5,69,2,1,2
        Maastrichtian,72.1,66,{maastrichtian}
        Danian,66,61.6,0,0,0

        """,
    }
  })
}

fn expect_majority_counts(intervals: Str, input: Str, rows: [Text]) {
  with_tool(() => {
    write_file("i.csv", intervals)
    expect run_command("-i i.csv -t counts --csv --majority", input: input)
      == CommandResult { stdout: counts_heading + rows.join("\n") + "\n" }
  })
}

test "exactly half of a site's age isn't enough" with scenarios {
  expect_majority_counts(
    "name,start_ma,end_ma\nLower,30,20\nMiddle,20,10\nUpper,10,0\nEven,22,18\nOdd,12.000001,8\n",
    "site A | Even\n  Aus alba\nsite B | Odd\n  Bus alba\n",
    [
      "Lower,30,20,0,0,0", "Even,22,18,1,0,1", "Middle,20,10,1,0,1", "Odd,12.000001,8,1,0,1",
      "Upper,10,0,0,0,0",
    ],
  )
}

test "with --majority, a genus still counts once in a row" with scenarios {
  input = """
    site A | Campanian
      Aus alba
      Dus alba
    site B | Edmontonian
      Aus alba
      Bus alba
      Bus rex
      cf. Cus
      Dus?
    site C | Danian
      Aus alba
      Dus alba
    site D | Maastrichtian
      cf. Bus
      Cus alba
    """
  expect_majority_counts(regional_csv, input, [
    "Campanian,83.6,72.1,2,0,2",
    "Edmontonian,73.5,69,3,1,4",
    "Maastrichtian,72.1,66,3,1,4",
    "Danian,66,61.6,2,0,2",
  ])
}

// The Judithian is over half of the Campanian, and the Lancian under half of the Maastrichtian.
const subdivided_csv: Str = """
  name,start_ma,end_ma
  Campanian,83.6,72.1
  Maastrichtian,72.1,66
  Judithian,79.6,73.5
  Lancian,69,66
  """

test "a range is measured whole, and --majority assigns no site to a subdivision" with scenarios {
  (age, campanian) = each(
    ("Lancian to Judithian", "1,0,1"),
    ("Campanian", "1,0,1"),
    ("Campanian to Judithian", "1,0,1"),
    ("Campanian to Maastrichtian", "0,0,0"),
  )
  expect_majority_counts(subdivided_csv, "site A | {age}\n  Aus alba\n", [
    "Campanian,83.6,72.1,{campanian}",
    "Judithian,79.6,73.5,0,0,0",
    "Maastrichtian,72.1,66,0,0,0",
    "Lancian,69,66,0,0,0",
  ])
}

test "--majority leaves a site's age as it is in the ranges and the finds" with scenarios {
  input = "site A | Edmontonian\n  Aus alba\n"
  with_tool(() => {
    write_file("i.csv", regional_csv)
    expect run_command("-i i.csv -t finds --csv --majority", input: input) == CommandResult {
      stdout: finds_heading + "stdin:2,A,Edmontonian,73.5,69,Aus alba,Aus,alba,sure\n",
    }

    two_sites = input + "site B | Danian\n  Aus alba\n"
    expect run_command("-i i.csv -t ranges --csv --majority", input: two_sites) == CommandResult {
      stdout: """
        genus,certain_first,certain_last,certain_from,certain_to,possible_from,possible_to,finds,doubtful
        Aus,Edmontonian,Danian,69,66,73.5,61.6,2,0

        """,
    }
  })
}

test "--majority goes with the other options" with scenarios {
  input = """
    site A | Edmontonian
      Anatosaurus sp.
      Edmontosaurus regalis
      Didelphodon coyi
      Nemo alba
    """
  arguments = "-i i.csv -t counts --csv -r r.csv --taxa t.csv --within Dinosauria --majority"
  with_tool(() => {
    write_file("i.csv", regional_csv)
    write_file("r.csv", "old_name,new_name\nAnatosaurus,Edmontosaurus\n")
    write_file(
      "t.csv",
      "name,rank,parent\nDinosauria,clade,\nEdmontosaurus,genus,Dinosauria\nDidelphodon,genus,\n",
    )
    expect run_command(arguments, input: input) == CommandResult {
      exit_code: 1,
      stdout: counts_heading + """
        Campanian,83.6,72.1,0,0,0
        Edmontonian,73.5,69,1,0,1
        Maastrichtian,72.1,66,1,0,1
        Danian,66,61.6,0,0,0

        """,
      stderr: "stdin:5: left out, as Nemo isn't in the table of taxa\n",
    }
  })
}

test "the usual report has the counts by majority too" with scenarios {
  with_tool(() => {
    write_file("i.csv", regional_csv)
    write_file("s", "site A | Edmontonian\n  Aus alba\n")
    expected = ["ranges", "appearances", "counts --majority"].map(
      table_name => run_command("-i i.csv s -t {table_name}").stdout
    )
    expect run_command("-i i.csv --majority s") == CommandResult { stdout: expected.join("\n") }
    expect run_command("-i i.csv s").stdout != expected.join("\n")
  })
}

test "a bad table or a missing file stops the run before any output" with scenarios {
  with_tool(() => {
    write_file("bad.csv", "name,start_ma,end_ma\nDanian,61.6,66\n")
    expect run_command("-i bad.csv")
      == CommandResult { exit_code: 2, stderr: "bad.csv:2: Danian has to start before it ends\n" }
    expect run_command("-i i.csv -r bad.csv") == CommandResult {
      exit_code: 2,
      stderr: "bad.csv:1: the first row has to name the columns old_name, new_name\n",
    }

    expect run_command("-i i.csv example/finds.txt x")
      == CommandResult { exit_code: 2, stderr: "fossil-ranges: \"x\": no such file or folder\n" }
    expect run_command("example/finds.txt").exit_code == 2
  })
}

test "an interval's name with '#' or '|' stops the run, though other cells may have them"
    with scenarios {
  name = each("Bed #3", "Bed|3")
  with_tool(() => {
    write_file("i.csv", "name,start_ma,end_ma,source\nBed,10,5,log #1 | p. 4\n{name},7,6,log 2\n")
    expect run_command("-i i.csv -t finds --csv", input: "site A | {name}\n  Aus\n")
      == CommandResult {
        exit_code: 2,
        stderr: "i.csv:3: a header can't give the name '{name}', as it has a '#' or a '|'\n",
      }
  })
}

test "ditto marks in either table stop the run, and don't swallow a row" with scenarios {
  (file, text) = each(
    (
      "r.csv",
      "old_name,new_name,author\nAus bus,Xus bus,Smith\nAus cus,Xus cus,\"\nAus dus,Xus dus,\"\n",
    ),
    (
      "i.csv",
      "name,era,start_ma,end_ma\r\nCampanian,Mesozoic,83.6,72.1\r\nMaastrichtian,\",72.1,66\r\nLancian,\",68,66\r\n",
    ),
  )
  with_tool(() => {
    write_file(file, text)
    expect run_command("-i i.csv -r r.csv example/finds.txt") == CommandResult {
      exit_code: 2,
      stderr: "{file}:3: a quote isn't closed, and a row has to be on one line\n",
    }
  })
}

test "U+0085 or a lone CR in a table stops the run, ahead of any other mistake" with scenarios {
  (file, text, line) = each(
    ("r.csv", "old_name,new_name,author\u{85}Aus dus,Xus dus,Smith\u{85}", 1),
    ("i.csv", "name,start_ma,end_ma\nDanian,66\nUpper\rbed,2,1\n", 3),
  )
  input = "site A | Danian\n  Aus dus\n  Xus dus\n"
  with_tool(() => {
    write_file(file, text)
    expect run_command("-i i.csv -r r.csv -t ranges --csv", input: input) == CommandResult {
      exit_code: 2,
      stderr: "{file}:{line}: a cell has a line break in it, and a row has to be on one line\n",
    }
  })
}

test "cells may be quoted within a line" with scenarios {
  rows: List<Text> = [
    "old_name,new_name,author",
    `Aus bus,Xus bus,"Smith, 1900"`,
    "",
    `Aus cus,Xus cus,""""`,
    `Aus dus,Xus dus,""""`,
  ]
  input = "site A | Campanian\n  Aus dus\nsite B | Danian\n  Xus dus\n"
  with_tool(() => {
    write_file("r.csv", rows.join("\r\n") + "\r\n")
    expect run_command("-i i.csv -r r.csv -t ranges --csv", input: input) == CommandResult {
      stdout: """
        genus,certain_first,certain_last,certain_from,certain_to,possible_from,possible_to,finds,doubtful
        Xus,Campanian,Danian,72.1,66,83.6,61.6,2,0

        """,
    }
  })
}

test "an option that's given twice is refused, so that no table is passed over" with scenarios {
  arguments = each(
    "-r r.csv -r more.csv",
    "--intervals i.csv",
    "-t ranges -t counts",
    "--taxa t.csv --taxa t.csv",
    "--taxa t.csv --within Theropoda --within Dinosauria",
  )
  with_tool(() => {
    write_file("more.csv", "old_name,new_name\nAus aa,Bus aa\n")
    refused = run_command("-i i.csv {arguments} example/finds.txt")
    expect refused.exit_code == 2 and refused.stdout == ""
    expect refused.stderr.contains("was given twice")
  })
}

test "a flag may be repeated, since that passes nothing over" with scenarios {
  flag = each("--csv", "--majority")
  with_tool(() => {
    once = run_command("-i i.csv -t counts {flag} example/finds.txt")
    expect once.exit_code == 0
    expect run_command("-i i.csv -t counts {flag} {flag} example/finds.txt") == once
  })
}

test "a reader that goes away ends the tool with 141" with scenarios {
  with_tool(() => {
    process = start_command("-i i.csv example/finds.txt")
    process.close_output()
    expect process.wait_for_exit(1m) == 141
  })
}

test "one table can be printed by itself" with scenarios {
  (name, position) = each(("ranges", 0), ("appearances", 1), ("counts", 2))
  expected = example_report.split_text("\n\n").list()[position].trim_end()
  with_tool(() => {
    expect run_command("-i i.csv -r r.csv --table {name} example/finds.txt")
      == CommandResult { stdout: "{expected}\n" }
  })
}

test "CSV leaves a missing value empty, and needs a table" with scenarios {
  with_tool(() => {
    expect run_command("-i i.csv --table ranges --csv", input: "site A | Danian\n  Aus?")
      == CommandResult {
        stdout: """
          genus,certain_first,certain_last,certain_from,certain_to,possible_from,possible_to,finds,doubtful
          Aus,,,,,66,61.6,1,1

          """,
      }

    refused = run_command("-i i.csv --csv")
    expect refused.exit_code == 2 and refused.stderr.contains("--csv needs --table")
  })
}

test "the table of finds shows how each line was resolved" with scenarios {
  input =
    "site A, b | campanian-danian\n  \"Manospondylus\" gigas\nsite =1 | Danian\n  Theropoda indet."
  with_tool(() => {
    result = run_command("-i i.csv -r r.csv --table finds --csv", input: input)
    expect result.exit_code == 0 and result.stderr == ""
    expect csv.rows(result.stdout, ',').map(row => row.join("|")) == [
      "source|site|age|from|to|written|genus|species|identification",
      `stdin:2|A, b|Campanian to Danian|83.6|61.6|"Manospondylus" gigas|Tyrannosaurus|rex|doubtful`,
      "stdin:4|'=1|Danian|66|61.6|Theropoda indet.|||sure",
    ]
  })
}

test "CSV doesn't pass on the control characters in a site's name" with scenarios {
  input = "site Pit\u{1b}[2J\u{0} 4 | Danian\n  Aus bus\n"
  with_tool(() => {
    expect run_command("-i i.csv -t finds --csv", input: input) == CommandResult {
      stdout: """
        source,site,age,from,to,written,genus,species,identification
        stdin:2,Pit\u{fffd}[2J\u{fffd} 4,Danian,66,61.6,Aus bus,Aus,bus,sure

        """,
    }
  })
}

test "the tables match a plain model" (finds: List<(model.Age, archives.Name)>) with scenarios {
  expect_as_modeled(archives.with_a_site_each(finds), each(false, true))
}

test "by majority, a sure or a doubtful find of each age matches the model" with scenarios {
  find: (model.Age, archives.Name) = (each(model.Age.all), each(:plain, :queried))
  expect_as_modeled(archives.with_a_site_each([find]), by_majority: true)
}

test "archives with faults, circles and several files match the model" (archive: Archive)
    with scenarios {
  expect_as_modeled(archive, each(false, true))
}

test "an archive with every kind of line matches the model" with scenarios {
  chain: List<(archives.Genus, archives.Genus)> = [(:cus, :bus), (:aus, :cus)]
  two_circles: List<(archives.Genus, archives.Genus)> = [(:aus, :cus), (:bus, :bus), (:cus, :aus)]
  line_ends = each(archives.LineEnd.all.chunks(3).map(chunk => copy chunk))
  expect_as_modeled(
    archives.with_everything(each(chain, two_circles), line_ends),
    each(false, true),
  )
}

test "each form of name matches the model, with any sunk genera, taxa and group" (
  renamings: archives.FewRows,
  sunk: archives.FewRows,
  taxa: archives.Taxa,
) with scenarios {
  expect_as_modeled(archives.with_each_name(renamings, sunk, taxa), each(false, true))
}

fn expect_as_modeled(archive: Archive, by_majority: Bool) {
  written = archive.write()
  options = written.options() + if by_majority { " --majority" } else { "" }
  arguments = "-i i.csv -r r.csv{options} {written.files.keys().join(" ")}"
  expected = [
    ("ranges", model.range_rows(written.entries)),
    ("appearances", model.appearance_rows(written.entries)),
    ("counts", model.count_rows(written.entries, by_majority)),
    ("finds", model.find_rows(written.entries)),
  ]
  with_tool(() => {
    write_file("i.csv", model.intervals_csv())
    write_file("r.csv", written.renamings_csv)
    write_file("t.csv", written.taxa_csv)
    for name, text in written.files { write_file(name, text) }
    for (section, rows) in expected {
      result = run_command("{arguments} -t {section} --csv")
      expect result.stdout.lines()[1..].map(line => copy line) == rows
      expect result.stderr == written.stderr
      expect result.exit_code == if written.stderr == "" { 0 } else { 1 }
    }
  })
}
