// Which tables are printed, and how.
import csv
import server/scenarios { CommandResult, start_command }
import ./tool { example_report, expect_table, run_tool, with_tool }

test "three tables are printed unless one is chosen" with scenarios {
  intervals = """
    name,start_ma,end_ma
    Campanian,83.6,72.1
    Maastrichtian,72.1,66
    Danian,66,61.6
    """
  input = """
    site North Pit | Campanian
      Aus bus
      cf. Cus
    site South Pit | Danian
      Aus sp.
    """
  report = """
    Ranges (in millions of years ago)
    genus  certain_first  certain_last  certain_from  certain_to  possible_from  possible_to  finds  doubtful
    Aus    Campanian      Danian                72.1          66           83.6         61.6      2         0
    Cus    -              -                        -           -           83.6         72.1      1         1

    First and last appearances
    genus  appearance      age        from    to  site       written  source
    Aus    certain first   Campanian  83.6  72.1  North Pit  Aus bus  stdin:2
    Aus    certain last    Danian       66  61.6  South Pit  Aus sp.  stdin:5
    Aus    possible first  Campanian  83.6  72.1  North Pit  Aus bus  stdin:2
    Aus    possible last   Danian       66  61.6  South Pit  Aus sp.  stdin:5
    Cus    possible first  Campanian  83.6  72.1  North Pit  cf. Cus  stdin:3
    Cus    possible last   Campanian  83.6  72.1  North Pit  cf. Cus  stdin:3

    Genera per interval
    interval       from    to  certain  doubtful  range_through
    Campanian      83.6  72.1        1         1              1
    Maastrichtian  72.1    66        0         0              1
    Danian           66  61.6        1         0              1

    """
  expect run_tool("-i i.csv", input, [("i.csv", intervals)]) == CommandResult { stdout: report }
}

test "one table can be printed by itself" with scenarios {
  (name, position) = each(("ranges", 0), ("appearances", 1), ("counts", 2))
  expected = example_report.split_text("\n\n").list()[position].trim_end()
  expect run_tool("-i i.csv -r r.csv --table {name} example/finds.txt")
    == CommandResult { stdout: "{expected}\n" }
}

test "CSV leaves a missing value empty, and needs a table" with scenarios {
  expect_table(:ranges, input: "site A | Danian\n  Aus?", rows: "Aus,,,,,66,61.6,1,1")

  refused = run_tool("-i i.csv --csv")
  expect refused.exit_code == 2 and refused.stderr.contains("--csv needs --table")
}

test "the table of finds shows how each line was resolved" with scenarios {
  input =
    "site A, b | campanian-danian\n  \"Manospondylus\" gigas\nsite =1 | Danian\n  Theropoda indet."
  result = run_tool("-i i.csv -r r.csv --table finds --csv", input)
  expect result.exit_code == 0 and result.stderr == ""
  expect csv.rows(result.stdout, ',').map(row => row.join("|")) == [
    tool.heading(:finds).replace(",", "|"),
    `stdin:2|A, b|Campanian to Danian|83.6|61.6|"Manospondylus" gigas|Tyrannosaurus|rex|doubtful`,
    "stdin:4|'=1|Danian|66|61.6|Theropoda indet.|||sure",
  ]
}

test "CSV doesn't pass on the control characters in a site's name" with scenarios {
  expect_table(
    :finds,
    input: "site Pit\u{1b}[2J\u{0} 4 | Danian\n  Aus bus\n",
    rows: "stdin:2,Pit\u{fffd}[2J\u{fffd} 4,Danian,66,61.6,Aus bus,Aus,bus,sure",
  )
}

test "a reader that goes away ends the tool with 141" with scenarios {
  with_tool(() => {
    process = start_command("-i i.csv example/finds.txt")
    process.close_output()
    expect process.wait_for_exit(1m) == 141
  })
}

test "every record that ties for an appearance is listed, and the closer dating wins"
    with scenarios {
  input = """
    site A | Late Cretaceous
      Aus bus
    site B | Maastrichtian
      Aus bus
      Aus cf. bus
    site C | Maastrichtian
      Aus sp.
    """
  rows = """
    Aus,certain first,Maastrichtian,72.1,66,B,Aus bus,stdin:4
    Aus,certain first,Maastrichtian,72.1,66,C,Aus sp.,stdin:7
    Aus,certain last,Maastrichtian,72.1,66,B,Aus bus,stdin:4
    Aus,certain last,Maastrichtian,72.1,66,C,Aus sp.,stdin:7
    Aus,possible first,Late Cretaceous,100.5,66,A,Aus bus,stdin:2
    Aus,possible last,Maastrichtian,72.1,66,B,Aus bus,stdin:4
    Aus,possible last,Maastrichtian,72.1,66,B,Aus cf. bus,stdin:5
    Aus,possible last,Maastrichtian,72.1,66,C,Aus sp.,stdin:7
    """
  expect_table(:appearances, input, rows)
}

test "a question mark at the start of a cell doesn't get its row quoted by itself" with scenarios {
  input = "site A | Danian\n  ?Aus\n  ? Aus bus\nsite =1 | Danian\n  ?Aus\nsite B | Danian\n  ??Aus"
  rows = """
    stdin:2,A,Danian,66,61.6,?Aus,Aus,,doubtful
    "stdin:3","A","Danian","66","61.6","? Aus bus","Aus","bus","doubtful"
    "stdin:5","'=1","Danian","66","61.6","?Aus","Aus","","doubtful"
    "stdin:7","B","Danian","66","61.6","??Aus","Aus","","doubtful"
    """
  expect_table(:finds, input, rows)
}
