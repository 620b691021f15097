// Which tables are printed, and how.
import csv
import server/scenarios { CommandResult, start_command }
import ./tool { example_report, expect_table, run_tool, with_tool }

test "one table can be printed by itself" with scenarios {
  (name, position) = each(("ranges", 0), ("appearances", 1), ("counts", 2))
  expected = example_report.split_text("\n\n").list()[position].trim_end()
  expect run_tool("-i i.csv -r r.csv --table {name} example/finds.txt")
    == CommandResult { stdout: "{expected}\n" }
}

test "CSV leaves a missing value empty, and needs a table" with scenarios {
  expect_table(:ranges, input: "site A | Danian\n  Aus?", rows: "Aus,,,,,66,61.6,1,1")

  refused = run_tool("-i i.csv --csv")
  expect refused.exit_code == 2 and refused.stderr.contains("--csv needs --table")
}

test "the table of finds shows how each line was resolved" with scenarios {
  input =
    "site A, b | campanian-danian\n  \"Manospondylus\" gigas\nsite =1 | Danian\n  Theropoda indet."
  result = run_tool("-i i.csv -r r.csv --table finds --csv", input)
  expect result.exit_code == 0 and result.stderr == ""
  expect csv.rows(result.stdout, ',').map(row => row.join("|")) == [
    tool.heading(:finds).replace(",", "|"),
    `stdin:2|A, b|Campanian to Danian|83.6|61.6|"Manospondylus" gigas|Tyrannosaurus|rex|doubtful`,
    "stdin:4|'=1|Danian|66|61.6|Theropoda indet.|||sure",
  ]
}

test "CSV doesn't pass on the control characters in a site's name" with scenarios {
  expect_table(
    :finds,
    input: "site Pit\u{1b}[2J\u{0} 4 | Danian\n  Aus bus\n",
    rows: "stdin:2,Pit\u{fffd}[2J\u{fffd} 4,Danian,66,61.6,Aus bus,Aus,bus,sure",
  )
}

test "a reader that goes away ends the tool with 141" with scenarios {
  with_tool(() => {
    process = start_command("-i i.csv example/finds.txt")
    process.close_output()
    expect process.wait_for_exit(1m) == 141
  })
}
