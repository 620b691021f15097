// The example, and the command line. The other tests of the whole command are in command/.
import server/scenarios { CommandResult }
import ./command/tool { example_finds, example_intervals, example_report, expect_table, run_tool }

const readme: Str = embed "../README.md"
const example_pits: Str = embed "../example/pits.txt"

test "README.md's first run has the input and the output that it shows" with scenarios {
  arguments = "-i example/intervals.csv example/pits.txt"
  result = run_tool(arguments, files: [
    ("example/intervals.csv", example_intervals),
    ("example/pits.txt", example_pits),
  ])
  expect result.exit_code == 0 and readme.contains("out/fossil-ranges {arguments}\n")
  for text in [example_intervals, example_pits, result.stdout[..]] {
    indented = text.lines().map(line => if line.is_empty() { "\n" } else { "    {line}\n" })
    expect readme.contains("\n\n{indented.join("")}\n")
  }
}

test "the example" with scenarios {
  expect run_tool("-i i.csv -r r.csv example/finds.txt") == CommandResult { stdout: example_report }
}

test "standard input is read if there's no file, or for a dash" with scenarios {
  expect run_tool(each("-i i.csv -r r.csv", "-i i.csv -r r.csv -"), example_finds)
    == CommandResult { stdout: example_report.replace("example/finds.txt", "stdin") }
}

test "a file that's named twice is read twice" with scenarios {
  expect_table(:ranges, input: "", rows: "Aus,Danian,Danian,,,66,61.6,2,0", options: "s s", files: [
    ("s", "site A | Danian\n  Aus bus\n"),
  ])
}

test "files and standard input are read in turn, and each starts with no site" with scenarios {
  expect_table(
    :ranges,
    input: "site C | Maastrichtian\n  Aus\n",
    rows: "Aus,Campanian,Maastrichtian,72.1,72.1,83.6,61.6,4,1",
    messages: "b.txt:1: left out, as it comes before any site's header",
    options: "a.txt b.txt - a.txt",
    files: [
      ("a.txt", "site A | Campanian\n  Aus\n"),
      ("b.txt", "  Aus\nsite B | Danian\n  Aus?\n"),
    ],
  )
}

test "an option that's given twice is refused, so that no table is passed over" with scenarios {
  arguments = each(
    "-r r.csv -r more.csv",
    "--intervals i.csv",
    "-t ranges -t counts",
    "--taxa t.csv --taxa t.csv",
    "--taxa t.csv --within Theropoda --within Dinosauria",
  )
  more = "old_name,new_name\nAus aa,Bus aa\n"
  refused = run_tool("-i i.csv {arguments} example/finds.txt", files: [("more.csv", more)])
  expect refused.exit_code == 2 and refused.stdout == ""
  expect refused.stderr.contains("was given twice")
}

test "a flag may be repeated, since that passes nothing over" with scenarios {
  flag = each("--csv", "--majority")
  once = run_tool("-i i.csv -t counts {flag} example/finds.txt")
  expect once.exit_code == 0
  expect run_tool("-i i.csv -t counts {flag} {flag} example/finds.txt") == once
}
