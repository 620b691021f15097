// These tests run the real main on a simulated machine.
import csv
import server/scenarios { CommandResult, run_command, start_command, write_file }
import ./command/tool { example_finds, example_renamings, example_report, with_tool }

test "the example" with scenarios {
  with_tool(() => {
    expect run_command("-i i.csv -r r.csv example/finds.txt")
      == CommandResult { stdout: example_report }
  })
}

test "standard input is read if there's no file, or for a dash" with scenarios {
  arguments = each("-i i.csv -r r.csv", "-i i.csv -r r.csv -")
  with_tool(() => {
    expect run_command(arguments, input: example_finds)
      == CommandResult { stdout: example_report.replace("example/finds.txt", "stdin") }
  })
}

test "a file that's named twice is read twice" with scenarios {
  with_tool(() => {
    write_file("s", "site A | Danian\n  Aus bus\n")
    result = run_command("-i i.csv -t ranges --csv s s")
    expect result.exit_code == 0 and result.stdout.lines()[1] == "Aus,Danian,Danian,,,66,61.6,2,0"
  })
}

const finds_heading: Str = "source,site,age,from,to,written,genus,species,identification\n"

test "a bad table or a missing file stops the run before any output" with scenarios {
  with_tool(() => {
    write_file("bad.csv", "name,start_ma,end_ma\nDanian,61.6,66\n")
    expect run_command("-i bad.csv")
      == CommandResult { exit_code: 2, stderr: "bad.csv:2: Danian has to start before it ends\n" }
    expect run_command("-i i.csv -r bad.csv") == CommandResult {
      exit_code: 2,
      stderr: "bad.csv:1: the first row has to name the columns old_name, new_name\n",
    }

    expect run_command("-i i.csv example/finds.txt x")
      == CommandResult { exit_code: 2, stderr: "fossil-ranges: \"x\": no such file or folder\n" }
    expect run_command("example/finds.txt").exit_code == 2
  })
}

test "an interval's name with '#' or '|' stops the run, though other cells may have them"
    with scenarios {
  name = each("Bed #3", "Bed|3")
  with_tool(() => {
    write_file("i.csv", "name,start_ma,end_ma,source\nBed,10,5,log #1 | p. 4\n{name},7,6,log 2\n")
    expect run_command("-i i.csv -t finds --csv", input: "site A | {name}\n  Aus\n")
      == CommandResult {
        exit_code: 2,
        stderr: "i.csv:3: a header can't give the name '{name}', as it has a '#' or a '|'\n",
      }
  })
}

test "ditto marks in either table stop the run, and don't swallow a row" with scenarios {
  (file, text) = each(
    (
      "r.csv",
      "old_name,new_name,author\nAus bus,Xus bus,Smith\nAus cus,Xus cus,\"\nAus dus,Xus dus,\"\n",
    ),
    (
      "i.csv",
      "name,era,start_ma,end_ma\r\nCampanian,Mesozoic,83.6,72.1\r\nMaastrichtian,\",72.1,66\r\nLancian,\",68,66\r\n",
    ),
  )
  with_tool(() => {
    write_file(file, text)
    expect run_command("-i i.csv -r r.csv example/finds.txt") == CommandResult {
      exit_code: 2,
      stderr: "{file}:3: a quote isn't closed, and a row has to be on one line\n",
    }
  })
}

test "U+0085 or a lone CR in a table stops the run, ahead of any other mistake" with scenarios {
  (file, text, line) = each(
    ("r.csv", "old_name,new_name,author\u{85}Aus dus,Xus dus,Smith\u{85}", 1),
    ("i.csv", "name,start_ma,end_ma\nDanian,66\nUpper\rbed,2,1\n", 3),
  )
  input = "site A | Danian\n  Aus dus\n  Xus dus\n"
  with_tool(() => {
    write_file(file, text)
    expect run_command("-i i.csv -r r.csv -t ranges --csv", input: input) == CommandResult {
      exit_code: 2,
      stderr: "{file}:{line}: a cell has a line break in it, and a row has to be on one line\n",
    }
  })
}

test "cells may be quoted within a line" with scenarios {
  rows: List<Text> = [
    "old_name,new_name,author",
    `Aus bus,Xus bus,"Smith, 1900"`,
    "",
    `Aus cus,Xus cus,""""`,
    `Aus dus,Xus dus,""""`,
  ]
  input = "site A | Campanian\n  Aus dus\nsite B | Danian\n  Xus dus\n"
  with_tool(() => {
    write_file("r.csv", rows.join("\r\n") + "\r\n")
    expect run_command("-i i.csv -r r.csv -t ranges --csv", input: input) == CommandResult {
      stdout: """
        genus,certain_first,certain_last,certain_from,certain_to,possible_from,possible_to,finds,doubtful
        Xus,Campanian,Danian,72.1,66,83.6,61.6,2,0

        """,
    }
  })
}

test "an option that's given twice is refused, so that no table is passed over" with scenarios {
  arguments = each(
    "-r r.csv -r more.csv",
    "--intervals i.csv",
    "-t ranges -t counts",
    "--taxa t.csv --taxa t.csv",
    "--taxa t.csv --within Theropoda --within Dinosauria",
  )
  with_tool(() => {
    write_file("more.csv", "old_name,new_name\nAus aa,Bus aa\n")
    refused = run_command("-i i.csv {arguments} example/finds.txt")
    expect refused.exit_code == 2 and refused.stdout == ""
    expect refused.stderr.contains("was given twice")
  })
}

test "a flag may be repeated, since that passes nothing over" with scenarios {
  flag = each("--csv", "--majority")
  with_tool(() => {
    once = run_command("-i i.csv -t counts {flag} example/finds.txt")
    expect once.exit_code == 0
    expect run_command("-i i.csv -t counts {flag} {flag} example/finds.txt") == once
  })
}

test "a reader that goes away ends the tool with 141" with scenarios {
  with_tool(() => {
    process = start_command("-i i.csv example/finds.txt")
    process.close_output()
    expect process.wait_for_exit(1m) == 141
  })
}

test "one table can be printed by itself" with scenarios {
  (name, position) = each(("ranges", 0), ("appearances", 1), ("counts", 2))
  expected = example_report.split_text("\n\n").list()[position].trim_end()
  with_tool(() => {
    expect run_command("-i i.csv -r r.csv --table {name} example/finds.txt")
      == CommandResult { stdout: "{expected}\n" }
  })
}

test "CSV leaves a missing value empty, and needs a table" with scenarios {
  with_tool(() => {
    expect run_command("-i i.csv --table ranges --csv", input: "site A | Danian\n  Aus?")
      == CommandResult {
        stdout: """
          genus,certain_first,certain_last,certain_from,certain_to,possible_from,possible_to,finds,doubtful
          Aus,,,,,66,61.6,1,1

          """,
      }

    refused = run_command("-i i.csv --csv")
    expect refused.exit_code == 2 and refused.stderr.contains("--csv needs --table")
  })
}

test "the table of finds shows how each line was resolved" with scenarios {
  input =
    "site A, b | campanian-danian\n  \"Manospondylus\" gigas\nsite =1 | Danian\n  Theropoda indet."
  with_tool(() => {
    result = run_command("-i i.csv -r r.csv --table finds --csv", input: input)
    expect result.exit_code == 0 and result.stderr == ""
    expect csv.rows(result.stdout, ',').map(row => row.join("|")) == [
      "source|site|age|from|to|written|genus|species|identification",
      `stdin:2|A, b|Campanian to Danian|83.6|61.6|"Manospondylus" gigas|Tyrannosaurus|rex|doubtful`,
      "stdin:4|'=1|Danian|66|61.6|Theropoda indet.|||sure",
    ]
  })
}

test "CSV doesn't pass on the control characters in a site's name" with scenarios {
  input = "site Pit\u{1b}[2J\u{0} 4 | Danian\n  Aus bus\n"
  with_tool(() => {
    expect run_command("-i i.csv -t finds --csv", input: input) == CommandResult {
      stdout: """
        source,site,age,from,to,written,genus,species,identification
        stdin:2,Pit\u{fffd}[2J\u{fffd} 4,Danian,66,61.6,Aus bus,Aus,bus,sure

        """,
    }
  })
}
