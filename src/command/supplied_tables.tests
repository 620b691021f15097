// How the supplied CSV tables are read, and which mistakes in them stop the run.
import server/scenarios
import ./tool { expect_refusal, expect_table, run_tool }

test "a bad table or a missing file stops the run before any output" with scenarios {
  bad = "name,start_ma,end_ma\nDanian,61.6,66\n"
  (arguments, message) = each(
    ("-i bad.csv", "bad.csv:2: Danian has to start before it ends"),
    ("-i i.csv -r bad.csv", "bad.csv:1: the first row has to name the columns old_name, new_name"),
    ("-i i.csv example/finds.txt x", "fossil-ranges: \"x\": no such file or folder"),
  )
  expect_refusal(arguments, message, files: [("bad.csv", bad)])
}

test "the table of intervals can't be left out" with scenarios {
  expect run_tool("example/finds.txt").exit_code == 2
}

test "an interval's name with '#' or '|' stops the run, though other cells may have them"
    with scenarios {
  name = each("Bed #3", "Bed|3")
  intervals = "name,start_ma,end_ma,source\nBed,10,5,log #1 | p. 4\n{name},7,6,log 2\n"
  expect_refusal(
    "-i i.csv -t finds --csv",
    "i.csv:3: a header can't give the name '{name}', as it has a '#' or a '|'",
    input: "site A | {name}\n  Aus\n",
    files: [("i.csv", intervals)],
  )
}

test "ditto marks in either table stop the run, and don't swallow a row" with scenarios {
  (file, text) = each(
    (
      "r.csv",
      "old_name,new_name,author\nAus bus,Xus bus,Smith\nAus cus,Xus cus,\"\nAus dus,Xus dus,\"\n",
    ),
    (
      "i.csv",
      "name,era,start_ma,end_ma\r\nCampanian,Mesozoic,83.6,72.1\r\nMaastrichtian,\",72.1,66\r\nLancian,\",68,66\r\n",
    ),
  )
  expect_refusal(
    "-i i.csv -r r.csv example/finds.txt",
    "{file}:3: a quote isn't closed, and a row has to be on one line",
    files: [(file, text)],
  )
}

test "U+0085 or a lone CR in a table stops the run, ahead of any other mistake" with scenarios {
  (file, text, line) = each(
    ("r.csv", "old_name,new_name,author\u{85}Aus dus,Xus dus,Smith\u{85}", 1),
    ("i.csv", "name,start_ma,end_ma\nDanian,66\nUpper\rbed,2,1\n", 3),
  )
  expect_refusal(
    "-i i.csv -r r.csv -t ranges --csv",
    "{file}:{line}: a cell has a line break in it, and a row has to be on one line",
    input: "site A | Danian\n  Aus dus\n  Xus dus\n",
    files: [(file, text)],
  )
}

test "cells may be quoted within a line" with scenarios {
  lines: List<Text> = [
    "old_name,new_name,author",
    `Aus bus,Xus bus,"Smith, 1900"`,
    "",
    `Aus cus,Xus cus,""""`,
    `Aus dus,Xus dus,""""`,
  ]
  renamings = lines.join("\r\n") + "\r\n"
  input = "site A | Campanian\n  Aus dus\nsite B | Danian\n  Xus dus\n"
  rows = "Xus,Campanian,Danian,72.1,66,83.6,61.6,2,0"
  expect_table(:ranges, input, rows, options: "-r r.csv", files: [("r.csv", renamings)])
}
