// The option --majority.
import server/scenarios { CommandResult }
import ./tool { expect_table, run_tool }

const regional_csv: Str = """
  name,start_ma,end_ma
  Campanian,83.6,72.1
  Maastrichtian,72.1,66
  Edmontonian,73.5,69
  Danian,66,61.6
  """

// The Judithian is over half of the Campanian, and the Lancian under half of the Maastrichtian.
const subdivided_csv: Str = """
  name,start_ma,end_ma
  Campanian,83.6,72.1
  Maastrichtian,72.1,66
  Judithian,79.6,73.5
  Lancian,69,66
  """

test "with --majority, a site counts where most of its age lies" with scenarios {
  (option, maastrichtian) = each(("--majority", "2,1,2"), ("", "0,0,0"))
  input = """
    site Horseshoe Canyon | Edmontonian
      Albertosaurus sarcophagus
      Saurolophus osborni
      cf. Troodon
      Theropoda indet.
    """
  rows = """
    Campanian,83.6,72.1,0,0,0
    Edmontonian,73.5,69,2,1,2
    Maastrichtian,72.1,66,{maastrichtian}
    Danian,66,61.6,0,0,0
    """
  expect_table(:counts, input, rows, options: option, files: [("i.csv", regional_csv)])
}

test "exactly half of a site's age isn't enough" with scenarios {
  intervals =
    "name,start_ma,end_ma\nLower,30,20\nMiddle,20,10\nUpper,10,0\nEven,22,18\nOdd,12.000001,8\n"
  input = "site A | Even\n  Aus alba\nsite B | Odd\n  Bus alba\n"
  rows = """
    Lower,30,20,0,0,0
    Even,22,18,1,0,1
    Middle,20,10,1,0,1
    Odd,12.000001,8,1,0,1
    Upper,10,0,0,0,0
    """
  expect_table(:counts, input, rows, options: "--majority", files: [("i.csv", intervals)])
}

test "with --majority, a genus still counts once in a row" with scenarios {
  input = """
    site A | Campanian
      Aus alba
      Dus alba
    site B | Edmontonian
      Aus alba
      Bus alba
      Bus rex
      cf. Cus
      Dus?
    site C | Danian
      Aus alba
      Dus alba
    site D | Maastrichtian
      cf. Bus
      Cus alba
    """
  rows = """
    Campanian,83.6,72.1,2,0,2
    Edmontonian,73.5,69,3,1,4
    Maastrichtian,72.1,66,3,1,4
    Danian,66,61.6,2,0,2
    """
  expect_table(:counts, input, rows, options: "--majority", files: [("i.csv", regional_csv)])
}

test "a range is measured whole, and --majority assigns no site to a subdivision" with scenarios {
  (age, campanian) = each(
    ("Lancian to Judithian", "1,0,1"),
    ("Campanian", "1,0,1"),
    ("Campanian to Judithian", "1,0,1"),
    ("Campanian to Maastrichtian", "0,0,0"),
  )
  input = "site A | {age}\n  Aus alba\n"
  rows = """
    Campanian,83.6,72.1,{campanian}
    Judithian,79.6,73.5,0,0,0
    Maastrichtian,72.1,66,0,0,0
    Lancian,69,66,0,0,0
    """
  expect_table(:counts, input, rows, options: "--majority", files: [("i.csv", subdivided_csv)])
}

test "--majority leaves a site's age as it is in the ranges and the finds" with scenarios {
  one_site = "site A | Edmontonian\n  Aus alba\n"
  two_sites = one_site + "site B | Danian\n  Aus alba\n"
  find = "stdin:2,A,Edmontonian,73.5,69,Aus alba,Aus,alba,sure"
  range = "Aus,Edmontonian,Danian,69,66,73.5,61.6,2,0"
  expect_table(:finds, one_site, find, options: "--majority", files: [("i.csv", regional_csv)])
  expect_table(:ranges, two_sites, range, options: "--majority", files: [("i.csv", regional_csv)])
}

test "--majority goes with the other options" with scenarios {
  renamings = "old_name,new_name\nAnatosaurus,Edmontosaurus\n"
  taxa = "name,rank,parent\nDinosauria,clade,\nEdmontosaurus,genus,Dinosauria\nDidelphodon,genus,\n"
  input = """
    site A | Edmontonian
      Anatosaurus sp.
      Edmontosaurus regalis
      Didelphodon coyi
      Nemo alba
    """
  rows = """
    Campanian,83.6,72.1,0,0,0
    Edmontonian,73.5,69,1,0,1
    Maastrichtian,72.1,66,1,0,1
    Danian,66,61.6,0,0,0
    """
  expect_table(
    :counts,
    input,
    rows,
    messages: "stdin:5: left out, as Nemo isn't in the table of taxa",
    options: "-r r.csv --taxa t.csv --within Dinosauria --majority",
    files: [("i.csv", regional_csv), ("r.csv", renamings), ("t.csv", taxa)],
  )
}

fn run_on_one_site(options: Str) -> CommandResult {
  submission = "site A | Edmontonian\n  Aus alba\n"
  run_tool("-i i.csv {options} s", files: [("i.csv", regional_csv), ("s", submission)])
}

test "the usual report has the counts by majority too" with scenarios {
  expected = ["-t ranges", "-t appearances", "-t counts --majority"]
    .map(options => run_on_one_site(options).stdout)
    .join("\n")
  expect run_on_one_site("--majority") == CommandResult { stdout: expected }
  expect run_on_one_site("").stdout != expected
}
