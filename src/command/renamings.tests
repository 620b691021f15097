// Renamed species, sunk genera and circles.
import server/scenarios { CommandResult }
import ./tool { example_renamings, example_report, expect_table, run_tool }

test "a sunk genus takes its finds along, except where a species has its own row" with scenarios {
  renamings = """
    old_name,new_name
    Anatosaurus,Edmontosaurus
    Claosaurus annectens,Anatosaurus annectens
    Anatosaurus copei,Anatotitan copei
    Edmontosaurus edmontoni,Edmontosaurus regalis
    """
  input = """
    site A | Maastrichtian
      Anatosaurus sp.
      Claosaurus annectens
      Anatosaurus copei
      Anatosaurus cf. edmontoni
      Anatosaurus indet.
      Claosaurus
    """
  rows = """
    stdin:2,A,Maastrichtian,72.1,66,Anatosaurus sp.,Edmontosaurus,,sure
    stdin:3,A,Maastrichtian,72.1,66,Claosaurus annectens,Edmontosaurus,annectens,sure
    stdin:4,A,Maastrichtian,72.1,66,Anatosaurus copei,Anatotitan,copei,sure
    stdin:5,A,Maastrichtian,72.1,66,Anatosaurus cf. edmontoni,Edmontosaurus,regalis,doubtful
    stdin:6,A,Maastrichtian,72.1,66,Anatosaurus indet.,,,sure
    stdin:7,A,Maastrichtian,72.1,66,Claosaurus,Claosaurus,,sure
    """
  expect_table(:finds, input, rows, options: "-r r.csv", files: [("r.csv", renamings)])
}

test "a circular renaming is reported, whether or not a find uses it" with scenarios {
  (input, left_out) = each(
    ("", ""),
    (
      "site A | Danian\n  Aus aa",
      "stdin:2: left out, as the renamings of Aus aa go round in a circle\n",
    ),
  )
  renamings = "{example_renamings}Aus aa,Bus aa\nBus aa,Aus aa\n"
  expect run_tool("-i i.csv -r r.csv example/finds.txt -", input, [("r.csv", renamings)])
    == CommandResult {
      exit_code: 1,
      stdout: example_report,
      stderr: "r.csv:3: circular renaming: Aus aa -> Bus aa -> Aus aa\n{left_out}",
    }
}

test "only the finds whose own chain never ends are left out" with scenarios {
  renamings = "old_name,new_name\nAus,Cus\nCus bus,Aus bus\nEus,Gus\nGus,Eus\nGus hus,Xus hus"
  input = "site A | Danian\n Aus bus\n Aus dus\n Cus bus\n Eus sp.\n Eus hus\n Gus ius\n Aus\n"
  rows = """
    stdin:3,A,Danian,66,61.6,Aus dus,Cus,dus,sure
    stdin:6,A,Danian,66,61.6,Eus hus,Xus,hus,sure
    stdin:8,A,Danian,66,61.6,Aus,Cus,,sure
    """
  messages = """
    r.csv:4: circular renaming: Eus -> Gus -> Eus
    r.csv:3: circular renaming: Cus bus -> Aus bus -> Cus bus
    stdin:2: left out, as the renamings of Aus bus go round in a circle
    stdin:4: left out, as the renamings of Cus bus go round in a circle
    stdin:5: left out, as the renamings of Eus go round in a circle
    stdin:7: left out, as the renamings of Gus ius go round in a circle
    """
  expect_table(:finds, input, rows, messages, options: "-r r.csv", files: [("r.csv", renamings)])
}

test "a circle that mixes both kinds of row is reported, though no find uses it" with scenarios {
  renamings = "old_name,new_name\nAus,Cus\nCus bus,Aus bus\n"
  input = "site A | Campanian\n Aus sp.\nsite B | Maastrichtian\n Cus dus\nsite C | Danian\n Aus?\n"
  rows = "Cus,Campanian,Maastrichtian,72.1,72.1,83.6,61.6,3,1"
  message = "r.csv:3: circular renaming: Cus bus -> Aus bus -> Cus bus"
  expect_table(:ranges, input, rows, message, options: "-r r.csv", files: [("r.csv", renamings)])
}
