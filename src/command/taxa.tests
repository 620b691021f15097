// The options --taxa and --within.
import server/scenarios
import ../samples
import ./tool { expect_refusal, expect_table }

test "with a table of taxa, each name is looked up after the renamings" with scenarios {
  renamings = "old_name,new_name\nAnatosaurus,Edmontosaurus\n"
  input = """
    site A | Maastrichtian
      Tyranosaurus rex
      Theropoda
      Triceratops indet.
      Anatosaurus indet.
      Theropoda tooth
      Hadrosauridae
      Triceratops gen. et sp. indet.
      Ceratopsidae gen. et sp. indet.
      Triceratops (Sterrholophus) horridus?
    """
  rows = """
    stdin:3,A,Maastrichtian,72.1,66,Theropoda,,,sure
    stdin:4,A,Maastrichtian,72.1,66,Triceratops indet.,Triceratops,,sure
    stdin:5,A,Maastrichtian,72.1,66,Anatosaurus indet.,Edmontosaurus,,sure
    stdin:9,A,Maastrichtian,72.1,66,Ceratopsidae gen. et sp. indet.,,,sure
    stdin:10,A,Maastrichtian,72.1,66,Triceratops (Sterrholophus) horridus?,Triceratops,horridus,doubtful
    """
  messages = """
    stdin:2: left out, as Tyranosaurus isn't in the table of taxa
    stdin:6: left out, as Theropoda is a group, and can't have the epithet 'tooth'
    stdin:7: left out, as Hadrosauridae isn't in the table of taxa
    stdin:8: left out, as 'gen. et sp. indet.' needs a group, and Triceratops is a genus
    """
  expect_table(:finds, input, rows, messages, "-r r.csv --taxa t.csv", [("r.csv", renamings)])
}

test "a group that's its own ancestor stops the run" with scenarios {
  taxa = "name,rank,parent\nAus,genus,\nCusidae,family,Cusoidea\nCusoidea,superfamily,Cusidae\n"
  expect_refusal(
    "-i i.csv --taxa t.csv -t counts --csv",
    "t.csv:3: Cusidae is its own ancestor",
    input: "site A | Danian\n  Aus\n",
    files: [("t.csv", taxa)],
  )
}

test "a rank such as 'ichnogenus' stops the run, and doesn't make a group" with scenarios {
  rank = each("Ichnogenus", "genus.")
  expect_refusal(
    "-i i.csv --taxa t.csv -t ranges --csv",
    "t.csv:3: Skolithos has the rank '{rank}'; write 'genus' or a group's rank",
    input: "site A | Danian\n  Aus sp.\n  Skolithos sp.\n",
    files: [("t.csv", "name,rank,parent\nAus,GENUS,\nSkolithos,{rank},\n")],
  )
}

test "a find is within a group by its name after the renamings" with scenarios {
  renamings = """
    old_name,new_name
    Anatosaurus,Edmontosaurus
    Myledaphus albus,Triceratops albus
    Triceratops ingens,Tyrannosaurus rex
    """
  taxa = "{samples.taxa_csv}\nAnatosaurus,genus,Theropoda\n"
  input = """
    site A | Campanian
      Myledaphus albus
      Triceratops ingens
      Anatosaurus sp.
    site B | Maastrichtian
      Triceratops horridus
      Tyrannosaurus rex
      Ceratopsidae
    site C | Danian
      Edmontosaurus?
      Myledaphus sp.
    """
  rows = """
    Edmontosaurus,Campanian,Campanian,,,83.6,61.6,2,1
    Triceratops,Campanian,Maastrichtian,72.1,72.1,83.6,66,2,0
    """
  expect_table(
    :ranges,
    input,
    rows,
    options: "-r r.csv --taxa t.csv --within Ornithischia",
    files: [("r.csv", renamings), ("t.csv", taxa)],
  )
}

test "finds outside the group are passed over, but faulty ones are still reported" with scenarios {
  input = """
    site A | Campanian
      Dinosauria indet.
      Ornithischia sp.
      Bone fragments
      ?Ceratopsidae
      Tyrannosaurus rex
      Triceratops
      Myledaphus
    """
  rows = """
    stdin:3,A,Campanian,83.6,72.1,Ornithischia sp.,,,sure
    stdin:5,A,Campanian,83.6,72.1,?Ceratopsidae,,,doubtful
    stdin:7,A,Campanian,83.6,72.1,Triceratops,Triceratops,,sure
    """
  message = "stdin:4: left out, as Bone isn't in the table of taxa"
  expect_table(:finds, input, rows, message, options: "--taxa t.csv --within Ornithischia")
}

test "--within needs a table of taxa, and a group that's listed there" with scenarios {
  (arguments, message) = each(
    ("--within Theropoda", "--within Theropoda needs --taxa"),
    (
      "--taxa t.csv --within Triceratops",
      "--within needs a listed group, and Triceratops isn't one",
    ),
    ("--taxa t.csv --within theropoda", "--within needs a listed group, and theropoda isn't one"),
  )
  expect_refusal(
    "-i i.csv {arguments} -t counts --csv",
    "fossil-ranges: {message} (see --help)",
    input: "site A | Danian\n  Triceratops",
  )
}
