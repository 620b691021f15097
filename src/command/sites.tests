// Which site each find belongs to, and what's said about lines that can't be used.
import server/scenarios { CommandResult }
import ../samples
import ./tool { example_finds, example_report, expect_table, run_tool }

test "a site doesn't carry over into the next file" with scenarios {
  expect run_tool("-i i.csv -r r.csv example/finds.txt more", files: [("more", "  Aus bus\n")])
    == CommandResult {
      exit_code: 1,
      stdout: example_report,
      stderr: "more:1: left out, as it comes before any site's header\n",
    }
}

test "finds below a name at the margin don't take the age of the site above" with scenarios {
  input = "site A | Campanian\n  Aus bus\n{each("Danian", "Quarry", "Upper bed")}\n  Cus dus\n"
  messages = """
    stdin:3: a find has to be indented, and a header has to read 'site NAME | AGE'
    stdin:4: left out, as its site is unknown until line 3 is mended
    """
  expect_table(:ranges, input, "Aus,Campanian,Campanian,,,83.6,72.1,1,0", messages)
}

test "each line of a list at the margin is told to be indented" with scenarios {
  input = """
    site A | Campanian
      Aus bus
    Upper bed
      Cus dus
    site B | Maastrichtian
    Eus fus
    Gus sp.
    site C | Danian
      Cus dus
    """
  rows = """
    stdin:2,A,Campanian,83.6,72.1,Aus bus,Aus,bus,sure
    stdin:9,C,Danian,66,61.6,Cus dus,Cus,dus,sure
    """
  messages = """
    stdin:3: a find has to be indented, and a header has to read 'site NAME | AGE'
    stdin:4: left out, as its site is unknown until line 3 is mended
    stdin:6: a find has to be indented, and a header has to read 'site NAME | AGE'
    stdin:7: a find has to be indented, and a header has to read 'site NAME | AGE'
    """
  expect_table(:finds, input, rows, messages)
}

test "lines that can't be used are reported, and the rest still count" with scenarios {
  bad_lines =
    concat(["  Aus b", [0xff], "s\u{1b}[31m\nsite X | Triassic\n  Aus bus\nsite Y\nT. rex\n"])
  spoiled = concat([example_finds, bad_lines])
  expect run_tool("-i i.csv -r r.csv example/finds.txt", files: [("example/finds.txt", spoiled)])
    == CommandResult {
      exit_code: 1,
      stdout: example_report,
      stderr: """
        example/finds.txt:14: can't read the name 'Aus b\u{fffd}s\u{fffd}[31m'
        example/finds.txt:15: 'Triassic' isn't an interval in the table, or a range of two
        example/finds.txt:16: left out, as its site is unknown until line 15 is mended
        example/finds.txt:17: a header has to read 'site NAME | AGE'
        example/finds.txt:18: can't read 'T. rex' as a name or as a site's header

        """,
    }
}

test "an age that could be read in two ways dates no site, even as a note or a remark"
    with scenarios {
  (header, message) = each(
    ("site X | A-B-C", "'A-B-C' could be more than one range of intervals"),
    ("site X | A | A-B-C", "'A-B-C' is a second age; write a range as 'OLDER to YOUNGER'"),
    ("Pit #1 | A-B-C", "left out, as what's after '#' may be part of a header"),
  )
  expect_table(
    :finds,
    input: "site W | C\n{header}\n  Aus",
    rows: "",
    messages: "stdin:2: {message}\nstdin:3: left out, as its site is unknown until line 2 is mended",
    files: [("i.csv", "name,start_ma,end_ma\nA,9,8\nA-B,8,7\nB-C,7,6\nC,6,5")],
  )
}

test "a header whose note has swallowed the next header dates no find" with scenarios {
  input = """
    site Z | Santonian
      Cus dus
    site A | Campanian | barrensite B | Danian
      Cus dus
    site C | Danian | Montana | near the Campanian
      Aus
    """
  rows = """
    stdin:2,Z,Santonian,86.3,83.6,Cus dus,Cus,dus,sure
    stdin:6,C,Danian,66,61.6,Aus,Aus,,sure
    """
  messages = """
    stdin:3: 'Danian' is a second age; write a range as 'OLDER to YOUNGER'
    stdin:4: left out, as its site is unknown until line 3 is mended
    """
  expect_table(:finds, input, rows, messages, files: [("i.csv", samples.intervals_csv)])
}

test "a header whose remark has swallowed the next header dates no find" with scenarios {
  input = """
    site A | Campanian # barrensite B | Maastrichtian to Danian | Montana
      Cus dus
    site Pit #2 | Danian | Montana # Campanian
      Aus
    """
  messages = """
    stdin:1: 'Maastrichtian to Danian' is a second age; write a range as 'OLDER to YOUNGER'
    stdin:2: left out, as its site is unknown until line 1 is mended
    """
  expect_table(:finds, input, "stdin:4,Pit #2,Danian,66,61.6,Aus,Aus,,sure", messages)
}

test "a form feed and U+0085 end a line of a submission" with scenarios {
  input = "site A | Danian | n\u{c}  Aus\n  Bus # x\u{85}site B | Campanian\u{85}  Cus\n"
  rows = """
    stdin:2,A,Danian,66,61.6,Aus,Aus,,sure
    stdin:3,A,Danian,66,61.6,Bus,Bus,,sure
    stdin:5,B,Campanian,83.6,72.1,Cus,Cus,,sure
    """
  expect_table(:finds, input, rows)
}

test "a line that may be a header ends its site, and other remarks and bad names don't"
    with scenarios {
  input = """
    site A | Campanian
    # site was flooded
      Aus bus #12 | worn
    # site B | Danian
      Bus
    site C | Maastrichtian
      T. rex
      Cus
    Quarry #3 | Jurassic
      Dus
    site E | Danian
      Eus
      Pit 5: Campanian
      Fus
    site G | Danian
      Gus # wornsite H | Campanian
      Hus
    """
  rows = """
    stdin:3,A,Campanian,83.6,72.1,Aus bus,Aus,bus,sure
    stdin:8,C,Maastrichtian,72.1,66,Cus,Cus,,sure
    stdin:12,E,Danian,66,61.6,Eus,Eus,,sure
    """
  messages = """
    stdin:5: left out, as its site is unknown until line 4 is mended
    stdin:7: can't read the name 'T. rex'
    stdin:9: left out, as what's after '#' may be part of a header
    stdin:10: left out, as its site is unknown until line 9 is mended
    stdin:13: can't read 'Pit 5: Campanian' as a name or as a site's header
    stdin:14: left out, as its site is unknown until line 13 is mended
    stdin:16: left out, as what's after '#' may be part of a header
    stdin:17: left out, as its site is unknown until line 16 is mended
    """
  expect_table(:finds, input, rows, messages)
}

test "an interval's name ignores the amount of spacing, but not whether there is any"
    with scenarios {
  intervals = "name,start_ma,end_ma\nA,9,8\nB,8,7\nA-B,5,4\nMN 4,2,1\n"
  input = """
    site W | A - B
      Aus
    site X | a-b
      Aus
    site Y | MN4
      Aus
    site Z | mn   4
      Aus
    """
  rows = """
    stdin:2,W,A to B,9,7,Aus,Aus,,sure
    stdin:4,X,A-B,5,4,Aus,Aus,,sure
    stdin:8,Z,MN 4,2,1,Aus,Aus,,sure
    """
  messages = """
    stdin:5: 'MN4' isn't an interval in the table, or a range of two
    stdin:6: left out, as its site is unknown until line 5 is mended
    """
  expect_table(:finds, input, rows, messages, files: [("i.csv", intervals)])
}
