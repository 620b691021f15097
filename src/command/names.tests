// Which ways of writing a name are read, and what's made of each.
import server/scenarios
import ./tool { expect_table }

test "only some forms of a mark are read, and an unknown word may pass for a subgenus"
    with scenarios {
  input = """
    site A | Danian
      Aus bus s.l.
      Aus bus (s.l.)
      Aus bus (?)
      Aus (cf. Cus) bus
      Aus (Reworked)
      «Aus»
      Aus sp. aff. A. bus
      Aus bus-like
      Aus bus n. sp.
      Ausidae bus
      Aus indet.
      „Aus“
    """
  rows = """
    stdin:2,A,Danian,66,61.6,Aus bus s.l.,Aus,bus,doubtful
    stdin:4,A,Danian,66,61.6,Aus bus (?),Aus,bus,doubtful
    stdin:5,A,Danian,66,61.6,Aus (cf. Cus) bus,Aus,bus,doubtful
    stdin:6,A,Danian,66,61.6,Aus (Reworked),Aus,,sure
    stdin:8,A,Danian,66,61.6,Aus sp. aff. A. bus,Aus,bus,doubtful
    stdin:10,A,Danian,66,61.6,Aus bus n. sp.,Aus,bus,sure
    stdin:12,A,Danian,66,61.6,Aus indet.,,,sure
    """
  messages = """
    stdin:3: can't read the name 'Aus bus (s.l.)'
    stdin:7: can't read the name '«Aus»'
    stdin:9: can't read the name 'Aus bus-like'
    stdin:11: can't read the name 'Ausidae bus'
    stdin:13: can't read the name '„Aus“'
    """
  expect_table(:finds, input, rows, messages)
}

test "a renaming may make a group of a genus, or a genus of a group" with scenarios {
  renamings = "old_name,new_name\nDeinodon,Theropoda\nBusia,Aus\n"
  taxa = """
    name,rank,parent
    Theropoda,clade,
    Busia,clade,
    Ausidae,family,Theropoda
    Aus,genus,Ausidae
    """
  input = """
    site A | Danian
      Deinodon sp.
      Deinodon horridus
      Busia indet.
      Busia gen. et sp. indet.
      Ausidae bus
      Ausidae indet.
      Aus indet.?
    """
  rows = """
    stdin:2,A,Danian,66,61.6,Deinodon sp.,,,sure
    stdin:4,A,Danian,66,61.6,Busia indet.,Aus,,sure
    stdin:5,A,Danian,66,61.6,Busia gen. et sp. indet.,,,sure
    stdin:7,A,Danian,66,61.6,Ausidae indet.,,,sure
    stdin:8,A,Danian,66,61.6,Aus indet.?,Aus,,doubtful
    """
  messages = """
    stdin:3: left out, as Theropoda is a group, and can't have the epithet 'horridus'
    stdin:6: left out, as Ausidae is a group, and can't have the epithet 'bus'
    """
  expect_table(:finds, input, rows, messages, options: "-r r.csv --taxa t.csv", files: [
    ("r.csv", renamings),
    ("t.csv", taxa),
  ])
}
