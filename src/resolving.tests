import ./samples

fn taxon_of(written: Str, taxa: Taxa? = none) -> Taxon {
  rows = "old_name,new_name\nAnatosaurus,Edmontosaurus\nDeinodon,Theropoda\nOus,Ous"
  found = read_name(written, taxa) else panic("a test's names can be read")
  resolve(found.name, Renamings.parse(rows), taxa)
}

test "without a table, a bare name is a genus, and is renamed" {
  (name, genus) = each(("Aus", "Aus"), ("Theropoda", "Theropoda"), ("Anatosaurus", "Edmontosaurus"))
  expect taxon_of(name + each("", " sp.", " sp. indet.")) == :genus(genus)
}

test "without a table, 'indet.' or a family's ending makes a group, which isn't renamed" {
  (name, rest) = each(
    ("Theropoda", " indet."),
    ("Theropoda", " gen. et sp. indet."),
    ("Anatosaurus", " indet."),
    ("Ceratopsidae", ""),
    ("Centrosaurinae", ""),
    ("Pinaceae", " sp."),
  )
  expect taxon_of(name + rest) == :group(name)
}

test "a family with an epithet is only read if there's a table to judge it" {
  expect read_name("Ceratopsidae bus", taxa: none) is none
  expect taxon_of("Ceratopsidae bus", Taxa.parse(samples.taxa_csv)) fails Reason.group_with_epithet(
    Species { genus: "Ceratopsidae", epithet: "bus" }
  )
}

test "with a table, 'indet.' is read as 'sp.' is" {
  taxa = Taxa.parse(samples.taxa_csv)
  rest = each("", " sp.", " indet.")
  expect taxon_of("Triceratops{rest}", taxa) == :genus("Triceratops")
  expect taxon_of("Anatosaurus{rest}", taxa) == :genus("Edmontosaurus")
  expect taxon_of("Theropoda{rest}", taxa) == :group("Theropoda")
  expect taxon_of("Deinodon{rest}", taxa) == :group("Theropoda")
  expect taxon_of("Ceratopsidae{rest}", taxa) == :group("Ceratopsidae")
  expect taxon_of("Hadrosauridae{rest}", taxa) fails Reason.unlisted("Hadrosauridae")
  expect taxon_of("Ous{rest}", taxa) fails Reason.circular_name("Ous")
}
