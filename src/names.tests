fn aus_bus() -> Taxon { :species(Species { genus: "Aus", epithet: "bus" }) }

test "a species with no mark of doubt is certain" {
  written = each(
    "Aus bus",
    " Aus \u{a0} bus ",
    "Aus (Cus) bus",
    "Aus bus n. sp.",
    "Aus bus sp. nov.",
    "Aus bus s.s.",
    "Aus bus sensu stricto",
  )
  expect parse(written) == Identification { taxon: aus_bus(), is_doubtful: false }
}

test "every mark of doubt counts, wherever it stands" {
  mark =
    each("?", "(?)", "cf.", "cf", "Cf.", "aff.", "nr.", "ex gr.", "s.l.", "s. l.", "sensu lato")
  written = each("{mark} Aus bus", "Aus {mark} bus", "Aus bus {mark}")
  expect parse(written) == Identification { taxon: aus_bus(), is_doubtful: true }
}

test "marks may touch the name, and a comparison may repeat the genus" {
  written = each(
    "?Aus bus",
    "Aus? bus",
    "Aus bus?",
    "\"Aus\" bus",
    "“Aus bus”",
    "'Aus' bus",
    "Aus ‘bus’",
    "Aus cf.bus",
    "Aus cf. A. bus",
    "Aus sp. aff. Aus bus",
    "Aus (Cus) cf. bus",
  )
  expect parse(written) == Identification { taxon: aus_bus(), is_doubtful: true }
}

test "a find may be known only to its genus" {
  written = each(
    "Aus",
    "Aus sp.",
    "Aus sp",
    "Aus spp.",
    "Aus sp. A",
    "Aus sp. 12",
    "Aus sp. indet.",
    "Aus n. sp.",
  )
  expect parse(written) == Identification { taxon: :genus("Aus"), is_doubtful: false }
  expect parse("cf. {written}") == Identification { taxon: :genus("Aus"), is_doubtful: true }
}

test "a higher group isn't a genus" {
  written = each("Theropoda indet.", "Theropoda gen. et sp. indet.", "Ceratopsidae", "Pinaceae sp.")
  expect parse(written) == Identification { taxon: :group, is_doubtful: false }
}

test "an epithet may have a hyphen, or begin like a mark" {
  epithet = each("c-album", "affinis", "spinosus")
  expect parse("Aus {epithet}")
    == Identification { taxon: :species(Species { genus: "Aus", epithet }), is_doubtful: false }
}

test "a name that isn't understood in full is refused" {
  written = each(
    "",
    "?",
    "cf.",
    "aus bus",
    "AUS BUS",
    "Aus Bus",
    "T. rex",
    "Tr. horridus",
    "Aus bus perhaps",
    "Probably Aus",
    "Aus bus Osborn, 1905",
    "Aus cf. Cus bus",
    "Aus cf. C. bus",
    "Aus/Cus sp.",
    "Aus indt.",
    "Aus bus-",
    "Aus (cus) bus",
    "Ceratopsidae bus",
    "Aüs bus",
  )
  expect parse(written) is none
}

test "no line with a question mark is certain" (before: Text, after: Text) {
  if parse(each("{before}?{after}", "Aus {before}?{after}")) is some(found) {
    expect found.is_doubtful
  }
}

test "a plain species has two words and no marks" {
  expect parse_species("Aus bus") == Species { genus: "Aus", epithet: "bus" }
  expect parse_species(each("Aus", "Aus sp", "Aus? bus", "Aus cf. bus", "Aus bus cus")) is none
}
