import ./resolving { read_name }
import ./samples
import ./taxa { Taxa }

fn aus_bus() -> Name { :species(Species { genus: "Aus", epithet: "bus" }) }

test "a species with no mark of doubt is certain" {
  written = each(
    "Aus bus",
    " Aus \u{a0} bus ",
    "Aus (Cus) bus",
    "Aus bus n. sp.",
    "Aus bus sp. nov.",
    "Aus bus s.s.",
    "Aus bus sensu stricto",
  )
  expect parse(written) == Identification { name: aus_bus(), is_doubtful: false }
}

test "every mark of doubt counts, wherever it stands" {
  mark =
    each("?", "(?)", "cf.", "cf", "Cf.", "aff.", "nr.", "ex gr.", "s.l.", "s. l.", "sensu lato")
  written = each("{mark} Aus bus", "Aus {mark} bus", "Aus bus {mark}")
  expect parse(written) == Identification { name: aus_bus(), is_doubtful: true }
}

test "marks may touch the name, and a comparison may repeat the genus" {
  written = each(
    "?Aus bus",
    "Aus? bus",
    "Aus bus?",
    "Aus?bus",
    "\"Aus\" bus",
    "“Aus bus”",
    "'Aus' bus",
    "Aus ‘bus’",
    "Aus cf.bus",
    "Aus cf. A. bus",
    "Aus sp. aff. Aus bus",
    "Aus (Cus) cf. bus",
    "Aus (Cus?) bus",
    "Aus (cf. Cus) bus",
  )
  expect parse(written) == Identification { name: aus_bus(), is_doubtful: true }
}

test "a find may be known only to its genus" {
  written = each(
    "Aus",
    "Aus sp.",
    "Aus sp",
    "Aus spp.",
    "Aus sp. A",
    "Aus sp. 12",
    "Aus sp. indet.",
    "Aus n. sp.",
  )
  expect parse(written) == Identification { name: :bare("Aus"), is_doubtful: false }
  expect parse("cf. {written}") == Identification { name: :bare("Aus"), is_doubtful: true }
}

test "a name with no epithet is read alike, whether it's a genus's or a group's" {
  word = each("Aus", "Theropoda", "Ceratopsidae", "Centrosaurinae", "Pinaceae")
  (rest, name) = each(
    ("", Name.bare(word)),
    (" sp.", Name.bare(word)),
    (" indet.", Name.indet(word)),
    (" gen. et sp. indet.", Name.gen_indet(word)),
  )
  expect parse(word + rest) == Identification { name, is_doubtful: false }
}

test "an epithet may have a hyphen, or begin like a mark" {
  epithet = each("c-album", "l-album", "c-affinis", "affinis", "spinosus", "dubius", "typus")
  expect parse("Aus {epithet}")
    == Identification { name: :species(Species { genus: "Aus", epithet }), is_doubtful: false }
}

test "a hedge that's joined on by a hyphen isn't taken for part of an epithet" {
  epithet = each(
    "cf-bus",
    "aff-bus",
    "nr-bus",
    "near-bus",
    "ex-gr-bus",
    "bus-group",
    "bus-like",
    "bus-type",
  )
  expect parse("Aus {epithet}") is none
}

test "a hedge in plain words isn't taken for an epithet or a subgenus" {
  written = each(
    "Aus uncertain",
    "Aus group",
    "Aus sp. possibly",
    "Aus sp. hopefully",
    "Aus (Probably) bus",
    "Aus bus-sensu-lato",
  )
  expect parse(written) is none
}

test "a name that isn't understood in full is refused" {
  written = each(
    "",
    "?",
    "cf.",
    "aus bus",
    "AUS BUS",
    "Aus Bus",
    "T. rex",
    "Tr. horridus",
    "Aus bus perhaps",
    "Probably Aus",
    "Aus bus Osborn, 1905",
    "Aus cf. Cus bus",
    "Aus cf. C. bus",
    "Aus/Cus sp.",
    "Aus indt.",
    "Aus bus-",
    "Aus (cus) bus",
    "Aus (Cus bus",
    "Aus (Cus Dus) bus",
    "Aus (bus)",
    "(Aus) bus",
    "Aüs bus",
  )
  expect parse(written) is none
}

test "no line with a question mark is certain" (before: Text, after: Text) {
  if parse(each("{before}?{after}", "Aus {before}?{after}")) is some(found) {
    expect found.is_doubtful
  }
}

// Each `_` is a place where a mark may go.
table Form      | template: Str                      | kind: Kind {
  species       | "_Aus_ _bus_"                      | :species
  subgenus      | "_Aus_ (_Cus_) _bus_"              | :species
  new_species   | "_Aus_ _bus_ n._ sp._"             | :species
  nova          | "_Aus_ _bus_ sp. nov._"            | :species
  strict        | "_Aus_ (Cus)_ bus_ s.s._"          | :species
  stricto       | "_Aus_ _bus_ sensu stricto_"       | :species
  repeated      | "_Aus_ sp._ _A. bus_"              | :species
  genus         | "_Aus_"                            | :genus
  only_subgenus | "_Aus_ (_Cus_)_"                   | :genus
  open          | "_Aus_ _sp._"                      | :genus
  several       | "_Aus_ (Cus) _spp._"               | :genus
  lettered      | "_Aus_ sp._ A_"                    | :genus
  numbered      | "_Aus_ sp._ 12_"                   | :genus
  undetermined  | "_Aus_ sp._ indet._"               | :genus
  unnamed       | "_Aus_ n. sp._"                    | :genus
  group         | "_Theropoda_ _indet._"             | :indet
  spelled_out   | "_Theropoda_ gen. et sp._ indet._" | :gen_indet
  family        | "_Ceratopsidae_"                   | :family
}

type Kind = species | genus | indet | gen_indet | family

// A comparison is only a name if it has a mark.
fn Form.reading(self, is_doubtful: Bool) -> Identification? {
  if self is :repeated and not is_doubtful { return none }
  Identification { name: @expected(), is_doubtful }
}

fn Form.places(self) -> Int { @template.count("_") }

fn Form.expected(self) -> Name {
  match @kind {
    :species => aus_bus()
    :genus => :bare("Aus")
    :indet => :indet("Theropoda")
    :gen_indet => :gen_indet("Theropoda")
    :family => :bare("Ceratopsidae")
  }
}

// These are written out from README.md, and not taken from the code's own lists.
const marks: List<Text> = [
  "?", " ? ", "(?)", "\"", "'", "“", "”", "‘", "’", " cf.", " cf ", " CF. ", " aff.", " Aff ",
  " nr. ", " ex gr. ", " ex. gr ", " s.l.", " s. l. ", " sensu lato ", " Sensu Lato ",
]

fn Form.written(self, hedges: [(Int, Text)]) -> Text {
  var written = ""
  for at, piece in @template.split('_').list() {
    written.add(piece)
    for (place, mark) in hedges {
      if place == at and at < @places() { written.add(mark) }
    }
  }

  written
}

test "any one mark makes any form of name doubtful, and changes nothing else" {
  for form in Form.all {
    expect parse(form.written([])) == form.reading(is_doubtful: false)
    for place in 0..form.places() {
      for mark in marks {
        written = form.written([(place, mark)])
        expect (written, parse(written))
          == (written, Identification { name: form.expected(), is_doubtful: true })
      }
    }
  }
}

test "every form of name is read alike with and without a table of taxa, whatever its mark" {
  listed = Taxa.parse(samples.taxa_csv)
  for form in Form.all {
    for place in 0..form.places() {
      for mark in marks + [""] {
        written = form.written([(place, mark)])
        expect (written, read_name(written, listed)) == (written, parse(written))
        expect (written, read_name(written, taxa: none)) == (written, parse(written))
      }
    }
  }
}

test "marks never cancel out, however many there are and however they're spaced" (
  form: Form,
  choices: List<(u8, u8)>,
) {
  hedges =
    choices.map(((place, mark)) => (Int(place) % form.places(), marks[Int(mark) % marks.size]))
  written = form.written(hedges).replace(" ", each(" ", " \t", "\u{a0}"))
  expect parse(written) == form.reading(is_doubtful: not hedges.is_empty())
}

const worded_hedges: List<Text> = [
  "cf", "aff", "nr", "ex gr", "s l", "sensu lato", "cfr", "sl", "gr", "near", "group", "like",
  "type", "ish", "maybe", "perhaps", "poss", "possible", "possibly", "prob", "probable", "probably",
  "likely", "doubtful", "dubious", "questionable", "tentative", "uncertain", "unsure",
]

test "no hedge leaves a name sure, however it's attached and wherever it stands" {
  for hedge in worded_hedges {
    capitalized = hedge[..1].upper_ascii() + hedge[1..]
    joined = hedge.replace(" ", "-")
    attachments: List<Text> = [
      " {hedge} ",
      " {hedge}. ",
      " {capitalized} ",
      " ({hedge}) ",
      " ({capitalized}) ",
      " {joined} ",
      "-{joined}",
      "{joined}-",
    ]
    for form in Form.all {
      for place in 0..form.places() {
        for attachment in attachments {
          written = form.written([(place, attachment)])
          if parse(written) is some(found) {
            expect (written, found.is_doubtful) == (written, true)
          }
        }
      }
    }
  }
}

// No list has every hedge, so a sure name mustn't have room for a word that isn't understood.
test "no word can follow a sure name, except an epithet after a genus or 'n. sp.'" (
  letters: List<u8>,
) {
  word = "xx" + letters.map(letter => "{Char('a' + letter % 26)}").join("")
  for form in Form.all {
    if form is :genus | :only_subgenus | :unnamed { continue }
    written = "{form.written([])} {word}"
    expect (written, read_name(written, taxa: none)) == (written, none)
  }
}

// Many of these lines aren't names, and may be refused.
test "no jumble of a name's words is sure if it has a mark, or doubtful if it has none" {
  words: List<Text> = ["", "Aus", "(Cus)", "bus", "sp.", "A.", "S", "n. sp.", "s.s.", "indet."]
  mark = each("", "?", "“", "cf.", "aff", "nr.", "ex gr.", "s.l.", "sensu lato")
  place = each(0..5)
  for second in words {
    for third in words {
      for fourth in words {
        var line: List<Text> = ["Aus", second, third, fourth]
        line.insert(place, mark)
        if parse(line.join(" ")) is some(found) {
          expect (line, found.is_doubtful) == (line, mark != "")
        }
      }
    }
  }
}

test "a plain species has two words and no marks" {
  expect parse_plain("Aus bus") == aus_bus()
  expect parse_plain("Aus") == :bare("Aus")
  expect parse_plain(each("Aus sp", "Aus? bus", "Aus cf. bus", "Aus bus cus")) is none
  expect parse_plain(each("Aus cf-bus", "Aus bus-like", "Aus uncertain", "Probably bus")) is none
}

test "a word that's a mark isn't a name by itself, but passes in a plain species" {
  expect not is_name(each("Cf", "Aff", "Nr"))
  (genus, epithet) = each(("Cf", "bus"), ("Aus", "aff"))
  expect parse_plain("{genus} {epithet}") == :species(Species { genus, epithet })
}

test "a capitalized word is a name in a table just if it's one in a find" {
  for hedge in worded_hedges + ["aus", "sp", "indet", "nov", "affinis"] {
    for part in hedge.split(' ') {
      word = part[..1].upper_ascii() + part[1..]
      expect (word, is_name(word)) == (word, parse(word) is not none)
    }
  }
}
