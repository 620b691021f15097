// Reads the names of finds, and those in the tables. A name that isn't understood in full is
// refused, since the part that's left over might be a mark of doubt.
import unicode

// The form of a name, once its marks and any subgenus are set aside. Whether its first word is a
// genus or a group is for resolving.stet to say.
pub type Name =
  | species(Species)  // Aus bus
  | bare(Text)        // Aus, or Aus sp.
  | indet(Text)       // Aus indet.
  | gen_indet(Text)   // Aus gen. et sp. indet.

pub data Species { genus: Text, epithet: Text }

pub fn Species.name(self) -> Text { "{@genus} {@epithet}" }

pub data Identification { name: Name, is_doubtful: Bool }

const doubt_signs: List<Text> = ["(?)", "?", "\"", "'", "“", "”", "‘", "’"]

const doubt_phrases: List<List<Text>> = [
  ["cf"],
  ["aff"],
  ["nr"],
  ["ex", "gr"],
  ["s", "l"],
  ["sensu", "lato"],
]

// These say something about a name, but cast no doubt on it.
const neutral_phrases: List<List<Text>> = [
  ["n", "sp"],
  ["sp", "nov"],
  ["s", "s"],
  ["sensu", "stricto"],
]

// These aren't read as marks, but they do cast doubt, and mustn't pass for part of a name.
const hedging_words: List<Text> = [
  "cfr", "sl", "gr", "near", "group", "like", "type", "ish", "maybe", "perhaps", "poss", "possible",
  "possibly", "prob", "probable", "probably", "likely", "doubtful", "dubious", "questionable",
  "tentative", "uncertain", "unsure",
]

const family_endings: List<Text> = ["idae", "inae", "aceae"]

pub fn parse(written: Str) -> Identification? {
  // A name that has a mark of doubt anywhere is never sure. The marks are written out again here,
  // so that dropping one from a list above breaks the proof.
  claim if result is some(found) and not found.is_doubtful {
    every sign in ["?", "\"", "'", "“", "”", "‘", "’"] { not written.contains(sign) }
  }

  claim if result is some(found) and not found.is_doubtful {
    spec words = words_without_signs(written)
    every at in 0..words.size { not is_hedge_at(words, at) }
  }

  words = words_without_signs(written)
  unhedged = without_phrases(words, doubt_phrases)
  is_doubtful = doubt_signs.any(sign => written.contains(sign)) or unhedged.size < words.size
  if unhedged.any(word => holds_hedge(word)) { return none }
  name = try parse_form(without_phrases(unhedged, neutral_phrases), is_doubtful)
  Identification { name, is_doubtful }
}

spec fn is_hedge_at(words: [Text], at: Int) -> Bool {
  is_word_at(words, at, "cf")
    or is_word_at(words, at, "aff")
    or is_word_at(words, at, "nr")
    or (is_word_at(words, at, "ex") and is_word_at(words, at + 1, "gr"))
    or (is_word_at(words, at, "s") and is_word_at(words, at + 1, "l"))
    or (is_word_at(words, at, "sensu") and is_word_at(words, at + 1, "lato"))
}

spec fn is_word_at(words: [Text], at: Int, keyword: Str) -> Bool {
  words.get(at) is some(word) and is_keyword(word, keyword)
}

// Reads a name in the table of renamings: just a genus, or a genus and an epithet, with no marks.
pub fn parse_plain(written: Str) -> Name? {
  if is_name(written) and not ends_like_a_family(written) { return :bare(written) }

  // These two words aren't tried as marks, so "Cf bus" passes, though no find could be read as it.
  // Refusing it would stop runs on tables that are accepted today.
  [genus, epithet] = unicode.words(written) else return none
  if not is_proper_word(genus) or ends_like_a_family(genus) { return none }
  if not is_epithet(epithet) or holds_hedge(epithet) { return none }
  :species(Species { genus, epithet })
}

// Whether it's one capitalized word that a find could have. `parse` takes the marks out of a find
// and refuses any other hedge, so neither can be left as its name.
pub fn is_name(word: Str) -> Bool { is_proper_word(word) and not is_mark(word) }

fn is_proper_word(word: Str) -> Bool { is_capitalized(word) and not holds_hedge(word) }

fn is_mark(word: Str) -> Bool {
  doubt_phrases.any(phrase => phrase is [mark] and is_keyword(word, mark))
}

// A period ends a word, so that "cf.horridus" is two. A parenthesis is a word by itself, so that
// "(cf. Cus)" and "(Cus?)" are left the same as "(Cus)".
fn words_without_signs(written: Str) -> List<Text> {
  var text = written.replace(".", ". ")
  for sign in doubt_signs {
    if text.contains(sign) { text = text.replace(sign, " ") }
  }

  if text.has('(') { text = text.replace("(", " ( ").replace(")", " ) ") }
  unicode.words(text).map(word => copy word)
}

fn is_keyword(word: Str, keyword: Str) -> Bool {
  word.trim_suffix(".").equals_no_case_ascii(keyword)
}

fn starts_with_phrase(words: [Text], phrase: [Text]) -> Bool {
  claim result
    == (words.size >= phrase.size
      and every at, keyword in phrase { is_keyword(words[at], keyword) })

  if words.size < phrase.size { return false }
  for at, keyword in phrase {
    if not is_keyword(words[at], keyword) { return false }
  }

  true
}

fn is_phrase(words: [Text], phrase: [Text]) -> Bool {
  words.size == phrase.size and starts_with_phrase(words, phrase)
}

fn without_phrases(words: [Text], phrases: [List<Text>]) -> List<Text> {
  // If any of the phrases is there, the words get fewer.
  claim if (every phrase in phrases { not phrase.is_empty() }) and result.size >= words.size {
    every start in 0..words.size {
      every phrase in phrases { not starts_with_phrase(words[start..], phrase) }
    }
  }

  var kept = List<Text>(), at = 0
  while at < words.size {
    invariant kept.size <= at <= words.size

    if phrases.first_where(phrase => starts_with_phrase(words[at..], phrase)) is some(found) {
      at += found.size
    } else {
      kept.push(words[at])
      at += 1
    }
  }

  kept
}

// A hedge may be a whole word, or be joined on by a hyphen, as in "cf-bus" and "bus-like".
fn holds_hedge(word: Str) -> Bool {
  if not word.has('-') {
    return hedging_words.any(hedge => word.equals_no_case_ascii(hedge))
  }

  parts = word.split('-').map(part => copy part)
  without_phrases(parts, doubt_phrases).size < parts.size or parts.any(part => holds_hedge(part))
}

fn parse_form(words: [Text], is_doubtful: Bool) -> Name? {
  first = try words.first()
  if not is_capitalized(first) { return none }
  rest = if starts_with_subgenus(words[1..]) { words[4..] } else { words[1..] }

  if is_phrase(rest, ["gen", "et", "sp", "indet"]) { return :gen_indet(first) }
  if is_phrase(rest, ["indet"]) { return :indet(first) }
  if rest.is_empty() or is_unnamed_species(rest) { return :bare(first) }

  // Only a comparison, such as "Aus sp. cf. bus", has anything else before its epithet.
  if rest.size > 1 and not is_doubtful { return none }
  :species(Species { genus: first, epithet: try find_epithet(first, rest) })
}

// Accepts "sp.", "spp.", "sp. indet." and informal labels such as "sp. A" and "sp. 2".
fn is_unnamed_species(words: [Text]) -> Bool {
  match words {
    [word] => is_keyword(word, "sp") or is_keyword(word, "spp")
    [word, label] => is_keyword(word, "sp") and (is_keyword(label, "indet") or is_label(label))
    else => false
  }
}

// What's left of "Aus sp. cf. A. bus" repeats the genus before the epithet.
fn find_epithet(genus: Str, words: [Text]) -> Text? {
  rest = if words.size > 1 and is_keyword(words[0], "sp") { words[1..] } else { words }
  match rest {
    [epithet] if is_epithet(epithet) => epithet
    [again, epithet] if is_epithet(epithet) and stands_for(again, genus) => epithet
    else => none
  }
}

fn stands_for(word: Str, genus: Str) -> Bool {
  word == genus
    or (word.strip_suffix(".") is some(start) and start != "" and genus.starts_with(start))
}

fn is_capitalized(word: Str) -> Bool {
  word.size >= 2 and word[0] is 'A'..='Z' and word.bytes[1..].all(letter => letter is 'a'..='z')
}

pub fn ends_like_a_family(word: Str) -> Bool {
  family_endings.any(ending => word.ends_with(ending))
}

fn starts_with_subgenus(words: [Text]) -> Bool {
  words is ["(", inner, ")", ..] and is_capitalized(inner)
}

fn is_epithet(word: Str) -> Bool {
  word.size >= 2
    and word.split('-').all(part => part != "" and part.bytes.all(letter => letter is 'a'..='z'))
    and word is not "sp" | "spp" | "indet"
}

fn is_label(word: Str) -> Bool {
  word.bytes.all(byte => byte.is_digit()) or (word.size == 1 and word[0] is 'A'..='Z')
}
