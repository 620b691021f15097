// Tells what one line of a submission is, whatever is above it. A line's remark is the text after
// its first '#', and its content is the text before that.
import unicode
import ./finds { Site }
import ./names { Identification }
import ./rejections { Reason }
import ./resolving { read_name }
import ./taxa { Taxa }
import ./timescale { Timescale }

pub type Line =
  | blank  // It's empty, or only has a remark.
  | header(Frozen<Site>)
  | disabled_header        // It only has a remark, which may be a header that was commented out.
  | faulty_header(Reason)  // This is any other line that may have been meant as a header.
  | name(written: Text, found: Identification)
  | faulty_name(Text)

// A header that's missed gives its finds the age of the site above, with no message. A find that's
// taken for a header only gets some finds reported. So the signs of a header are tried first.
pub fn read_line(file: Str, raw: Str, scale: Timescale, taxa: Taxa?) -> Line {
  spec stated = unicode.trim(raw.trim_prefix("\u{feff}").cut('#').0)

  // Only a line with no content is passed over, and a name is all that's before the remark.
  claim (result is :blank | :disabled_header) == stated.is_empty()
  claim if result is :name(_, found) { names.parse(stated) == found }

  // A line that has a bar, or stands at the margin, always ends the site above it.
  claim if stated.has('|') or is_at_margin(raw) { result is :header(_) | :faulty_header(_) }

  // A good header gives just one age, wherever its remark begins.
  claim if result is :header(_) {
    every at, field in raw.trim_prefix("\u{feff}").split('|').list() {
      at < 2 or not scale.is_age(field.cut('#').0)
    }
  }

  line = raw.trim_prefix("\u{feff}")  // Files that were joined have these in the middle too.
  (before_remark, after_hash) = line.cut('#')
  content = unicode.trim(before_remark)
  remark = after_hash else ""
  is_indented = line.chars.first() is some(c) and c.is_space()

  if content.is_empty() {
    is_disabled = is_whole_header(remark, scale) or is_end_of_header(remark, is_indented, scale)
    return if is_disabled { :disabled_header } else { :blank }
  }

  // Either sign is enough, so that a header with one slip in it is still known for one. This comes
  // before the remark is looked at, since "site Quarry #3 | Campanian" is a good header.
  if content.has('|') or starts_with_keyword(content) {
    site = parse_header(file, line, scale) catch reason { return :faulty_header(reason) }
    return :header(Frozen.of(site))
  }

  // This comes before the name is read, or "Quarry #3 | Campanian" would give the genus Quarry.
  if is_end_of_header(remark, is_indented, scale) { return :faulty_header(:hidden_header) }

  // A name at the margin may be a place or an age, as "Upper bed" and "Danian" are.
  if read_name(content, taxa) is some(found) {
    if not is_indented { return :faulty_header(:not_indented) }
    return :name(unicode.words(content).join(" "), found)
  }

  // The weakest signs come last, since a good find may have a bar or an age in its remark.
  if is_indented and not has_bar_or_age(line, scale) { return :faulty_name(content) }
  :faulty_header(:bad_name_or_header(content))
}

pub spec fn is_at_margin(raw: Str) -> Bool {
  line = raw.trim_prefix("\u{feff}")
  has_content = not unicode.trim(line.cut('#').0).is_empty()
  has_content and line.chars.first() is some(c) and not c.is_space()
}

// A header's remark can't begin until after its first bar, since a site may be called "Quarry #3".
fn parse_header(file: Str, line: Str, scale: Timescale) -> Site {
  (start, some(dating)) = line.cut('|') else fail Reason.bad_header
  name = unicode.words(after_keyword(start) else fail Reason.bad_header).join(" ")
  written_age = unicode.trim(dating.cut('|').0.cut('#').0)
  if name.is_empty() or written_age.is_empty() { fail Reason.bad_header }

  age = scale.resolve(written_age) catch e {
    match e {
      :unknown => fail Reason.unknown_age(written_age)
      :ambiguous => fail Reason.ambiguous_age(written_age)
    }
  }

  // Another age may be the far end of a range, or belong to a header that has been joined on.
  if first_age(line, scale, first_bar: 2) is some(second) { fail Reason.second_age(second) }

  Site { file, name, age }
}

fn after_keyword(text: Str) -> Str? {
  (keyword, rest) = unicode.split_prefix_where(unicode.trim(text), c => not c.is_space())
  if keyword.equals_no_case_ascii("site") { rest } else { none }
}

// This takes in "Site:" and "site5", which a good header can't begin with.
fn starts_with_keyword(text: Str) -> Bool {
  unicode.split_prefix_where(text, c => unicode.is_letter(c)).0.equals_no_case_ascii("site")
}

// "# site B | Danian" is a header that has been commented out, and "# site was flooded" isn't.
fn is_whole_header(remark: Str, scale: Timescale) -> Bool {
  text = unicode.trim_where(remark, c => c == '#' or c.is_space())
  starts_with_keyword(text) and has_bar_or_age(text, scale)
}

// Whether the remark may be the rest of a header, which the '#' would hide.
fn is_end_of_header(remark: Str, is_indented: Bool, scale: Timescale) -> Bool {
  has_dating(remark, scale) or is_site_number(remark, is_indented, scale)
}

// A bar and then an age may end a header that lacks its keyword, as in "Quarry #B | Campanian", or
// one that was joined on to the line, as in "  Aus # wornsite B | Campanian".
fn has_dating(remark: Str, scale: Timescale) -> Bool {
  remark.has('|') and first_age(remark, scale, first_bar: 1) is not none
}

// At the margin, a bar or an age is enough after a number, as in "Quarry #3 | Jurassic". In an
// indented line, such as "  Aus bus #12 | worn", the number is a specimen's.
fn is_site_number(remark: Str, is_indented: Bool, scale: Timescale) -> Bool {
  not is_indented and remark.get(0) is some('0'..='9') and has_bar_or_age(remark, scale)
}

fn has_bar_or_age(text: Str, scale: Timescale) -> Bool { text.has('|') or scale.is_named_in(text) }

// Returns the first age that stands by itself after a bar, up to the next bar or '#'. The bars are
// counted from 1, and those before `first_bar` are passed over.
fn first_age(text: Str, scale: Timescale, first_bar: Int) -> Str? {
  claim (result is none) == every bar, field in text.split('|').list() {
    bar < first_bar or not scale.is_age(field.cut('#').0)
  }

  for bar, field in text.split('|').list() {
    if bar < first_bar { continue }
    written = field.cut('#').0
    if scale.is_age(written) { return unicode.trim(written) }
  }

  none
}
