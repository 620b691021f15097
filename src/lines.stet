// Tells what one line of a submission is, whatever is above it.
import unicode
import ./finds { Site }
import ./names { Identification, Judge }
import ./rejections { Reason }
import ./timescale { Timescale }

pub type Line =
  | blank
  | header(Frozen<Site>)
  | disabled_header
  | faulty_header(Reason)  // This is any line that may have been meant as a header.
  | name(written: Text, found: Identification)
  | faulty_name(Text)

pub spec fn is_at_margin(raw: Str) -> Bool {
  line = raw.trim_prefix("\u{feff}")
  is_blank_or_comment = unicode.trim(line.cut('#').0).is_empty()
  not is_blank_or_comment and line.chars.first() is some(c) and not c.is_space()
}

pub fn read_line(file: Str, raw: Str, scale: Timescale, judge: Judge) -> Line {
  spec stated = unicode.trim(raw.trim_prefix("\u{feff}").cut('#').0)

  // Only an empty line or a comment is passed over, and a name is all that's before the comment.
  claim (result is :blank | :disabled_header) == stated.is_empty()
  claim if result is :name(_, found) { names.parse(stated, judge) == found }

  // A line that has a bar, or stands at the margin, always ends the site above it.
  claim if stated.has('|') or is_at_margin(raw) { result is :header(_) | :faulty_header(_) }

  // A good header gives just one age, wherever its remark begins.
  claim if result is :header(_) {
    every at, field in raw.trim_prefix("\u{feff}").split('|').list() {
      at < 2 or not scale.is_age(field.cut('#').0)
    }
  }

  line = raw.trim_prefix("\u{feff}")  // Files that were joined have these in the middle too.
  (before_comment, comment) = line.cut('#')
  content = unicode.trim(before_comment)
  remark = comment else ""
  is_indented = line.chars.first() is some(c) and c.is_space()
  has_hidden_header = hides_header(remark, is_indented, scale)
  if content.is_empty() {
    return if has_hidden_header or is_disabled_header(remark, scale) {
      :disabled_header
    } else {
      :blank
    }
  }

  // Either sign is enough, so that a header with one slip in it is still known for one.
  if content.has('|') or starts_with_keyword(content) {
    site = parse_header(file, line, scale) catch reason { return :faulty_header(reason) }
    return :header(Frozen.of(site))
  }

  if has_hidden_header { return :faulty_header(:hidden_header) }
  if names.parse(content, judge) is some(found) {
    if not is_indented { return :faulty_header(:not_indented) }
    return :name(unicode.words(content).join(" "), found)
  }

  if is_indented and not has_bar_or_age(line, scale) { return :faulty_name(content) }
  :faulty_header(:bad_name_or_header(content))
}

fn has_bar_or_age(text: Str, scale: Timescale) -> Bool { text.has('|') or scale.is_named_in(text) }

// A header that has been commented out still ends the site above it.
fn is_disabled_header(comment: Str, scale: Timescale) -> Bool {
  text = unicode.trim_where(comment, c => c == '#' or c.is_space())
  starts_with_keyword(text) and has_bar_or_age(text, scale)
}

// "Quarry #3 | Campanian" only lacks its keyword, and mustn't be read as a genus and a remark.
fn hides_header(remark: Str, is_indented: Bool, scale: Timescale) -> Bool {
  is_numbered = remark.get(0) is some('0'..='9')
  if is_numbered and not is_indented { return has_bar_or_age(remark, scale) }
  remark.has('|') and first_age(remark.split('|').list()[1..], scale) is not none
}

// Each field is what follows a bar, and is read up to any '#' in it.
fn first_age(fields: [Str], scale: Timescale) -> Str? {
  claim (result is none) == every field in fields { not scale.is_age(field.cut('#').0) }

  for field in fields {
    text = field.cut('#').0
    if scale.is_age(text) { return unicode.trim(text) }
  }

  none
}

// This takes in "Site:" and "site5", which a good header can't begin with.
fn starts_with_keyword(text: Str) -> Bool {
  unicode.split_prefix_where(text, c => unicode.is_letter(c)).0.equals_no_case_ascii("site")
}

fn after_keyword(text: Str) -> Str? {
  (keyword, rest) = unicode.split_prefix_where(unicode.trim(text), c => not c.is_space())
  if keyword.equals_no_case_ascii("site") { rest } else { none }
}

// A comment can't begin until after the first bar, since a site may be called "Quarry #3".
fn parse_header(file: Str, line: Str, scale: Timescale) -> Site {
  fields = line.split('|').list()
  [start, dating, ..] = fields else fail Reason.bad_header
  name = unicode.words(after_keyword(start) else fail Reason.bad_header).join(" ")
  written_age = unicode.trim(dating.cut('#').0)
  if name.is_empty() or written_age.is_empty() { fail Reason.bad_header }

  age = scale.resolve(written_age) catch e {
    match e {
      :unknown => fail Reason.unknown_age(written_age)
      :ambiguous => fail Reason.ambiguous_age(written_age)
    }
  }

  // Another age may be the far end of a range, or belong to a header that has been joined on.
  if first_age(fields[2..], scale) is some(second) { fail Reason.second_age(second) }

  Site { file, name, age }
}
