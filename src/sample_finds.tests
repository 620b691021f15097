// Builds finds for tests, with no table of intervals.
import ./finds { Find, Site }
import ./spans { Ma, Span }
import ./timescale { Interval }

// `text` is its genus, and also the name of its file, its site and its age.
pub fn sure(older: Ma, younger: Ma, line: Int = 1, text: Str = "Aus") -> Find {
  age = Interval { name: text, span: Span { older, younger } }
  site = Frozen.of(Site { file: text, name: text, age })
  Find { site, line, written: text, taxon: :genus(text), is_doubtful: false }
}

pub fn doubtful(older: Ma, younger: Ma, line: Int = 1) -> Find {
  Find { ..sure(older, younger, line), is_doubtful: true }
}
