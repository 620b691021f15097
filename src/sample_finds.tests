// Builds finds for tests, with no table of intervals.
import ./finds { Find, Site }
import ./spans { Ma, Span }
import ./timescale { Interval }

pub fn sure(older: Ma, younger: Ma, line: Int = 1) -> Find {
  age = Interval { name: "Age", span: Span { older, younger } }
  site = Frozen.of(Site { file: "in", name: "Site", age })
  Find { site, line, written: "Aus", taxon: :genus("Aus"), is_doubtful: false }
}

pub fn doubtful(older: Ma, younger: Ma, line: Int = 1) -> Find {
  Find { ..sure(older, younger, line), is_doubtful: true }
}
