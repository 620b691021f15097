// Geological time.

// Millions of years ago, exact to the year. A larger number is older.
pub type Ma = Decimal(6)

pub fn format_ma(ma: Ma) -> Text { ma.text().without_trailing_zeros() }

// The time that an interval lasts, or within which a site lies.
pub data Span { older: Ma, younger: Ma } where older > younger

pub fn Span.is_within(self, outer: Span) -> Bool {
  @older <= outer.older and @younger >= outer.younger
}

// Whether more than half of its time is in the other. Dates are read from 0 up, so this can't
// overflow.
pub fn Span.is_mostly_within(self, other: Span) -> Bool {
  if @younger >= other.older or @older <= other.younger { return false }
  inside = min(@older, other.older) - max(@younger, other.younger)
  outside = (@older - @younger) - inside
  inside > outside
}

// The shortest span that takes in both.
pub fn Span.joined(self, other: Span) -> Span {
  // A range of intervals is never narrower than either of them, and never wider than it has to be.
  claim @is_within(result) and other.is_within(result)
  claim result.older == @older or result.older == other.older
  claim result.younger == @younger or result.younger == other.younger

  Span { older: max(@older, other.older), younger: min(@younger, other.younger) }
}
