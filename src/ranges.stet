// Uncertainty ranges, and the limits that they're compared with. The arithmetic is exact, so a lens
// on the very edge of a limit is never decided by a rounding error.

// A value of any measure, in that measure's unit. It has one more place than the inputs do, so the
// mean of two of them is exact.
pub type Amount = Decimal(4)

// All the values that a measure may really have, including both ends.
pub data Range { low: Amount, high: Amount } where low <= high

pub fn Range.exactly(value: Amount) -> Range { Range { low: value, high: value } }

pub fn Range.has(self, value: Amount) -> Bool { @low <= value <= @high }

// The smallest range that holds all of these.
pub fn Range.covering(ranges: [Range]) -> Range {
  require not ranges.is_empty()
  claim every range in ranges { result.low <= range.low and range.high <= result.high }
  claim ranges.any(range => range.low == result.low)
  claim ranges.any(range => range.high == result.high)

  var cover = ranges[0]
  for range in ranges {
    cover = Range { low: min(cover.low, range.low), high: max(cover.high, range.high) }
  }

  cover
}

pub fn Range.widened(self, margin: Amount) -> Range {
  require margin >= 0

  Range { low: @low - margin, high: @high + margin }
}

// All the sums of a value in this range and one in `other`.
internal fn Range.plus(self, other: Range) -> Range {
  Range { low: @low + other.low, high: @high + other.high }
}

// All that can be left when a value in `other` is taken from one in this range.
pub fn Range.minus(self, other: Range) -> Range {
  Range { low: @low - other.high, high: @high - other.low }
}

pub fn Range.clamped(self, least: Amount, most: Amount) -> Range {
  require least <= most

  Range { low: @low.clamp(least, most), high: @high.clamp(least, most) }
}

// The range of a value's size, whatever its sign.
pub fn Range.magnitude(self) -> Range {
  claim every value: Amount {
    if @has(value) { result.low <= max(value, -value) <= result.high }
  }

  if @low >= 0 { return self }
  if @high <= 0 { return Range { low: -@high, high: -@low } }
  Range { low: 0, high: max(-@low, @high) }
}

// What a label allows of one measure, including both ends. A side that's none is unlimited.
pub data Limits { min: Amount? = none, max: Amount? = none }

pub fn Limits.allows(self, value: Amount) -> Bool {
  (@min is not some(least) or value >= least) and (@max is not some(most) or value <= most)
}

// This is the same as narrowing the limits by the uncertainty, and testing the measured value.
pub fn Range.fits(self, limits: Limits) -> Bool {
  claim result == every value: Amount {
    if @has(value) { limits.allows(value) }
  }

  limits.allows(@low) and limits.allows(@high)
}

// Whether the range is wholly beyond one of the limits, which is a clear failure.
pub fn Range.is_outside(self, limits: Limits) -> Bool {
  // It's outside just when none of its values is allowed.
  claim if result {
    every value: Amount { not (@has(value) and limits.allows(value)) }
  }

  claim every allowed: Amount {
    if not result and limits.allows(allowed) { limits.allows(min(max(allowed, @low), @high)) }
  }

  (limits.min is some(least) and @high < least) or (limits.max is some(most) and @low > most)
}

// How far a range that fits is from its nearer limit. Returns none if there are no limits.
pub fn Range.room_within(self, limits: Limits) -> Amount? {
  below = limits.min.map(least => @low - least)
  above = limits.max.map(most => most - @high)
  if below is some(a) and above is some(b) { min(a, b) } else { below else above }
}
