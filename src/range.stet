// The limits of a field, counted in its smallest unit, such as cents.

import big { Integer }

pub type Range { pub readonly min: Integer?, pub readonly max: Integer? }
  claim if @min is some(low) and @max is some(high) { low.value() <= high.value() }

// Returns none if no number would be in the range.
pub fn Range.between(take min: Integer?, take max: Integer?) -> Range? {
  if min is some(low) and max is some(high) and low.compare(high) > 0 { return none }
  Range { min, max }
}

pub spec fn Range.has(self, units: Int) -> Bool {
  if @min is some(low) and units < low.value() { return false }
  if @max is some(high) and units > high.value() { return false }
  true
}

pub spec fn Range.is_nearest(self, found: Int, wanted: Int) -> Bool {
  @has(found)
    and (found <= wanted or not @has(found - 1))
    and (found >= wanted or not @has(found + 1))
}

pub fn Range.nearest(self, units: Integer) -> Integer {
  claim @is_nearest(result.value(), units.value())

  if @min is some(low) and units.compare(low) < 0 { return low }
  if @max is some(high) and units.compare(high) > 0 { return high }
  units
}
