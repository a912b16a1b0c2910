// Finds where a rising load becomes too high, for the step lines and the ceiling.
import ./units { Kw }

// Returns the lowest load from `low` to `high` that's too high, or none if they all fit. It halves
// the range, so every load above one that's too high has to be too high as well.
pub fn lowest_where(low: Kw, high: Kw, is_too_high: fn(Kw) -> Bool) -> Kw? {
  require 0 <= low <= high

  claim if result is some(load) {
    low <= load <= high and is_too_high(load) and (load == low or not is_too_high(load - 0.1))
  }

  claim if result is none { not is_too_high(high) }

  var fitting = low.units - 1, too_high = high.units + 1
  while too_high - fitting > 1 {
    middle = (fitting + too_high) / 2
    if is_too_high(Kw.units(middle)) { too_high = middle } else { fitting = middle }
  }

  if too_high > high.units { none } else { Kw.units(too_high) }
}

test "it finds the line, even at either end" {
  line = Kw.units(each(0..12))
  expected: Kw? = if line > 1 { none } else { max(line, 0.2) }
  expect lowest_where(0.2, 1, load => load >= line) == expected
}
