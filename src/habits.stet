// What a new night takes over from an earlier one.
import time
import ./calendar { ClockHour }
import ./home { Usage }

// The position in a night of 02:00, where an hour is skipped or repeated when the clocks change.
const clock_change = 14

// Returns the usage for `hours`, given what ran in the `earlier` night. Other use follows the
// clock. The water heater and the dishwasher keep their running time, and the car needs a new plan.
pub fn carried_over(earlier: [ClockHour], usage: [Usage], hours: [ClockHour]) -> List<Usage> {
  require usage.size == earlier.size

  heater = fitted(usage.map(hour => hour.heater), hours.size)
  dishwasher = fitted(usage.map(hour => hour.dishwasher), hours.size)
  clocks = earlier.map(hour => hour.clock)
  List.filled_by(hours.size, at => {
    other = usage[same_time(clocks, hours[at].clock)].other
    Usage { other, heater: heater[at], dishwasher: dishwasher[at] }
  })
}

// Returns the position of a time among a night's `clocks`. If the night has 02:00 twice, that's the
// second, and if it has none, it's 01:00.
pub fn same_time(clocks: [time.Hour], wanted: time.Hour) -> Size {
  if clocks.find_last_where(clock => clock == wanted) is some(at) { return at }
  clocks.find_last_where(clock => clock == wanted - 1) else panic("the clocks only skip one hour")
}

// Fits an appliance's hours to a longer or a shorter night. Only an idle hour is added or removed,
// so no run is cut short or paused.
fn fitted(take is_on: List<Bool>, size: Size) -> List<Bool> {
  while is_on.size != size {
    is_short = is_on.size < size

    // An added hour goes after the idle one that's found, so 01:00 will do.
    idle = idle_hour(is_on, from: if is_short { clock_change - 1 } else { clock_change })
      else return List.filled(size, true)
    if is_short { is_on.insert(idle, false) } else { _ = is_on.remove(idle) }
  }

  is_on
}

// Returns the first idle hour from a position on, or else the last one before it.
fn idle_hour(is_on: [Bool], from: Size) -> Size? {
  if is_on[from..].find(false) is some(offset) { return from + offset }
  is_on.find_last_where(on => not on)
}
