// What a plan may change, and the rules that every plan keeps.
import ./home { Usage, comes_before }
import ./night { Hour, Night }

// The positions of the hours that a plan may rearrange, and the time when it's made. There's no
// time for a night that's over, since that's planned as if it hadn't begun.
pub data Window { start: Size, end: Size, now: Moment? } where start <= end

pub fn Window.is_over(self) -> Bool { @now is none }

pub fn Window.has_ended(self, hour: Hour) -> Bool { @now is some(now) and hour.start + 1h <= now }

// Returns the hours when the car is plugged in, less those that have begun. A night that's over is
// planned whole, to show what could have been done.
pub fn open_hours(night: Night, now: Moment) -> Window {
  // It ends when the car leaves.
  claim result.end <= night.hours.size
  claim every hour in night.hours[..result.end] { not has_left(night, hour) }
  claim if night.hours.get(result.end) is some(hour) { has_left(night, hour) }
  claim result.is_over() == is_night_over(night, now)

  // It begins with the first hour that can be used.
  claim every at in 0..result.end {
    if at <= result.start {
      (at == result.start)
        == (night.is_plugged_in(night.hours[at])
          and (night.hours[at].start >= now
            or night.hours[..result.end].all(hour => hour.start + 1h <= now)))
    }
  }

  departure = night.home.car.stay.departure
  end = night.hours.find_where(hour => not comes_before(hour.clock, departure))
    else night.hours.size
  is_over = night.hours[..end].all(hour => hour.start + 1h <= now)
  start = night.hours[..end].find_where(
    hour => night.is_plugged_in(hour) and (is_over or hour.start >= now)
  )
  Window { start: start else end, end, now: if is_over { none } else { now } }
}

spec fn has_left(night: Night, hour: Hour) -> Bool {
  night.home.car.stay.departure <= hour.clock < 12
}

// Whether every hour before the car's departure has ended.
pub spec fn is_night_over(night: Night, now: Moment) -> Bool {
  every at, hour in night.hours {
    hour.start + 1h <= now or any earlier in 0..=at { has_left(night, night.hours[earlier]) }
  }
}

// Whether the car is already charging as the window opens.
pub fn is_under_way(night: Night, window: Window) -> Bool {
  night.hours.get(window.start - 1) is some(hour)
    and night.is_plugged_in(hour)
    and hour.usage.car > 0
}

// Outside the window, a plan only drops charging for which the car isn't there.
pub fn outside_window(night: Night, hour: Hour) -> Usage {
  if night.is_plugged_in(hour) { hour.usage } else { Usage { ..hour.usage, car: 0 } }
}

// Whether an hour has the car in it, or an appliance that a plan may move.
pub fn has_movable(house: home.Home, usage: Usage) -> Bool {
  usage.car > 0
    or (usage.heater and not house.heater.is_continuous)
    or (usage.dishwasher and not house.dishwasher.is_continuous)
}

pub fn keeps_the_rules(night: Night, window: Window, plan: [Usage]) -> Bool {
  plan.size == night.hours.size
    and window.end <= plan.size
    and every at, usage in plan {
      window.has_ended(night.hours[at]) or is_within_fuse(night.home, usage)
    }
    and every at, usage in plan {
      if window.start <= at < window.end {
        not window.has_ended(night.hours[at])
          and may_replace(night.home, night.hours[at].usage, usage)
      } else {
        usage == outside_window(night, night.hours[at])
      }
    }
    and keeps_running_time(night, plan)
    and (not night.home.car.is_continuous or charges_in_one_run(night, window, plan))
}

fn is_within_fuse(house: home.Home, usage: Usage) -> Bool {
  heater = if usage.heater { house.heater.power.units } else { 0 }
  dishwasher = if usage.dishwasher { house.dishwasher.power.units } else { 0 }
  usage.other.units + usage.car.units + heater + dishwasher <= house.fuse.units
}

// A plan leaves the rest of the home and any continuous appliance alone, and only asks the charger
// for what it can give.
fn may_replace(house: home.Home, entered: Usage, planned: Usage) -> Bool {
  planned.other == entered.other
    and (not house.heater.is_continuous or planned.heater == entered.heater)
    and (not house.dishwasher.is_continuous or planned.dishwasher == entered.dishwasher)
    and (planned.car == 0 or house.car.charger.lowest <= planned.car <= house.car.charger.highest)
}

fn keeps_running_time(night: Night, plan: [Usage]) -> Bool {
  plan.count(usage => usage.heater) == night.hours.count(hour => hour.usage.heater)
    and plan.count(usage => usage.dishwasher) == night.hours.count(hour => hour.usage.dishwasher)
}

// Once the car has stopped it doesn't start again, even if it started before the window.
pub fn charges_in_one_run(night: Night, window: Window, plan: [Usage]) -> Bool {
  first = if is_under_way(night, window) { window.start - 1 } else { window.start }
  every later in first..min(window.end, plan.size) {
    every earlier in first..later {
      plan[earlier].car == 0 or plan[later].car == 0 or plan[later - 1].car > 0
    }
  }
}
