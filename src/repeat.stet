// Proposes a plan that repeats an earlier night's charging. That's never adjusted to fit, so a
// repeat that would break one of a plan's rules is refused.
import ./habits
import ./home { Usage }
import ./night { Hour, Night }
import ./night_peaks { DailyPeaks }
import ./plan_rules { Window, keeps_the_rules, open_hours }
import ./schedule
import ./units { Kw }

pub type Refusal =
  | beyond_charger(Hour)  // The charger's settings have changed since the earlier night.
  | over_fuse(Hour)
  | pause
  | falls_short(Kw)  // Another plan would charge the car more.

pub fn Refusal.reason(self) -> Text {
  match self {
    :beyond_charger(hour) =>
      "the charger can't give the {hour.usage.car} kW that a repeat has at {hour.name()}"
    :over_fuse(hour) => "with a repeat, the fuse would be overloaded at {hour.name()}"
    :pause => "the car is marked as continuous, and a repeat would pause it"
    :falls_short(missing) => "a repeat would leave the car {missing} kWh short, and p can do better"
  }
}

// Returns what should run in each hour of the night.
pub fn propose(night: Night, earlier: Night, now: Moment) -> List<Usage> {
  claim if succeeds { is_repeat(night, open_hours(night, now), earlier, result) }
  claim if succeeds { keeps_the_rules(night, open_hours(night, now), result) }

  // Whatever the earlier night had, it never overloads the fuse in an hour that hasn't ended.
  claim if succeeds {
    every at, hour in night.hours {
      if hour.start + 1h > now { night.home.load(result[at]) <= night.home.fuse }
    }
  }

  // It's only refused if it would break a rule, or leave the car short by the amount that's given.
  claim if fails Refusal.falls_short(missing) {
    missing > 0
      and missing == night.with_schedule(copied(night, open_hours(night, now), earlier)).shortfall()
  } else if fails {
    not keeps_the_rules(
      night,
      open_hours(night, now),
      copied(night, open_hours(night, now), earlier),
    )
  }

  window = open_hours(night, now)
  plan = copied(night, window, earlier)
  if broken_rule(night, window, plan) is some(refusal) { fail refusal }
  if not keeps_the_rules(night, window, plan) { panic("a rule has no refusal") }

  missing = night.with_schedule(plan).shortfall()
  if missing > 0 and missing > least_shortfall(night, window) { fail Refusal.falls_short(missing) }
  plan
}

// Whether a plan has the earlier night's charging in the window, and tonight's other rows.
pub spec fn is_repeat(night: Night, window: Window, earlier: Night, plan: [Usage]) -> Bool {
  plan.size == night.hours.size and every at, hour in night.hours {
    plan[at].other == hour.usage.other
      and plan[at].heater == hour.usage.heater
      and plan[at].dishwasher == hour.usage.dishwasher
      and if window.start <= at < window.end { had_power(earlier, hour.clock, plan[at].car) }
  }
}

// Of two hours with the same time, the second counts. For a time that's skipped, the one before
// does.
spec fn had_power(earlier: Night, clock: Int, power: Kw) -> Bool {
  time = if earlier.hours.any(hour => hour.clock == clock) { clock } else { clock - 1 }
  any at, hour in earlier.hours {
    hour.clock == time
      and hour.usage.car == power
      and every later in at + 1..earlier.hours.size { earlier.hours[later].clock != time }
  }
}

fn copied(night: Night, window: Window, earlier: Night) -> List<Usage> {
  claim is_repeat(night, window, earlier, result)

  clocks = earlier.hours.map(hour => hour.clock)
  List.filled_by(night.hours.size, at => {
    hour = night.hours[at]
    if window.start <= at < window.end {
      Usage { ..hour.usage, car: earlier.hours[habits.same_time(clocks, hour.clock)].usage.car }
    } else {
      plan_rules.outside_window(night, hour)
    }
  })
}

fn broken_rule(night: Night, window: Window, plan: [Usage]) -> Refusal? {
  car = night.home.car
  hours = night.with_schedule(plan).hours
  filled = hours[window.start..window.end]
  if filled.first_where(hour => not car.charger.can_give(hour.usage.car)) is some(hour) {
    return :beyond_charger(hour)
  }

  if hours.first_where(hour => night.is_over_fuse(hour) and not window.has_ended(hour))
      is some(hour) {
    return :over_fuse(hour)
  }

  if car.is_continuous and not plan_rules.charges_in_one_run(night, window, plan) { return :pause }
  none
}

// Returns what the fullest charge would leave missing. That doesn't depend on the prices, which may
// not be in yet.
fn least_shortfall(night: Night, window: Window) -> Kw {
  free = Night { ..night, hours: night.hours.map(hour => Hour { ..hour, price: 0 }) }
  fuse = night.home.fuse
  fullest = schedule.best_under(free, window, DailyPeaks { evening: fuse, morning: fuse })
    else panic("the repeat fits under the fuse, so some schedule does")
  night.with_schedule(fullest).shortfall()
}
