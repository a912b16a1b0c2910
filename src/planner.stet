// Proposes a plan, by weighing cheap hours against the monthly fee.
//
// Higher peaks never make the energy dearer, and never make the fee cheaper. So no plan whose peaks
// are in some range can beat the energy cost at the top of that range plus the fee at its bottom.
// The search halves the range with the best such bound, until a real plan meets it.
//
// With an aim, losing it and passing the ceiling take the fee's place, and higher peaks never help
// with those either. A range is of the peaks in just the hours where the plan puts something, since
// the other hours may be above the ceiling without counting against it.
import ./aim { Aims }
import ./bill
import ./home { Usage }
import ./night { Hour, Night }
import ./night_peaks { DailyPeaks }
import ./peak_fee
import ./plan_rules { Window, keeps_the_rules, open_hours }
import ./schedule
import ./units { Cost, Kw, Load }

pub type Refusal =
  | no_price(Hour)
  | over_fuse(Hour)  // What a plan can't move is already too much.
  | no_room          // The appliances that it can move don't fit, even without the car.

pub fn Refusal.reason(self) -> Text {
  match self {
    :no_price(hour) => "the car is plugged in at {hour.name()}, which has no price yet"
    :over_fuse(hour) => "the fuse is overloaded at {hour.name()} by what a plan can't move"
    :no_room => "the fuse has no room for the other appliances' hours, even without the car"
  }
}

// Plans are compared by these in turn, and lower is better.
data Score {
  shortfall: Kw,
  loses_aim: Bool,
  over_ceiling: Kw,
  cost: Cost,
  switches_changed: Int,
  higher_peak: Load,
  lower_peak: Load,
}

Score is Ordered

// `fixed` has the peaks of what a plan can't move.
data Search { night: read Night, window: Window, fixed: DailyPeaks, aims: Aims? }

// The plans whose peaks are from `low` to `high`. None of them scores better than `bound`. `plan`
// is the best schedule under `high`, or under the top of the range that this one was cut from.
data PeakRange { low: DailyPeaks, high: DailyPeaks, plan: List<Usage>, bound: Score }

// Returns what should run in each hour of the night.
pub fn propose(night: Night, now: Moment, aims: Aims?) -> List<Usage> {
  claim if succeeds { keeps_the_rules(night, open_hours(night, now), result) }

  // The grid with the plan in it never overloads the fuse, except in an hour that's past. That
  // stays as it was, apart from any charging for which the car wasn't there.
  claim if succeeds {
    every at, hour in night.hours {
      if is_hour_spent(night, hour, now) {
        result[at]
          == Usage { ..hour.usage, car: if night.is_plugged_in(hour) { hour.usage.car } else { 0 } }
      } else {
        night.home.load(result[at]) <= night.home.fuse
      }
    }
  }

  // No hour is taken from a continuous water heater or dishwasher.
  claim if succeeds {
    every at, hour in night.hours {
      (if night.home.heater.is_continuous and hour.usage.heater { result[at].heater })
        and (if night.home.dishwasher.is_continuous and hour.usage.dishwasher {
          result[at].dishwasher
        })
    }
  }

  // A continuous car is never paused and then started again in an hour that's planned.
  claim if succeeds and night.home.car.is_continuous {
    every pause in open_hours(night, now).start..open_hours(night, now).end {
      if pause > 0 and result[pause - 1].car > 0 and result[pause].car == 0 {
        every later in pause..open_hours(night, now).end { result[later].car == 0 }
      }
    }
  }

  // The water heater and the dishwasher get all their hours, and other use stays as it was.
  claim if succeeds {
    result.count(usage => usage.heater) == night.hours.count(hour => hour.usage.heater)
      and result.count(usage => usage.dishwasher)
        == night.hours.count(hour => hour.usage.dishwasher)
      and every at, hour in night.hours { result[at].other == hour.usage.other }
  }

  // A missing price is given as the reason just when an open hour has none.
  claim (fails Refusal.no_price(_))
    == any at in open_hours(night, now).start..open_hours(night, now).end {
      night.hours[at].price is none
    }

  // An overload is only given as the reason if no plan could keep the rules.
  claim if fails Refusal.over_fuse(_) {
    every plan: List<Usage> { not keeps_the_rules(night, open_hours(night, now), plan) }
  }

  // What's past is never the reason, since nobody can mend it.
  claim if fails Refusal.over_fuse(hour) { not is_hour_spent(night, hour, now) }

  window = open_hours(night, now)
  if night.hours[window.start..window.end].first_where(hour => hour.price is none) is some(hour) {
    fail Refusal.no_price(hour)
  }

  fixed = without_movable(night, window)
  if fixed.hours.first_where(hour => fixed.is_over_fuse(hour) and not window.has_ended(hour))
      is some(hour) {
    fail Refusal.over_fuse(hour)
  }

  search = Search { night, window, fixed: night_peaks.daily_peaks(fixed), aims }
  cheapest = schedule.best_under(night, window, search.highest()) else fail Refusal.no_room
  plan = search.best(cheapest)
    else Search { ..search, aims: none }.best(cheapest)
    else panic("there's no aim to lose")
  if not keeps_the_rules(night, window, plan) { panic("the search broke a rule") }
  if night.with_schedule(plan).shortfall() != night.with_schedule(cheapest).shortfall() {
    panic("the search gave up some of the charge")
  }

  plan
}

// An aim never takes a plan away, or leaves the car shorter.
pub proof fn an_aim_costs_no_charge(night: Night, now: Moment, aims: Aims) {
  claim if propose(night, now, none) returns _ { not (propose(night, now, aims) fails _) }
  claim if propose(night, now, none) returns plain {
    if propose(night, now, aims) returns plan {
      night.with_schedule(plan).shortfall() == night.with_schedule(plain).shortfall()
    }
  }
}

// Whether an hour has ended, in a night that isn't over.
spec fn is_hour_spent(night: Night, hour: Hour, now: Moment) -> Bool {
  hour.start + 1h <= now
    and any other in night.hours[..open_hours(night, now).end] { other.start + 1h > now }
}

fn without_movable(night: Night, window: Window) -> Night {
  // No plan can use less in any hour, so an overload that hasn't ended rules them all out.
  claim result.hours.size == night.hours.size and result.home == night.home
  claim every plan: List<Usage> {
    if keeps_the_rules(night, window, plan) {
      every hour in result.hours { window.has_ended(hour) or not result.is_over_fuse(hour) }
    }
  }

  var fixed = night.hours.map(hour => plan_rules.outside_window(night, hour))
  for edit usage in fixed[window.start..window.end] {
    usage.car = 0
    if not night.home.heater.is_continuous { usage.heater = false }
    if not night.home.dishwasher.is_continuous { usage.dishwasher = false }
  }

  night.with_schedule(fixed)
}

// An hour that has ended may have left its day's peak above the fuse.
fn Search.highest(self) -> DailyPeaks {
  fuse = @night.home.fuse
  DailyPeaks { evening: max(@fixed.evening, fuse), morning: max(@fixed.morning, fuse) }
}

// A plan gains nothing by going lower than both its day's fixed peak and the ceiling.
fn Search.lowest(self) -> DailyPeaks {
  aims = @aims else return @fixed
  DailyPeaks {
    evening: @fixed.evening - aims.evening.excess(@fixed.evening),
    morning: @fixed.morning - aims.morning.excess(@fixed.morning),
  }
}

// Returns the best plan, or none if all that charge the car as fully as possible lose an aim.
// `cheapest` is the best schedule under the highest peaks.
fn Search.best(self, cheapest: [Usage]) -> List<Usage>? {
  var ranges: List<PeakRange> = [@range(@lowest(), @highest(), copy cheapest)]
  loop {
    next =
      ranges.find_min_by(range => range.bound) else panic("the best plan's range is never dropped")
    PeakRange { low, high, plan, bound } = ranges.swap_remove(next)
    if bound.loses_aim { return none }

    reached = @peaks_of(plan)
    if @score(plan, reached) <= bound { return plan }

    if reached.evening <= high.evening and reached.morning <= high.morning {
      // With no fee in the score, the cheapest plan ties across a wide range, and cutting below its
      // own peaks takes far fewer steps. It could change which of two tied plans no aim gives.
      corner = if @aims is none { high } else { reached }
      for (bottom, top) in halves(low, high, corner) { ranges.push(@range(bottom, top, copy plan)) }
    } else if schedule.best_under(@night, @window, high) is some(fitting) {
      ranges.push(@range(low, high, fitting))
    }
  }
}

fn Search.range(self, low: DailyPeaks, high: DailyPeaks, take plan: List<Usage>) -> PeakRange {
  bound = @score(plan, low)
  PeakRange { low, high, plan, bound }
}

// Returns the peaks of the hours in which a plan puts something.
fn Search.peaks_of(self, plan: [Usage]) -> DailyPeaks {
  var peaks = DailyPeaks {}
  for at in @window.start..@window.end {
    if plan_rules.has_movable(@night.home, plan[at]) {
      peaks = peaks.raised(@night.hours[at], @night.home.load(plan[at]))
    }
  }

  peaks
}

// Scores a plan as if the hours in which it puts something had these peaks.
fn Search.score(self, plan: [Usage], own: DailyPeaks) -> Score {
  planned = @night.with_schedule(plan)
  var switches_changed = 0
  for at, hour in @night.hours {
    switches_changed += schedule.switches_changed(hour.usage, plan[at])
  }

  peaks = DailyPeaks {
    evening: max(own.evening, @fixed.evening),
    morning: max(own.morning, @fixed.morning),
  }

  var score = Score {
    shortfall: planned.shortfall(),
    loses_aim: false,
    over_ceiling: 0,
    cost: bill.energy_cost(planned),
    switches_changed,
    higher_peak: max(peaks.evening, peaks.morning),
    lower_peak: min(peaks.evening, peaks.morning),
  }

  // A family that aims for a step has accepted its fee.
  if @aims is some(aims) {
    score.loses_aim = aims.are_lost_by(@night, peaks)
    score.over_ceiling = max(aims.evening.excess(own.evening), aims.morning.excess(own.morning))
  } else {
    score.cost += units.as_cost(peak_fee.total_fee(@night, peaks))
  }

  score
}

// Cuts a range in two, halfway from `low` to `corner` along the longer side.
fn halves(low: DailyPeaks, high: DailyPeaks, corner: DailyPeaks) -> [(DailyPeaks, DailyPeaks); 2] {
  if corner.evening - low.evening >= corner.morning - low.morning {
    middle = (low.evening + corner.evening).div(2, :down)
    [
      (low, DailyPeaks { ..high, evening: middle }),
      (DailyPeaks { ..low, evening: middle + 0.1 }, high),
    ]
  } else {
    middle = (low.morning + corner.morning).div(2, :down)
    [
      (low, DailyPeaks { ..high, morning: middle }),
      (DailyPeaks { ..low, morning: middle + 0.1 }, high),
    ]
  }
}
