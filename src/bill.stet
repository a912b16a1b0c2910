// What a night adds to the family's bill: its energy, and any rise in the monthly fee.
import time { YearMonth }
import ./home { Usage }
import ./night { Hour, Night }
import ./night_peaks { daily_peaks, idle_peaks, readings_with }
import ./peak_fee {
  current_fees, higher_readings_never_step_down, monthly_fee, monthly_fees, total_fee,
}
import ./units { Cost, Fee, Kroner, cost_of }

// Returns the cost of the hours that have a price.
pub fn energy_cost(night: Night) -> Cost {
  night.hours
    .filter_map(hour => hour.price.map(price => cost_of(night.load(hour), price)))
    .sum(cost => cost)
}

// Returns how much more the monthly fee is than it would be with the appliances off.
pub fn added_fee(night: Night) -> Kroner {
  total_fee(night, daily_peaks(night)) - total_fee(night, idle_peaks(night))
}

// What's added is the fees that are shown, less those of the same night with only its other use.
pub proof fn added_fee_is_the_appliances_doing(night: Night, off: Night) {
  require off == Night { ..night, hours: off.hours } and off.hours.size == night.hours.size
  require every at, hour in night.hours {
    off.hours[at] == Hour { ..hour, usage: Usage { other: hour.usage.other } }
  }

  claim added_fee(night)
    == current_fees(night).sum(monthly => monthly.fee)
      - current_fees(off).sum(monthly => monthly.fee)

  prove every at, hour in off.hours {
    off.load(hour) == night.hours[at].usage.other and hour.clock == night.hours[at].clock
  }

  prove daily_peaks(off) == idle_peaks(night)
  prove readings_with(off, daily_peaks(off)) == readings_with(night, idle_peaks(night))
}

// Returns how much the night's other use alone raises the fees. A month with fewer than three peaks
// may get a lower fee from it, which doesn't make up for a rise in the next.
pub fn other_use_fee(night: Night) -> Kroner {
  monthly_fees(night, idle_peaks(night))
    .sum(idle => max(idle.fee - (fee_without(night, idle.month) else idle.fee), 0))
}

// Returns a month's fee without this night at all, if it has a peak then.
fn fee_without(night: Night, month: YearMonth) -> Fee? {
  if not night.past_peaks.any(reading => reading.is_in(month)) { return none }
  monthly_fee(night.tariff, night.past_peaks, month).fee
}

// If the night raises a month's fee at all, that's put down to its appliances or its other use.
pub proof fn no_rise_is_unexplained(night: Night) {
  claim every monthly in current_fees(night) {
    if night.past_peaks.any(reading => reading.day.year_month() == monthly.month)
        and monthly.fee > monthly_fee(night.tariff, night.past_peaks, monthly.month).fee {
      added_fee(night) > 0 or other_use_fee(night) > 0
    }
  }

  idle = readings_with(night, idle_peaks(night))
  running = readings_with(night, daily_peaks(night))
  higher_readings_never_step_down(night.tariff, idle, running, night.evening.year_month())
  higher_readings_never_step_down(night.tariff, idle, running, night.morning().year_month())

  without_appliances = monthly_fees(night, idle_peaks(night))
  prove every at, monthly in current_fees(night) {
    without_appliances[at].month == monthly.month and without_appliances[at].fee <= monthly.fee
  }

  prove every at, monthly in current_fees(night) {
    if added_fee(night) <= 0 { without_appliances[at].fee == monthly.fee }
  }

  prove every monthly in without_appliances {
    if fee_without(night, monthly.month) is some(without) and monthly.fee > without {
      other_use_fee(night) > 0
    }
  }
}

// Returns all that the night adds to the family's bill.
pub fn night_cost(night: Night) -> Cost { energy_cost(night) + units.as_cost(added_fee(night)) }

// Returns how much the fee would rise from what it is now, if this ran in that hour.
pub fn fee_rise_if(night: Night, hour: Hour, usage: Usage) -> Kroner {
  now = daily_peaks(night)
  total_fee(night, now.raised(hour, night.home.load(usage))) - total_fee(night, now)
}
