// What a night costs: its energy, and what its peaks do to the monthly fee.
import time { YearMonth }
import ./home { Usage }
import ./night { Hour, Night }
import ./peaks { Reading, counted_peaks }
import ./tariff { Tariff }
import ./units { Cost, Fee, Kroner, Load, MeteredKw, as_peak, cost_of }

// A night touches two days, so it has two peaks: one before midnight, and one after.
pub data DailyPeaks { evening: Load = 0, morning: Load = 0 }

pub data MonthlyFee { month: YearMonth, counted: List<Reading>, step: Size, fee: Fee }

pub fn DailyPeaks.on_day_of(self, hour: Hour) -> Load {
  if hour.is_morning() { @morning } else { @evening }
}

pub fn DailyPeaks.raised(self, hour: Hour, load: Load) -> DailyPeaks {
  if hour.is_morning() {
    DailyPeaks { ..self, morning: max(@morning, load) }
  } else {
    DailyPeaks { ..self, evening: max(@evening, load) }
  }
}

pub fn daily_peaks(night: Night) -> DailyPeaks {
  // Each day's peak is the load of its highest hour.
  claim every hour in night.hours {
    night.load(hour) <= if hour.clock < 12 { result.morning } else { result.evening }
  }

  claim result.evening == 0
    or any hour in night.hours { hour.clock >= 12 and night.load(hour) == result.evening }
  claim result.morning == 0
    or any hour in night.hours { hour.clock < 12 and night.load(hour) == result.morning }

  var highest = DailyPeaks {}
  for hour in night.hours { highest = highest.raised(hour, night.load(hour)) }
  highest
}

// Returns the peaks that the night would have with all three appliances off.
pub fn idle_peaks(night: Night) -> DailyPeaks {
  claim every hour in night.hours { hour.usage.other <= result.on_day_of(hour) }
  claim result.evening == 0
    or any hour in night.hours { hour.clock >= 12 and hour.usage.other == result.evening }
  claim result.morning == 0
    or any hour in night.hours { hour.clock < 12 and hour.usage.other == result.morning }

  var highest = DailyPeaks {}
  for hour in night.hours { highest = highest.raised(hour, hour.usage.other) }
  highest
}

// Returns the fee for each month that the night touches, with the grid as it stands.
pub fn current_fees(night: Night) -> List<MonthlyFee> {
  // Each of those months is charged once.
  claim result.size
    == if night.evening.year_month() == night.morning().year_month() { 1 } else { 2 }
  claim result[0].month == night.evening.year_month()
  claim result[result.size - 1].month == night.morning().year_month()

  // Its fee is that of the step for at most three peaks, which are all on different days.
  claim every monthly in result {
    1 <= monthly.counted.size <= 3
      and monthly.step == night.tariff.step_for(monthly.counted.map(reading => reading.peak))
      and monthly.fee == night.tariff.steps[monthly.step].fee
      and every i in 0..monthly.counted.size {
        every j in 0..i { monthly.counted[i].day != monthly.counted[j].day }
      }
  }

  // Each of those is one that its day has without this night, or is in the grid on that day.
  claim every monthly in result {
    every reading in monthly.counted {
      reading.day.year_month() == monthly.month
        and (night.past_peaks.has(reading) or is_in_grid(night, reading))
    }
  }

  // Nothing that's higher has been left out.
  claim every monthly in result {
    every reading in night.past_peaks { monthly.allows_for(reading.day, reading.peak.units) }
  }

  claim every monthly in result {
    every hour in night.hours {
      monthly.allows_for(date_of(night, hour), night.load(hour).units * 10)
    }
  }

  monthly_fees(night, daily_peaks(night))
}

spec fn date_of(night: Night, hour: Hour) -> time.Date {
  if hour.clock >= 12 { night.evening } else { night.morning() }
}

spec fn is_in_grid(night: Night, reading: Reading) -> Bool {
  (reading.peak == 0 and (reading.day == night.evening or reading.day == night.morning()))
    or any hour in night.hours {
      date_of(night, hour) == reading.day and night.load(hour).units * 10 == reading.peak.units
    }
}

// Whether a use is outside the month, or no higher than its day's counted peak or than all three.
pub spec fn MonthlyFee.allows_for(self, day: time.Date, hundredths: Int) -> Bool {
  day.year_month() != @month
    or @counted.any(counted => counted.day == day and counted.peak.units >= hundredths)
    or (@counted.size == 3 and @counted.all(counted => counted.peak.units >= hundredths))
}

// Returns the fee for the night's month if it had these peaks, and for the next month too if that
// begins at midnight.
fn monthly_fees(night: Night, tonight: DailyPeaks) -> List<MonthlyFee> {
  readings = readings_with(night, tonight)
  var months: List<YearMonth> = [night.evening.year_month(), night.morning().year_month()]
  months.dedup()
  months.map(month => monthly_fee(night.tariff, readings, month))
}

pub fn readings_with(night: Night, tonight: DailyPeaks) -> List<Reading> {
  night.past_peaks + [
    Reading { day: night.evening, peak: as_peak(tonight.evening) },
    Reading { day: night.morning(), peak: as_peak(tonight.morning) },
  ]
}

// Returns the peak that a day has with the grid as it stands, if it has one.
pub fn peak_on(night: Night, day: time.Date) -> units.Peak? {
  readings_with(night, daily_peaks(night))
    .filter(reading => reading.day == day)
    .map(reading => reading.peak)
    .max()
}

pub fn monthly_fee(tariff: Tariff, readings: [Reading], month: YearMonth) -> MonthlyFee {
  // The fee is that of the step for the peaks that count, and those are all on different days.
  claim result.month == month and result.counted == counted_peaks(readings, month)
  claim result.fee == tariff.steps[tariff.step_for(result.counted.map(reading => reading.peak))].fee
  claim every i in 0..result.counted.size {
    every j in 0..i { result.counted[i].day != result.counted[j].day }
  }

  counted = counted_peaks(readings, month)
  step = tariff.step_for(counted.map(reading => reading.peak))
  MonthlyFee { month, counted, step, fee: tariff.steps[step].fee }
}

pub fn total_fee(night: Night, tonight: DailyPeaks) -> Kroner {
  claim never panics

  monthly_fees(night, tonight).sum(monthly => monthly.fee)
}

// The planner's bounds and the step lines both rely on this.
pub proof fn higher_peaks_never_cost_less(night: Night, low: DailyPeaks, high: DailyPeaks) {
  require low.evening <= high.evening and low.morning <= high.morning

  claim total_fee(night, low) <= total_fee(night, high)

  less = readings_with(night, low)
  more = readings_with(night, high)
  higher_readings_never_cost_less(night.tariff, less, more, night.evening.year_month())
  higher_readings_never_cost_less(night.tariff, less, more, night.morning().year_month())
}

proof fn higher_readings_never_cost_less(
  rates: Tariff,
  low: [Reading],
  high: [Reading],
  month: YearMonth,
) {
  require peaks.is_no_higher(low, high)
  require low.any(reading => reading.is_in(month))

  claim monthly_fee(rates, low, month).fee <= monthly_fee(rates, high, month).fee

  peaks.higher_readings_count_for_more(low, high, month)
}

pub proof fn higher_readings_never_step_down(
  rates: Tariff,
  low: [Reading],
  high: [Reading],
  month: YearMonth,
) {
  require peaks.is_no_higher(low, high)
  require low.any(reading => reading.is_in(month))

  claim monthly_fee(rates, low, month).step <= monthly_fee(rates, high, month).step

  peaks.higher_readings_count_for_more(low, high, month)
}

// This rounds down, so that it never shows a line that the average hasn't reached.
pub fn MonthlyFee.average(self) -> MeteredKw {
  @counted.sum(reading => reading.peak).div(@counted.size, :down)
}

// Returns the cost of the hours that have a price.
pub fn energy_cost(night: Night) -> Cost {
  night.hours
    .filter_map(hour => hour.price.map(price => cost_of(night.load(hour), price)))
    .sum(cost => cost)
}

// Returns how much more the monthly fee is than it would be with the appliances off.
pub fn added_fee(night: Night) -> Kroner {
  total_fee(night, daily_peaks(night)) - total_fee(night, idle_peaks(night))
}

// What's added is the fees that are shown, less those of the same night with only its other use.
pub proof fn added_fee_is_the_appliances_doing(night: Night, off: Night) {
  require off == Night { ..night, hours: off.hours } and off.hours.size == night.hours.size
  require every at, hour in night.hours {
    off.hours[at] == Hour { ..hour, usage: Usage { other: hour.usage.other } }
  }

  claim added_fee(night)
    == current_fees(night).sum(monthly => monthly.fee)
      - current_fees(off).sum(monthly => monthly.fee)

  prove every at, hour in off.hours {
    off.load(hour) == night.hours[at].usage.other and hour.clock == night.hours[at].clock
  }

  prove daily_peaks(off) == idle_peaks(night)
  prove readings_with(off, daily_peaks(off)) == readings_with(night, idle_peaks(night))
}

// Returns how much the night's other use alone raises the fees. A month with fewer than three peaks
// may get a lower fee from it, which doesn't make up for a rise in the next.
pub fn other_use_fee(night: Night) -> Kroner {
  monthly_fees(night, idle_peaks(night))
    .sum(idle => max(idle.fee - (fee_without(night, idle.month) else idle.fee), 0))
}

// Returns a month's fee without this night at all, if it has a peak then.
fn fee_without(night: Night, month: YearMonth) -> Fee? {
  if not night.past_peaks.any(reading => reading.is_in(month)) { return none }
  monthly_fee(night.tariff, night.past_peaks, month).fee
}

// If the night raises a month's fee at all, that's put down to its appliances or its other use.
pub proof fn no_rise_is_unexplained(night: Night) {
  claim every monthly in current_fees(night) {
    if night.past_peaks.any(reading => reading.day.year_month() == monthly.month)
        and monthly.fee > monthly_fee(night.tariff, night.past_peaks, monthly.month).fee {
      added_fee(night) > 0 or other_use_fee(night) > 0
    }
  }

  idle = readings_with(night, idle_peaks(night))
  running = readings_with(night, daily_peaks(night))
  higher_readings_never_cost_less(night.tariff, idle, running, night.evening.year_month())
  higher_readings_never_cost_less(night.tariff, idle, running, night.morning().year_month())

  without_appliances = monthly_fees(night, idle_peaks(night))
  prove every at, monthly in current_fees(night) {
    without_appliances[at].month == monthly.month
      and (if added_fee(night) <= 0 { without_appliances[at].fee == monthly.fee })
  }

  prove every monthly in without_appliances {
    if fee_without(night, monthly.month) is some(without) and monthly.fee > without {
      other_use_fee(night) > 0
    }
  }
}

// Returns all that the night adds to the family's bill.
pub fn night_cost(night: Night) -> Cost { energy_cost(night) + units.as_cost(added_fee(night)) }

// Returns how much the fee would rise from what it is now, if this ran in that hour.
pub fn fee_rise_if(night: Night, hour: Hour, usage: Usage) -> Kroner {
  now = daily_peaks(night)
  total_fee(night, now.raised(hour, night.home.load(usage))) - total_fee(night, now)
}
