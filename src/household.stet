// All that the family has entered, which is also what's saved.
import json { Json }
import time { Date }
import ./calendar { ClockHour, Evening }
import ./habits
import ./home { Home, Usage }
import ./night { Hour, Night }
import ./peak_fee
import ./peaks { Reading }
import ./tariff { Tariff }
import ./units { Peak, Price, as_peak }

// An hour is known by the moment when it starts, since its time on the clock may come twice.
pub data Household {
  home: Home,
  tariff: Tariff,
  peaks: Map<Date, Peak> = Map(),
  prices: Map<Moment, Price> = Map(),
  usage: Map<Moment, Usage> = Map(),
}

pub Household is Json { is_saved = true }

const first_guess = Usage { other: 1 }

pub fn Household.new() -> Household { Household { home: Home.typical(), tariff: Tariff.typical() } }

pub fn Household.night(self, evening: Evening) -> Night {
  claim result.evening == evening and result.home == @home and result.tariff == @tariff

  // The past peaks are just those that the days of the night's months have without it.
  claim every reading in result.past_peaks {
    @is_peak_without(result.hours, reading.day, reading.peak)
  }

  claim every day, peak in @peaks {
    if result.touches(day.year_month()) { result.past_peaks.has(Reading { day, peak }) }
  }

  claim every day: Date {
    if result.touches(day.year_month()) and @is_in_other_night(result.hours, day) {
      result.past_peaks.any(reading => reading.day == day)
    }
  }

  // Each hour has the price and the use that were entered for it.
  claim every hour in result.hours {
    hour.price == @prices.get(hour.start)
      and (if @usage.get(hour.start) is some(entered) { hour.usage == entered })
  }

  clock_hours = calendar.hours_of(evening)
  inherited = @inherited(clock_hours)
  hours = List.filled_by(clock_hours.size, at => {
    ClockHour { start, clock } = clock_hours[at]
    Hour { start, clock, price: @prices.get(start), usage: @usage.get(start) else inherited[at] }
  })

  past_peaks = @peaks_without(hours, calendar.days_around(evening))
  Night { evening, hours, home: @home, tariff: @tariff, past_peaks }
}

fn Household.peaks_without(self, shown: [Hour], days: [Date]) -> List<Reading> {
  claim every reading in result { @is_peak_without(shown, reading.day, reading.peak) }
  claim every day in days {
    if @peaks.has(day) or @is_in_other_night(shown, day) {
      result.any(reading => reading.day == day)
    }
  }

  days.filter_map(day => @peak_without(shown, day).map(peak => Reading { day, peak }))
}

// Returns the peak that a day has apart from one night's hours. An entered peak is a meter reading,
// so it replaces what the other nights have.
fn Household.peak_without(self, shown: [Hour], day: Date) -> Peak? {
  claim (result is not none) == (@peaks.has(day) or @is_in_other_night(shown, day))
  claim if result is some(peak) { @is_peak_without(shown, day, peak) }

  if @peaks.get(day) is some(entered) { return entered }
  calendar.hours_on(day)
    .filter(start => shown.all(hour => hour.start != start))
    .filter_map(start => @usage.get(start).map(usage => as_peak(@home.load(usage))))
    .max()
}

// Whether it's the day's entered peak, or with none entered, its highest hour in the other nights.
spec fn Household.is_peak_without(self, shown: [Hour], day: Date, peak: Peak) -> Bool {
  if @peaks.get(day) is some(entered) { return peak == entered }
  (any start in calendar.hours_on(day) { @hundredths_outside(shown, start) == some(peak.units) })
    and every start in calendar.hours_on(day) {
      if @hundredths_outside(shown, start) is some(load) { load <= peak.units }
    }
}

spec fn Household.is_in_other_night(self, shown: [Hour], day: Date) -> Bool {
  any start in calendar.hours_on(day) { @hundredths_outside(shown, start) is not none }
}

// The load of an hour that's stored, unless it's one of those that are shown.
spec fn Household.hundredths_outside(self, shown: [Hour], start: Moment) -> Int? {
  if shown.any(hour => hour.start == start) { return none }
  @home.load(try @usage.get(start)).units * 10
}

pub proof fn no_entered_peak_is_overlooked(household: Household, evening: Evening) {
  claim if household.night(evening) returns night and peak_fee.current_fees(night) returns fees {
    every monthly in fees {
      every day, peak in household.peaks { monthly.allows_for(day, peak.units) }
    }
  }
}

// Nor is any hour of another night that's stored, unless its day has an entered peak.
pub proof fn no_other_night_is_overlooked(household: Household, evening: Evening, day: Date) {
  require not household.peaks.has(day)

  claim if household.night(evening) returns night
      and peak_fee.current_fees(night) returns fees
      and calendar.hours_on(day) returns starts {
    every start in starts {
      if household.usage.get(start) is some(usage)
          and night.hours.all(hour => hour.start != start) {
        every monthly in fees {
          monthly.allows_for(day, household.home.load(usage).units * 10)
        }
      }
    }
  }

  night = household.night(evening)
  prove every start in calendar.hours_on(day) {
    if night.touches(day.year_month())
        and household.hundredths_outside(night.hours, start) is some(load) {
      night.past_peaks.any(reading => reading.day == day and reading.peak.units >= load)
    }
  }
}

// Returns what runs in a night's hours until that night is changed.
fn Household.inherited(self, hours: [ClockHour]) -> List<Usage> {
  evening =
    @last_night_before(hours[0].start, _ => true) else return List.filled(hours.size, first_guess)
  earlier = calendar.hours_of(evening)
  habits.carried_over(earlier, earlier.map(hour => @usage.get(hour.start) else first_guess), hours)
}

// Returns the latest earlier night that has any charging.
pub fn Household.last_charged_before(self, night: Night) -> Night? {
  @night(try @last_night_before(night.hours[0].start, usage => usage.car > 0))
}

// Returns the night of the latest stored hour that's before `limit` and passes the test.
fn Household.last_night_before(self, limit: Moment, test: fn(Usage) -> Bool) -> Evening? {
  starts =
    @usage.filter_map((start, usage) => if start < limit and test(usage) { start } else { none })
  calendar.night_of(try starts.max())
}

// Every hour is stored, so that a later change to an earlier night can't alter this one. From then
// on, the night counts toward the fee even when another is shown.
pub fn Household.set_schedule(edit self, evening: Evening, schedule: [Usage]) {
  claim every start: Moment {
    if calendar.hours_of(evening).all(hour => hour.start != start) {
      @usage.get(start) == (old @usage).get(start)
    }
  }

  for position, hour in calendar.hours_of(evening) { @usage[hour.start] = schedule[position] }
}

// Whether an entry that has been made, changed or cleared is different in `other`. The home and the
// tariff each count as one entry.
pub fn Household.has_change_not_in(self, other: Household, since: Household) -> Bool {
  Household { home, tariff, peaks, prices, usage } = self
  (home != since.home and home != other.home)
    or (tariff != since.tariff and tariff != other.tariff)
    or differs_from_both(peaks, since.peaks, other.peaks)
    or differs_from_both(prices, since.prices, other.prices)
    or differs_from_both(usage, since.usage, other.usage)
}

// Whether there's a key at which `entries` agrees with neither of the others.
fn differs_from_both<K: Key + Copy, V: Equal + Copy>(
  entries: Map<K, V>,
  first: Map<K, V>,
  second: Map<K, V>,
) -> Bool {
  (entries.keys() + first.keys()).any(
    key => entries.get(key) != first.get(key) and entries.get(key) != second.get(key)
  )
}
