// All that the family has entered, which is also what's saved.
import json { Json }
import time { Date }
import ./bill
import ./calendar { ClockHour, Evening }
import ./habits
import ./home { Home, Usage }
import ./night { Hour, Night }
import ./peaks { Reading }
import ./tariff { Tariff }
import ./units { Peak, Price }

// An hour is known by the moment when it starts, since its time on the clock may come twice.
pub data Household {
  home: Home,
  tariff: Tariff,
  peaks: Map<Date, Peak> = Map(),
  prices: Map<Moment, Price> = Map(),
  usage: Map<Moment, Usage> = Map(),
}

pub Household is Json { is_saved = true }

const first_guess = Usage { other: 1 }

pub fn Household.new() -> Household { Household { home: Home.typical(), tariff: Tariff.typical() } }

pub fn Household.night(self, evening: Evening) -> Night {
  claim result.evening == evening and result.home == @home and result.tariff == @tariff

  // The past peaks are those that were entered, with none missing from the night's months.
  claim every reading in result.past_peaks { @peaks.get(reading.day) == reading.peak }
  claim every day, peak in @peaks {
    if result.touches(day.year_month()) { result.past_peaks.has(Reading { day, peak }) }
  }

  // Each hour has the price and the use that were entered for it.
  claim every hour in result.hours {
    hour.price == @prices.get(hour.start)
      and (if @usage.get(hour.start) is some(entered) { hour.usage == entered })
  }

  clock_hours = calendar.hours_of(evening)
  inherited = @inherited(clock_hours)
  months = [evening.year_month(), calendar.morning_after(evening).year_month()]
  Night {
    evening,
    hours: List.filled_by(clock_hours.size, at => {
      ClockHour { start, clock } = clock_hours[at]
      Hour { start, clock, price: @prices.get(start), usage: @usage.get(start) else inherited[at] }
    }),
    home: @home,
    tariff: @tariff,
    past_peaks: @peaks.filter_map((day, peak) => if months.has(day.year_month()) {
      Reading { day, peak }
    } else {
      none
    }),
  }
}

pub proof fn no_entered_peak_is_overlooked(household: Household, evening: Evening) {
  claim if household.night(evening) returns night and bill.current_fees(night) returns fees {
    every monthly in fees {
      every day, peak in household.peaks { monthly.allows_for(day, peak.units) }
    }
  }
}

// Nor is any hour of another night that's stored, unless its day has an entered peak.
pub proof fn no_other_night_is_overlooked(household: Household, evening: Evening, day: Date) {
  require not household.peaks.has(day)

  claim if household.night(evening) returns night
      and bill.current_fees(night) returns fees
      and calendar.hours_on(day) returns starts {
    every start in starts {
      if household.usage.get(start) is some(usage)
          and night.hours.all(hour => hour.start != start) {
        every monthly in fees {
          monthly.allows_for(day, household.home.load(usage).units * 10)
        }
      }
    }
  }
}

// Returns what runs in a night's hours until that night is changed.
fn Household.inherited(self, hours: [ClockHour]) -> List<Usage> {
  evening = @last_night_before(hours[0].start) else return List.filled(hours.size, first_guess)
  earlier = calendar.hours_of(evening)
  habits.carried_over(earlier, earlier.map(hour => @usage.get(hour.start) else first_guess), hours)
}

fn Household.last_night_before(self, limit: Moment) -> Evening? {
  latest = try @usage.filter_map((start, _) => if start < limit { start } else { none }).max()
  calendar.night_of(latest)
}

// Every hour is stored, so that a later change to an earlier night can't alter this one.
pub fn Household.set_schedule(edit self, evening: Evening, schedule: [Usage]) {
  for position, hour in calendar.hours_of(evening) { @usage[hour.start] = schedule[position] }
}
