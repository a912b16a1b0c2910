// Nights for the tests to start from.
import time
import ./calendar { Evening }
import ./home { Home, Usage }
import ./night { Hour, Night }
import ./peaks { Reading }
import ./tariff { Tariff }
import ./units { Peak }

pub fn evening(date: Str) -> Evening { time.Date.parse(date) else panic("not a date") }

pub fn moment(text: Str) -> Moment { time.parse(text) else panic("not a time") }

// A typical home that uses 1 kW at 100 øre in every hour, with no appliance on. The peaks are those
// of the month's first days.
pub fn quiet_night(date: Str = "2027-01-08", past_peaks: List<Peak> = []) -> Night {
  var night = Night {
    evening: evening(date),
    hours: calendar.hours_of(evening(date)).map(hour => Hour {
      start: hour.start,
      clock: hour.clock,
      price: 100,
      usage: Usage { other: 1 },
    }),
    home: Home.typical(),
    tariff: Tariff.typical(),
    past_peaks: [],
  }

  for index, peak in past_peaks {
    night.past_peaks.push(Reading { day: night.evening.with_day(index + 1), peak })
  }

  night
}

// Returns the position of an hour of the clock, in a night when the clocks don't change.
pub fn at(clock: time.Hour) -> Size { (clock + 12) % 24 }
