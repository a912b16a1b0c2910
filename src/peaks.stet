// Which peaks count toward a month's fee.
import time { Date, YearMonth }
import ./units { Peak }

// What the home used in one hour of a day.
pub data Reading { day: Date, peak: Peak }

pub fn Reading.is_in(self, month: YearMonth) -> Bool {
  @day.year == month.year and @day.month == month.month
}

// Returns the highest reading of each of the month's three highest days, highest first.
pub fn counted_peaks(readings: [Reading], month: YearMonth) -> List<Reading> {
  // No day counts twice.
  claim every i in 0..result.size {
    every j in 0..i { result[i].day != result[j].day }
  }

  // At most three count, and each is a real reading from that month.
  claim result.size <= 3
  claim every counted in result { readings.has(counted) and counted.day.year_month() == month }

  // A reading is only passed over for one as high on its own day, or for three days as high.
  claim every reading in readings {
    if reading.day.year_month() == month {
      result.any(counted => counted.day == reading.day and counted.peak >= reading.peak)
        or (result.size == 3 and result.all(counted => counted.peak >= reading.peak))
    }
  }

  var counted = List<Reading>()
  for _ in 0..3 {
    counted.push(highest_of_other_days(readings, month, counted) else break)
  }

  counted
}

fn highest_of_other_days(readings: [Reading], month: YearMonth, taken: [Reading]) -> Reading? {
  readings
    .filter(reading => reading.is_in(month) and taken.all(other => other.day != reading.day))
    .max_by(reading => reading.peak)
}

// Whether two lists have readings for the same days, and none is higher in the first.
pub spec fn is_no_higher(low: [Reading], high: [Reading]) -> Bool {
  low.size == high.size and every at in 0..low.size {
    low[at].day == high[at].day and low[at].peak <= high[at].peak
  }
}

pub proof fn higher_readings_count_for_more(low: [Reading], high: [Reading], month: YearMonth) {
  require is_no_higher(low, high)

  claim counted_peaks(low, month).size == counted_peaks(high, month).size
  claim counted_peaks(low, month).sum(reading => reading.peak.units)
    <= counted_peaks(high, month).sum(reading => reading.peak.units)

  less = counted_peaks(low, month)
  more = counted_peaks(high, month)

  matched_peaks_add_up_to_more(less, more)
}

spec fn is_matched(reading: Reading, counted: [Reading]) -> Bool {
  counted.any(other => other.day == reading.day and other.peak >= reading.peak)
    or (counted.size == 3 and counted.all(other => other.peak >= reading.peak))
}

spec fn are_three_days_at_most(readings: [Reading]) -> Bool {
  readings.size <= 3 and every i in 0..readings.size {
    every j in 0..i { readings[i].day != readings[j].day }
  }
}

proof fn matched_peaks_add_up_to_more(less: [Reading], more: [Reading]) {
  require are_three_days_at_most(less) and are_three_days_at_most(more)
  require every reading in less { is_matched(reading, more) }
  require every reading in more {
    less.size == 3 or less.any(other => other.day == reading.day)
  }

  claim less.size == more.size
  claim less.sum(reading => reading.peak.units) <= more.sum(reading => reading.peak.units)
}
