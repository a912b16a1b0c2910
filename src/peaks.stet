// Which peaks count toward a month's fee.
import time { Date, YearMonth }
import ./units { Peak }

// What the home used in one hour of a day.
pub data Reading { day: Date, peak: Peak }

pub fn Reading.is_in(self, month: YearMonth) -> Bool {
  @day.year == month.year and @day.month == month.month
}

// Returns the highest reading of each of the month's three highest days, highest first.
pub fn counted_peaks(readings: [Reading], month: YearMonth) -> List<Reading> {
  // No day counts twice.
  claim every i in 0..result.size {
    every j in 0..i { result[i].day != result[j].day }
  }

  // At most three count, and each is a real reading from that month.
  claim result.size <= 3
  claim every counted in result { readings.has(counted) and counted.day.year_month() == month }

  // A reading is only passed over for one as high on its own day, or for three days as high.
  claim every reading in readings {
    if reading.day.year_month() == month {
      result.any(counted => counted.day == reading.day and counted.peak >= reading.peak)
        or (result.size == 3 and result.all(counted => counted.peak >= reading.peak))
    }
  }

  var counted = List<Reading>()
  for _ in 0..3 {
    counted.push(highest_of_other_days(readings, month, counted) else break)
  }

  counted
}

fn highest_of_other_days(readings: [Reading], month: YearMonth, taken: [Reading]) -> Reading? {
  readings
    .filter(reading => reading.is_in(month) and taken.all(other => other.day != reading.day))
    .max_by(reading => reading.peak)
}
