// The peaks that a night's hours give the two days that it touches.
import time
import ./night { Hour, Night }
import ./peaks { Reading }
import ./units { Load, as_peak }

// A night touches two days, so it has two peaks: one before midnight, and one after.
pub data DailyPeaks { evening: Load = 0, morning: Load = 0 }

pub fn DailyPeaks.on_day_of(self, hour: Hour) -> Load {
  if hour.is_morning() { @morning } else { @evening }
}

pub fn DailyPeaks.raised(self, hour: Hour, load: Load) -> DailyPeaks {
  if hour.is_morning() {
    DailyPeaks { ..self, morning: max(@morning, load) }
  } else {
    DailyPeaks { ..self, evening: max(@evening, load) }
  }
}

pub fn daily_peaks(night: Night) -> DailyPeaks {
  // Each day's peak is the load of its highest hour.
  claim every hour in night.hours {
    night.load(hour) <= if hour.clock < 12 { result.morning } else { result.evening }
  }

  claim result.evening == 0
    or any hour in night.hours { hour.clock >= 12 and night.load(hour) == result.evening }
  claim result.morning == 0
    or any hour in night.hours { hour.clock < 12 and night.load(hour) == result.morning }

  var highest = DailyPeaks {}
  for hour in night.hours { highest = highest.raised(hour, night.load(hour)) }
  highest
}

// Returns the peaks that the night would have with all three appliances off.
pub fn idle_peaks(night: Night) -> DailyPeaks {
  claim every hour in night.hours { hour.usage.other <= result.on_day_of(hour) }
  claim result.evening == 0
    or any hour in night.hours { hour.clock >= 12 and hour.usage.other == result.evening }
  claim result.morning == 0
    or any hour in night.hours { hour.clock < 12 and hour.usage.other == result.morning }

  var highest = DailyPeaks {}
  for hour in night.hours { highest = highest.raised(hour, hour.usage.other) }
  highest
}

pub fn readings_with(night: Night, tonight: DailyPeaks) -> List<Reading> {
  night.past_peaks + [
    Reading { day: night.evening, peak: as_peak(tonight.evening) },
    Reading { day: night.morning(), peak: as_peak(tonight.morning) },
  ]
}

// Returns the peak that a day has with the grid as it stands, if it has one.
pub fn peak_on(night: Night, day: time.Date) -> units.Peak? {
  readings_with(night, daily_peaks(night))
    .filter(reading => reading.day == day)
    .map(reading => reading.peak)
    .max()
}
