// The total at which an hour raises the monthly fee, for the Step up at row, its marks and the
// warning.
import ./bill { added_fee }
import ./night { Hour, Night }
import ./night_peaks { DailyPeaks, idle_peaks }
import ./peak_fee { higher_peaks_never_cost_less, total_fee }
import ./search
import ./units { Load }

// For each day, the lowest load that raises the fee above the idle home's, if any load can.
pub data StepLines { evening: Load?, morning: Load? }

pub fn step_lines(night: Night) -> StepLines {
  // Some hour is marked if the appliances raise the fee, and none is if they don't.
  claim (added_fee(night) > 0) == any hour in night.hours { result.is_reached(night, hour) }

  // The hours that aren't marked can all stay as they are.
  claim every first in night.hours {
    every second in night.hours {
      if raise_the_fee(night, first, second) {
        result.is_reached(night, first) or result.is_reached(night, second)
      }
    }
  }

  // A marked hour raises the fee alone, or together with one that doesn't do so alone.
  claim every hour in night.hours {
    if result.is_reached(night, hour) {
      raise_the_fee(night, hour, hour) or any other in night.hours {
        raise_the_fee(night, hour, other) and not raise_the_fee(night, other, other)
      }
    }
  }

  staying = staying_peaks(night)
  idle_fee = total_fee(night, idle_peaks(night))
  lines = StepLines {
    evening: lowest_load_where(
      evening => total_fee(night, DailyPeaks { ..staying, evening }) > idle_fee
    ),
    morning: lowest_load_where(
      morning => total_fee(night, DailyPeaks { ..staying, morning }) > idle_fee
    ),
  }

  prove every low: DailyPeaks {
    every high: DailyPeaks {
      if low.evening <= high.evening and low.morning <= high.morning {
        total_fee(night, low) <= total_fee(night, high)
      }
    }
  } by {
    higher_peaks_never_cost_less(night, low, high)
  }

  prove every hour in night.hours {
    lines.is_reached(night, hour)
      == (total_fee(night, with_peak(staying, hour, night.load(hour))) > idle_fee)
  }

  lines
}

// The peaks, with `load` in place of the one on this hour's day.
spec fn with_peak(peaks: DailyPeaks, hour: Hour, load: Load) -> DailyPeaks {
  if hour.is_morning() {
    DailyPeaks { ..peaks, morning: load }
  } else {
    DailyPeaks { ..peaks, evening: load }
  }
}

// The two days share an average, so each one's line allows for the other's hours, apart from those
// that raise the fee by themselves and have to come down anyway. Returns the peaks without those.
fn staying_peaks(night: Night) -> DailyPeaks {
  claim result.evening >= idle_peaks(night).evening and result.morning >= idle_peaks(night).morning
  claim every hour in night.hours {
    raise_the_fee(night, hour, hour) or night.load(hour) <= result.on_day_of(hour)
  }

  claim result.evening == idle_peaks(night).evening or any hour in night.hours {
    hour.clock >= 12 and night.load(hour) == result.evening and not raise_the_fee(night, hour, hour)
  }

  claim result.morning == idle_peaks(night).morning or any hour in night.hours {
    hour.clock < 12 and night.load(hour) == result.morning and not raise_the_fee(night, hour, hour)
  }

  idle = idle_peaks(night)
  idle_fee = total_fee(night, idle)
  var staying = idle
  for hour in night.hours {
    load = night.load(hour)
    if total_fee(night, idle.raised(hour, load)) <= idle_fee {
      staying = staying.raised(hour, load)
    }
  }

  staying
}

// Whether the fee would rise if the appliances only ran in these two hours.
spec fn raise_the_fee(night: Night, first: Hour, second: Hour) -> Bool {
  idle = idle_peaks(night)
  both = idle.raised(first, night.load(first)).raised(second, night.load(second))
  total_fee(night, both) > total_fee(night, idle)
}

fn lowest_load_where(is_too_high: fn(Load) -> Bool) -> Load? {
  Load(try search.lowest_where(0, 400, load => is_too_high(load)))
}

pub fn StepLines.on_day_of(self, hour: Hour) -> Load? {
  if hour.is_morning() { @morning } else { @evening }
}

pub fn StepLines.is_reached(self, night: Night, hour: Hour) -> Bool {
  @on_day_of(hour) is some(line) and night.load(hour) >= line
}
