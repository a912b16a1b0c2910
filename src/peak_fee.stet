// The monthly fee, for the peaks that a night has or could have.
import time { YearMonth }
import ./night { Hour, Night }
import ./night_peaks { DailyPeaks, daily_peaks, readings_with }
import ./peaks { Reading, counted_peaks }
import ./tariff { Tariff }
import ./units { Fee, Kroner, MeteredKw }

pub data MonthlyFee { month: YearMonth, counted: List<Reading>, step: Size, fee: Fee }

// This rounds down, so that it never shows a line that the average hasn't reached.
pub fn MonthlyFee.average(self) -> MeteredKw {
  @counted.sum(reading => reading.peak).div(@counted.size, :down)
}

// Returns the fee for each month that the night touches, with the grid as it stands.
pub fn current_fees(night: Night) -> List<MonthlyFee> {
  // Each of those months is charged once.
  claim result.size
    == if night.evening.year_month() == night.morning().year_month() { 1 } else { 2 }
  claim result[0].month == night.evening.year_month()
  claim result[result.size - 1].month == night.morning().year_month()

  // Its fee is that of the step for at most three peaks, which are all on different days.
  claim every monthly in result {
    1 <= monthly.counted.size <= 3
      and monthly.step == night.tariff.step_for(monthly.counted.map(reading => reading.peak))
      and monthly.fee == night.tariff.steps[monthly.step].fee
      and every i in 0..monthly.counted.size {
        every j in 0..i { monthly.counted[i].day != monthly.counted[j].day }
      }
  }

  // Each of those is one that its day has without this night, or is in the grid on that day.
  claim every monthly in result {
    every reading in monthly.counted {
      reading.day.year_month() == monthly.month
        and (night.past_peaks.has(reading) or is_in_grid(night, reading))
    }
  }

  // Nothing that's higher has been left out.
  claim every monthly in result {
    every reading in night.past_peaks { monthly.allows_for(reading.day, reading.peak.units) }
  }

  claim every monthly in result {
    every hour in night.hours {
      monthly.allows_for(date_of(night, hour), night.load(hour).units * 10)
    }
  }

  monthly_fees(night, daily_peaks(night))
}

spec fn date_of(night: Night, hour: Hour) -> time.Date {
  if hour.clock >= 12 { night.evening } else { night.morning() }
}

spec fn is_in_grid(night: Night, reading: Reading) -> Bool {
  (reading.peak == 0 and (reading.day == night.evening or reading.day == night.morning()))
    or any hour in night.hours {
      date_of(night, hour) == reading.day and night.load(hour).units * 10 == reading.peak.units
    }
}

// Whether a use is outside the month, or no higher than its day's counted peak or than all three.
pub spec fn MonthlyFee.allows_for(self, day: time.Date, hundredths: Int) -> Bool {
  day.year_month() != @month
    or @counted.any(counted => counted.day == day and counted.peak.units >= hundredths)
    or (@counted.size == 3 and @counted.all(counted => counted.peak.units >= hundredths))
}

// Returns the fee for the night's month if it had these peaks, and for the next month too if that
// begins at midnight.
pub fn monthly_fees(night: Night, tonight: DailyPeaks) -> List<MonthlyFee> {
  readings = readings_with(night, tonight)
  var months: List<YearMonth> = [night.evening.year_month(), night.morning().year_month()]
  months.dedup()
  months.map(month => monthly_fee(night.tariff, readings, month))
}

pub fn monthly_fee(tariff: Tariff, readings: [Reading], month: YearMonth) -> MonthlyFee {
  // The fee is that of the step for the peaks that count, and those are all on different days.
  claim result.month == month and result.counted == counted_peaks(readings, month)
  claim result.fee == tariff.steps[tariff.step_for(result.counted.map(reading => reading.peak))].fee
  claim every i in 0..result.counted.size {
    every j in 0..i { result.counted[i].day != result.counted[j].day }
  }

  counted = counted_peaks(readings, month)
  step = tariff.step_for(counted.map(reading => reading.peak))
  MonthlyFee { month, counted, step, fee: tariff.steps[step].fee }
}

pub fn total_fee(night: Night, tonight: DailyPeaks) -> Kroner {
  claim never panics

  monthly_fees(night, tonight).sum(monthly => monthly.fee)
}

// The planner's bounds and the step lines both rely on this.
pub proof fn higher_peaks_never_cost_less(night: Night, low: DailyPeaks, high: DailyPeaks) {
  require low.evening <= high.evening and low.morning <= high.morning

  claim total_fee(night, low) <= total_fee(night, high)

  less = readings_with(night, low)
  more = readings_with(night, high)
  higher_readings_never_step_down(night.tariff, less, more, night.evening.year_month())
  higher_readings_never_step_down(night.tariff, less, more, night.morning().year_month())
}

// Higher readings on the same days never give a month a lower step, or a lower fee.
pub proof fn higher_readings_never_step_down(
  rates: Tariff,
  low: [Reading],
  high: [Reading],
  month: YearMonth,
) {
  require peaks.is_no_higher(low, high)
  require low.any(reading => reading.is_in(month))

  claim monthly_fee(rates, low, month).step <= monthly_fee(rates, high, month).step
  claim monthly_fee(rates, low, month).fee <= monthly_fee(rates, high, month).fee

  // The peaks that count add up to at least as much, and the fee only goes by their average.
  peaks.higher_readings_count_for_more(low, high, month)
  tariff.using_less_never_costs_more(
    rates,
    counted_peaks(low, month).map(reading => reading.peak),
    counted_peaks(high, month).map(reading => reading.peak),
  )
}
