// What aiming for a step means for each of a night's months: the step that it can still end in, and
// the ceiling that keeps it there.
import time { Date, YearMonth }
import ./bill { DailyPeaks }
import ./calendar
import ./night { Hour, Night }
import ./peaks { Reading }
import ./units { Kw, Load, MeteredKw, Peak }

// A total that a day can reach. No day has a peak above 999.99 kW.
pub type Total = Kw where 0 <= it <= 999.9

// `step` is higher than the one that's aimed for if the month has lost that. The top step has no
// ceiling.
pub data Aim { month: YearMonth, step: Size, ceiling: Total? }

// These are the same unless a month ends at midnight.
pub data Aims { evening: Aim, morning: Aim }

pub fn Aims.on_day_of(self, hour: Hour) -> Aim {
  if hour.is_morning() { @morning } else { @evening }
}

pub fn Aims.by_month(self) -> List<Aim> {
  if @evening.month == @morning.month { [@evening] } else { [@evening, @morning] }
}

// Returns how far a load passes the ceiling, or 0.
pub fn Aim.excess(self, load: Load) -> Kw {
  if @ceiling is some(ceiling) and load > ceiling { load - ceiling } else { 0 }
}

// Returns the months' aims, if the family has set one.
pub fn aims(night: Night) -> Aims? { aiming_for(night, try night.tariff.aimed_step()) }

pub fn aiming_for(night: Night, wanted: Size) -> Aims {
  Aims {
    evening: month_aim(night, night.evening.year_month(), wanted),
    morning: month_aim(night, night.morning().year_month(), wanted),
  }
}

fn month_aim(night: Night, month: YearMonth, wanted: Size) -> Aim {
  idle = bill.idle_peaks(night)
  step = max(wanted, final_step(night, idle, month, 0))
  if step + 1 == night.tariff.steps.size { return Aim { month, step, ceiling: none } }

  room = highest_total_where(total => final_step(night, idle, month, total) <= step)
  Aim { month, step, ceiling: max(room - night.home.margin, 0) }
}

// Whether either month's aim would be lost if the night had these peaks.
pub fn Aims.are_lost_by(self, night: Night, tonight: DailyPeaks) -> Bool {
  @by_month().any(aim => final_step(night, tonight, aim.month, 0) > aim.step)
}

// Returns the step that a month ends in if the night has these peaks, and every remaining day
// reaches `total`. A day with a higher peak keeps it.
fn final_step(night: Night, tonight: DailyPeaks, month: YearMonth, total: Total) -> Size {
  peak: Peak = MeteredKw.units(total.units * 10)
  to_come = remaining_days(night, month).map(day => Reading { day, peak })
  bill.monthly_fee(night.tariff, bill.readings_with(night, tonight) + to_come, month).step
}

fn remaining_days(night: Night, month: YearMonth) -> List<Date> {
  calendar.days_of(month).filter(day => day >= night.evening)
}

// A total of 0 has to fit.
fn highest_total_where(fits: fn(Total) -> Bool) -> Total {
  var fitting = 0, too_high = 10_000
  while too_high - fitting > 1 {
    middle = (fitting + too_high) / 2
    if fits(Kw.units(middle)) { fitting = middle } else { too_high = middle }
  }

  Kw.units(fitting)
}
