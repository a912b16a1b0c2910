// What aiming for a step means for each of a night's months: the step that it can still end in, and
// the ceiling that keeps it there.
import time { Date, YearMonth }
import ./calendar
import ./night { Hour, Night }
import ./night_peaks { DailyPeaks, idle_peaks, readings_with }
import ./peak_fee
import ./peaks { Reading }
import ./search
import ./units { Kw, Load, MeteredKw, Peak }

// A total that a day can reach. No day has a peak above 999.99 kW.
pub type Total = Kw where 0 <= it <= 999.9

// `step` is higher than the one that's aimed for if the month has lost that. The top step has no
// ceiling.
pub data Aim { month: YearMonth, step: Size, ceiling: Total? }

// These are the same unless a month ends at midnight.
pub data Aims { evening: Aim, morning: Aim }

pub fn Aims.on_day_of(self, hour: Hour) -> Aim {
  if hour.is_morning() { @morning } else { @evening }
}

pub fn Aims.by_month(self) -> List<Aim> {
  if @evening.month == @morning.month { [@evening] } else { [@evening, @morning] }
}

// Returns how far a load passes the ceiling, or 0.
pub fn Aim.excess(self, load: Load) -> Kw {
  if @ceiling is some(ceiling) and load > ceiling { load - ceiling } else { 0 }
}

// Returns the months' aims, if the family has set one.
pub fn aims(night: Night) -> Aims? {
  claim (result is none) == (night.tariff.aim is none)

  aiming_for(night, try night.tariff.aimed_step())
}

pub fn aiming_for(night: Night, wanted: Size) -> Aims {
  Aims {
    evening: month_aim(night, night.evening.year_month(), wanted),
    morning: month_aim(night, night.morning().year_month(), wanted),
  }
}

fn month_aim(night: Night, month: YearMonth, wanted: Size) -> Aim {
  // It's the step that's wanted, unless even days with no use would end the month above that.
  claim result.step == max(wanted, final_step(night, idle_peaks(night), month, 0))
  claim (result.ceiling is none) == (result.step == night.tariff.steps.size - 1)

  // The ceiling leaves the margin free below the room.
  claim result.month == month
  claim if result.ceiling is some(ceiling) {
    ceiling == max(room(night, month, result.step) - night.home.margin, 0)
  }

  step = max(wanted, final_step(night, idle_peaks(night), month, 0))
  if step + 1 == night.tariff.steps.size { return Aim { month, step, ceiling: none } }
  Aim { month, step, ceiling: max(room(night, month, step) - night.home.margin, 0) }
}

fn room(night: Night, month: YearMonth, step: Size) -> Total {
  // It's safe, and 0.1 kW more wouldn't be.
  claim result == 0 or final_step(night, idle_peaks(night), month, result) <= step
  claim result == 999.9 or final_step(night, idle_peaks(night), month, result + 0.1) > step

  idle = idle_peaks(night)
  too_high = search.lowest_where(0.1, 999.9, total => final_step(night, idle, month, total) > step)
    else return 999.9
  too_high - 0.1
}

// If no remaining day's peak passes the ceiling, the month ends in its aim or lower. `to_come` has
// whatever peaks those days turn out to have.
pub proof fn the_ceiling_keeps_the_aim(night: Night, wanted: Size, aim: Aim, to_come: [Reading]) {
  require night.touches(aim.month) and aim == month_aim(night, aim.month, wanted)
  require to_come.size == remaining_days(night, aim.month).size
  require every at, day in remaining_days(night, aim.month) {
    to_come[at].day == day
      and (if aim.ceiling is some(ceiling) { to_come[at].peak.units <= ceiling.units * 10 })
  }

  claim step_with(night, idle_peaks(night), aim.month, to_come) <= aim.step

  ceiling = aim.ceiling else return
  idle = idle_peaks(night)
  total = room(night, aim.month, aim.step)
  prove ceiling <= total
  prove final_step(night, idle, aim.month, total) <= aim.step
  prove peaks.is_no_higher(to_come, reaching(night, aim.month, total))
  higher_days_never_step_down(night, idle, aim.month, to_come, reaching(night, aim.month, total))
}

proof fn higher_days_never_step_down(
  night: Night,
  tonight: DailyPeaks,
  month: YearMonth,
  low: [Reading],
  high: [Reading],
) {
  require night.touches(month) and peaks.is_no_higher(low, high) and low.size <= 31

  claim step_with(night, tonight, month, low) <= step_with(night, tonight, month, high)

  so_far = readings_with(night, tonight)
  peak_fee.higher_readings_never_step_down(night.tariff, so_far + low, so_far + high, month)
}

// Whether either month's aim would be lost if the night had these peaks.
pub fn Aims.are_lost_by(self, night: Night, tonight: DailyPeaks) -> Bool {
  @by_month().any(aim => final_step(night, tonight, aim.month, 0) > aim.step)
}

// Returns the step that a month ends in if the night has these peaks, and every remaining day
// reaches `total`. A day with a higher peak keeps it.
fn final_step(night: Night, tonight: DailyPeaks, month: YearMonth, total: Total) -> Size {
  step_with(night, tonight, month, reaching(night, month, total))
}

fn step_with(night: Night, tonight: DailyPeaks, month: YearMonth, to_come: [Reading]) -> Size {
  peak_fee.monthly_fee(night.tariff, readings_with(night, tonight) + to_come, month).step
}

fn reaching(night: Night, month: YearMonth, total: Total) -> List<Reading> {
  peak: Peak = MeteredKw.units(total.units * 10)
  remaining_days(night, month).map(day => Reading { day, peak })
}

fn remaining_days(night: Night, month: YearMonth) -> List<Date> {
  claim every day: Date {
    result.has(day) == (day.year_month() == month and day >= night.evening)
  }

  calendar.days_of(month).filter(day => day >= night.evening)
}
