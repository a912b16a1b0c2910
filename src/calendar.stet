// Norwegian clock time. A night runs from noon to noon, and is known by the date of its evening.
import time { Date, YearMonth }
import zone

pub type Evening = Date where 2000 <= it.year <= 9998, "must be in the years 2000 to 9998"

pub const noon = 12

const norway = zone.parse_posix("CET-1CEST,M3.5.0,M10.5.0/3") else panic("that's a valid zone")

// One hour of a night. When the clocks go back, two of them have the same `clock`.
pub data ClockHour { start: Moment, clock: time.Hour }

// Returns the night's hours. There are 23 or 25 of them if the clocks change.
pub fn hours_of(evening: Evening) -> List<ClockHour> {
  var hours = List<ClockHour>(), start = noon_on(evening)
  end = noon_on(morning_after(evening))
  while start < end {
    hours.push(ClockHour { start, clock: clock_at(start) })
    start += 1h
  }

  hours
}

// Returns every day of the months that a night touches.
pub fn days_around(evening: Evening) -> List<Date> {
  claim every day: Date {
    result.has(day)
      == (day.year_month() == evening.year_month()
        or day.year_month() == morning_after(evening).year_month())
  }

  morning = morning_after(evening)
  if morning.year_month() == evening.year_month() { return days_of(evening.year_month()) }
  days_of(evening.year_month()) + days_of(morning.year_month())
}

pub fn days_of(month: YearMonth) -> List<Date> {
  claim result.size <= 31
  claim every day: Date { result.has(day) == (day.year_month() == month) }

  month.first_day().through(month.last_day())
}

// Returns when each of a day's hours starts, from midnight to midnight.
pub fn hours_on(day: Date) -> List<Moment> {
  midnight = norway.start_of_day(day)
  next = norway.start_of_day(day.plus_days(1) else panic("no night is near the last date"))
  List.filled_by((next - midnight).seconds() / 3600, hour => midnight + 1h * hour)
}

pub fn clock_at(moment: Moment) -> time.Hour { norway.to_local(moment).time.hour }

fn noon_on(date: Date) -> Moment {
  wall = zone.LocalTime { date, time: time.TimeOfDay { hour: noon, minute: 0, second: 0, ms: 0 } }
  :unique(moment) = norway.to_moment(wall) else panic("the clocks only change at night")
  moment
}

pub fn morning_after(evening: Evening) -> Date {
  claim result.day_number() == evening.day_number() + 1

  evening.plus_days(1) else panic("an Evening is never the last date")
}

// Returns the night that ends with the next departure.
pub fn coming_night(now: Moment, departure: time.Hour) -> Evening? {
  wall = norway.to_local(now)
  Evening.of(if wall.time.hour < departure { try wall.date.plus_days(-1) } else { wall.date })
}

pub fn night_of(moment: Moment) -> Evening? { coming_night(moment, departure: noon) }

// Returns a time such as "23:00". One that the clock shows twice also says which it is.
pub fn time_name(moment: Moment) -> Text {
  clock = norway.format("%H:%M", moment)
  :ambiguous(first, _) = norway.to_moment(norway.to_local(moment)) else return clock
  if moment == first { "{clock} summer time" } else { "{clock} winter time" }
}

pub fn day_and_time(moment: Moment) -> Text { "{norway.format("%a", moment)} {time_name(moment)}" }

pub fn day_name(date: Date) -> Text { zone.format("%a %-d %b", date.start_of_day()) }

pub fn month_name(month: YearMonth) -> Text { zone.format("%B", month.first_day().start_of_day()) }

pub fn night_name(evening: Evening) -> Text {
  morning = morning_after(evening)
  "{day_name(evening)} to {day_name(morning)} {morning.year}"
}
