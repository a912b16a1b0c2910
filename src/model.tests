// The spec's clock, fee and aim, written plainly for the tests to compare against. It reads a
// household's entries directly, and calls none of the program's rules. A load is in tenths of a kW.
import time { Date }
import ./home { Home, Usage }
import ./household { Household }
import ./units { Kroner }

// An hour as a clock in Norway shows it.
pub data WallHour { start: Moment, day: Date, clock: Int }

pub fn last_sunday(year: Int, month: Int) -> Date {
  last_week = List.filled_by(7, back => Date.of(year, month, 31 - back) else panic("too short"))
  last_week.first_where(day => day.day_number().floor_mod(7) == 3)  // 4 January 1970 was a Sunday.
    else panic("every week has a Sunday")
}

// Summer time runs from 01:00 UTC on the last Sunday of March to the same in October.
pub fn is_summer(moment: Moment) -> Bool {
  year = time.date(moment).year
  last_sunday(year, 3).start_of_day() + 1h <= moment < last_sunday(year, 10).start_of_day() + 1h
}

pub fn wall_hour(start: Moment) -> WallHour {
  wall = start + if is_summer(start) { 2h } else { 1h }
  WallHour { start, day: time.date(wall), clock: time.time_of_day(wall).hour }
}

// Returns a time such as "23:00", or "02:00 winter time" if the clock shows it twice.
pub fn time_name(start: Moment) -> Text {
  hour = wall_hour(start)
  name = "{hour.clock.zero_pad(2)}:00"
  if hour.clock != 2 or hour.day != last_sunday(hour.day.year, 10) { return name }
  if is_summer(start) { "{name} summer time" } else { "{name} winter time" }
}

// Returns the hours from noon on that date to the next noon.
pub fn hours(evening: Date) -> List<WallHour> {
  List
    .filled_by(26, after => wall_hour(evening.start_of_day() + 1h * (10 + after)))
    .filter(hour => (hour.day == evening) == (hour.clock >= 12))
}

// Returns what was entered for a night, all of whose hours have been stored.
pub fn schedule(household: Household, evening: Date) -> List<Usage> {
  hours(evening).map(hour => household.usage.get(hour.start) else panic("that hour isn't stored"))
}

pub fn load(house: Home, usage: Usage) -> Int {
  usage.other.units
    + usage.car.units
    + (if usage.heater { house.heater.power.units } else { 0 })
    + (if usage.dishwasher { house.dishwasher.power.units } else { 0 })
}

pub fn loads(household: Household, evening: Date) -> List<Int> {
  schedule(household, evening).map(usage => load(household.home, usage))
}

// Whether the car is there for this hour.
pub fn is_plugged_in(house: Home, hour: WallHour) -> Bool {
  stay = house.car.stay
  if stay.arrival >= 12 {
    hour.clock >= stay.arrival or hour.clock < stay.departure
  } else {
    stay.arrival <= hour.clock < stay.departure
  }
}

// Returns what the charger really gives in an hour.
pub fn given(house: Home, usage: Usage) -> Int {
  charger = house.car.charger
  if usage.car < charger.lowest { return 0 }
  if usage.car > charger.highest { charger.highest.units } else { usage.car.units }
}

// Returns what the car gets while it's there.
pub fn charged(house: Home, night: [WallHour], usage: [Usage]) -> Int {
  var total = 0
  for at, hour in night {
    if is_plugged_in(house, hour) { total += given(house, usage[at]) }
  }

  total
}

// Returns each day's peak without one night, in hundredths of a kW.
pub fn peaks_without(household: Household, evening: Date) -> Map<Date, Int> {
  left_out = hours(evening)
  var peak_by_day = Map<Date, Int>()
  for start, usage in household.usage {
    hour = wall_hour(start)
    if left_out.has(hour) { continue }
    peak_by_day[hour.day] = max(peak_by_day.get(hour.day) else 0, load(household.home, usage) * 10)
  }

  for day, peak in household.peaks { peak_by_day[day] = peak.units }
  peak_by_day
}

// Returns the fee for each month that the hours touch, if they had these loads. `others` has the
// peaks without them.
pub fn fees(
  household: Household,
  others: Map<Date, Int>,
  night: [WallHour],
  night_loads: [Int],
) -> List<Kroner> {
  fees_from(household, peaks_with(others, night, night_loads), night)
    .map(fee => fee else panic("its hours give it a peak"))
}

// Returns each day's peak once the night's hours are counted, with these loads.
pub fn peaks_with(others: Map<Date, Int>, night: [WallHour], night_loads: [Int]) -> Map<Date, Int> {
  var peak_by_day = copy others
  for at, hour in night {
    peak_by_day[hour.day] = max(peak_by_day.get(hour.day) else 0, night_loads[at] * 10)
  }

  peak_by_day
}

// Returns the fee that these peaks give each month that the hours touch, if it has any of them.
pub fn fees_from(
  household: Household,
  peak_by_day: Map<Date, Int>,
  night: [WallHour],
) -> List<Kroner?> {
  night.chunks_by(hour => hour.day.month).map(part => {
    peaks = peak_by_day.filter_map((day, peak) => if day.with_day(1) == part[0].day.with_day(1) {
      peak
    } else {
      none
    })

    if peaks.is_empty() { none } else { fee_for(household, peaks.sorted().last_items(3)) }
  })
}

fn fee_for(household: Household, highest: [Int]) -> Kroner {
  var fee: Kroner = 0
  for step in household.tariff.steps {
    if highest.sum() / highest.size >= step.from.units { fee = step.fee }
  }

  fee
}

// A month is known by its first day, and a step by its position.
pub data MonthAim { first_day: Date, step: Size, ceiling: Int? }

// Returns the aim of each month that the night touches, or nothing if no aim is set.
pub fn aims(household: Household, evening: Date) -> List<MonthAim> {
  steps = household.tariff.steps
  wanted = steps.find_where(step => household.tariff.aim == step.from) else return []
  night = hours(evening)
  idle = schedule(household, evening).map(usage => usage.other.units)
  peak_by_day = peaks_with(peaks_without(household, evening), night, idle)
  night.chunks_by(hour => hour.day.month).map(part => {
    first_day = part[0].day.with_day(1)
    var step = wanted, room = 0
    while last_step(household, peak_by_day, evening, first_day, 0) > step { step += 1 }
    if step == steps.size - 1 { return MonthAim { first_day, step, ceiling: none } }

    while last_step(household, peak_by_day, evening, first_day, room + 1) <= step { room += 1 }
    MonthAim { first_day, step, ceiling: max(room - household.home.margin.units, 0) }
  })
}

pub fn ceiling_at(month_aims: [MonthAim], hour: WallHour) -> Int? {
  month_aims.first_where(aim => aim.first_day == hour.day.with_day(1))?.ceiling
}

// Returns the step that a month ends in, if each of its days from `evening` on reaches `total`.
pub fn last_step(
  household: Household,
  peak_by_day: Map<Date, Int>,
  evening: Date,
  first_day: Date,
  total: Int,
) -> Int {
  var peaks = List<Int>()
  for number in 1..=31 {
    day = Date.of(first_day.year, first_day.month, number) else break
    if day >= evening {
      peaks.push(max(peak_by_day.get(day) else 0, total * 10))
    } else if peak_by_day.get(day) is some(peak) {
      peaks.push(peak)
    }
  }

  peaks.sort()
  highest = peaks.last_items(3)
  household.tariff.steps.count(step => highest.sum() / highest.size >= step.from.units) - 1
}
