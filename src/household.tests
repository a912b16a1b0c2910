import random
import ./drawn
import ./helpers { at, evening }
import ./model
import ./night_peaks

fn with_hour(take household: Household, date: Str, clock: time.Hour, usage: Usage) -> Household {
  var schedule = household.night(evening(date)).schedule()
  schedule[at(clock)] = usage
  household.set_schedule(evening(date), schedule)
  household
}

test "a new night has the latest habits by the clock, but no charging and no prices" {
  var household =
    with_hour(Household.new(), "2027-03-20", 5, Usage { other: 2, car: 7, heater: true })
  household = with_hour(household, "2027-03-01", 5, Usage { other: 3 })
  night = household.night(evening(each("2027-03-21", "2027-03-27", "2027-10-30")))
  expect night.hours.first_where(hour => hour.clock == 5)?.usage == Usage { other: 2, heater: true }
  expect night.hours.all(hour => hour.price is none)
  expect household.night(evening("2027-02-28")).schedule().all(usage => usage == first_guess)
}

fn dishwasher_hours(household: Household, date: Str) -> List<Int> {
  household.night(evening(date)).hours
    .filter(hour => hour.usage.dishwasher)
    .map(hour => Int(hour.clock))
}

test "a two-hour wash still gets two hours when the clocks change, and the night after" {
  washing = Usage { dishwasher: true }
  spring = with_hour(with_hour(Household.new(), "2027-03-26", 1, washing), "2027-03-26", 2, washing)
  expect dishwasher_hours(spring, "2027-03-27") == [1, 3]
  expect dishwasher_hours(spring, "2027-10-30") == [1, 2]

  autumn = with_hour(with_hour(Household.new(), "2027-10-30", 1, washing), "2027-10-30", 2, washing)
  expect dishwasher_hours(autumn, "2027-10-31") == [1, 2]
}

fn count_runs(is_on: [Bool]) -> Int { is_on.chunks_by(on => on).count(run => run[0]) }

test "a new night gives each appliance the latest night's running time, with no new pause" (
  seed: Int,
) {
  var rng = random.new(seed)
  dates = ["2027-03-26", "2027-03-27", "2027-03-28", "2027-10-30", "2027-10-31", "2028-03-25"].map(
    date => evening(date)
  )
  latest = each(0..5)

  // Older nights have other habits, which mustn't show through.
  var household = Household.new()
  for date in dates[..=latest] {
    busy = F64(drawn.one_of(edit rng, [20, 50, 90, 100])) / 100
    household.set_schedule(date, model.hours(date).map(_ => Usage {
      other: units.Kw.units(rng.below(50)),
      heater: rng.chance(busy),
      dishwasher: rng.chance(0.3),
    }))
  }

  clocks = model.hours(dates[latest]).map(hour => hour.clock)
  entered = model.schedule(household, dates[latest])
  for date in dates[latest + 1..] {
    hours = household.night(date).hours
    for hour in hours {
      same_time = clocks.find_last_where(clock => clock == hour.clock) else at(1)
      expect hour.usage.other == entered[same_time].other
    }

    for appliance in [home.Appliance.heater, :dishwasher] {
      before = entered.map(usage => household.home.power_of(appliance, usage) > 0)
      after = hours.map(hour => household.home.power_of(appliance, hour.usage) > 0)
      time = if before.has(false) { min(before.count(on => on), hours.size) } else { hours.size }
      expect after.count(on => on) == time and count_runs(after) <= count_runs(before)

      // No hour moves further than the clocks have, and none moves if it needn't.
      shift = (after.size - before.size).abs()
      for position in 0..min(before.size, after.size) {
        gained = after[..=position].count(on => on) - before[..=position].count(on => on)
        expect gained.abs() <= shift
      }

      if not before[at(1)..=at(3)].has(true) {
        expect after[..at(1)] == before[..at(1)] and after.last_items(8) == before.last_items(8)
      }
    }
  }
}

test "the last charging is in the latest earlier night that has any, whenever that was entered" {
  charging = Usage { car: 3 }
  var household = with_hour(Household.new(), "2027-03-10", 12, charging)
  household = with_hour(household, "2027-03-09", 11, charging)
  household = with_hour(household, "2026-03-20", 2, charging)
  household = with_hour(household, "2027-03-12", 2, Usage { heater: true })
  (tonight, found) = each(
    ("2027-03-14", some("2027-03-10")),
    ("2027-03-11", some("2027-03-10")),
    ("2027-03-10", some("2027-03-09")),
    ("2027-03-09", some("2026-03-20")),
    ("2026-03-20", none),
  )
  expect household.last_charged_before(household.night(evening(tonight)))?.evening
    == found.map(date => evening(date))
}

test "a night has the peaks of the months that it touches" {
  var household = Household.new()
  for date in ["2026-01-05", "2027-01-05", "2027-02-01"] { household.peaks[evening(date)] = 4 }
  expect household.night(evening("2027-01-30")).past_peaks.size == 1
  expect household.night(evening("2027-01-31")).past_peaks.size == 2
}

test "the fee for what was entered matches the model's, on any night" (seed: Int) {
  drawn.Family { household, evening: date } = drawn.family(seed)
  night = household.night(date)
  hours = model.hours(date)
  expect night.hours.map(hour => night.day_of(hour)) == hours.map(hour => hour.day)
  expect peak_fee.current_fees(night).map(monthly => monthly.fee) == model.fees(
    household,
    model.peaks_without(household, date),
    hours,
    model.loads(household, date),
  )
}

test "an average is compared with a step in hundredths, with each peak on its own day" {
  (today, tomorrow) =
    each(("2027-06-14", "2027-06-15"), ("2027-03-27", "2027-03-28"), ("2028-02-28", "2028-02-29"))
  date = evening(today)
  var household = Household.new()
  household.set_schedule(date, model.hours(date).map(hour => Usage {
    other: if hour.clock == 23 { 4 } else if hour.clock == 0 { 6 } else { 0 },
  }))

  // Tomorrow's entry is lower than its hour in the grid, so it adds nothing.
  household.peaks[evening(tomorrow)] = 5.99
  (third, fee) = each((Peak(4.99), 210), (Peak(5), 350))
  household.peaks[date.with_day(1)] = third
  night = household.night(date)
  expect peak_fee.total_fee(night, night_peaks.daily_peaks(night)) == units.Kroner(fee)
}
