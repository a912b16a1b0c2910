import ./helpers { at, evening }

fn with_hour(take household: Household, date: Str, clock: time.Hour, usage: Usage) -> Household {
  var schedule = household.night(evening(date)).schedule()
  schedule[at(clock)] = usage
  household.set_schedule(evening(date), schedule)
  household
}

test "a new night has the latest habits by the clock, but no charging and no prices" {
  var household =
    with_hour(Household.new(), "2027-03-20", 5, Usage { other: 2, car: 7, heater: true })
  household = with_hour(household, "2027-03-01", 5, Usage { other: 3 })
  night = household.night(evening(each("2027-03-21", "2027-03-27", "2027-10-30")))
  expect night.hours.first_where(hour => hour.clock == 5)?.usage == Usage { other: 2, heater: true }
  expect night.hours.all(hour => hour.price is none)
  expect household.night(evening("2027-02-28")).schedule().all(usage => usage == first_guess)
}

test "a night has the peaks of the months that it touches" {
  var household = Household.new()
  for date in ["2026-01-05", "2027-01-05", "2027-02-01"] { household.peaks[evening(date)] = 4 }
  expect household.night(evening("2027-01-30")).past_peaks.size == 1
  expect household.night(evening("2027-01-31")).past_peaks.size == 2
}
