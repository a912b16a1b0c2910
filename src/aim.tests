import random
import ./drawn
import ./helpers { at, quiet_night }
import ./model
import ./home
import ./tariff

// A quiet night in which 2–5 kW is the aim.
fn aiming_night(date: Str, past_peaks: List<Peak>) -> Night {
  var night = quiet_night(date, past_peaks)
  night.tariff.aim = 2
  night
}

// Returns each month's step and ceiling.
fn outlook(night: Night) -> List<(Size, Total?)> {
  (aims(night) else return []).by_month().map(aim => (aim.step, aim.ceiling))
}

test "the month's last days have more room, and the next month has its own" {
  peaks: List<Peak> = [4.61, 4.38, 4.22]
  expect outlook(aiming_night("2027-01-29", peaks)) == [(1, 4.9)]
  expect outlook(aiming_night("2027-01-30", peaks)) == [(1, 5.1)]
  expect outlook(aiming_night("2027-01-31", peaks)) == [(1, 6.0), (1, 4.9)]
  expect outlook(quiet_night("2027-01-31", peaks)) == []
}

test "the ceiling allows for this night's other use, but not for its appliances" {
  var night = aiming_night("2027-01-08", [])
  night.hours[at(2)].usage = home.Usage { other: 1, car: 7.4, heater: true, dishwasher: true }
  expect outlook(night) == [(1, 4.9)]

  // The days to come will bring the average of 9 and 1 down, so the aim isn't lost.
  night.hours[at(2)].usage.other = 9
  expect outlook(night) == [(1, 2.9)]
}

test "an aim is lost once the average is on the next step's line" {
  expect outlook(aiming_night("2027-01-08", [6, 5, 3.99])) == [(1, 3.9)]
  expect outlook(aiming_night("2027-01-08", [6, 5, 4])) == [(2, 9.9)]
  expect outlook(aiming_night("2027-01-31", [25, 25, 25])) == [(6, none), (1, 4.9)]
}

test "the margin lowers the ceiling, but not below 0, and never loses the aim" {
  var night = aiming_night("2027-01-08", [])
  night.home.margin = 0.5
  expect outlook(night) == [(1, 4.4)]

  night.home.margin = 9.9
  expect outlook(night) == [(1, 0)]
}

test "a ceiling may be above any load, up to the highest peak that a day can have" {
  var night = aiming_night("2027-01-31", [0, 0])
  night.tariff = tariff.Tariff {
    steps: [tariff.Step { from: 0, fee: 0 }, tariff.Step { from: 999.99, fee: 1 }],
    aim: 0,
  }

  expect outlook(night) == [(0, 999.9), (0, 999.9)]
}

test "each month's aim and ceiling are the model's" (seed: Int) {
  drawn.Family { household, evening } = drawn.aiming_family(seed)
  expect outlook(household.night(evening)).map(((step, ceiling)) => (step, ceiling?.units))
    == model.aims(household, evening).map(aim => (aim.step, aim.ceiling))
}

test "a month whose remaining days keep under the ceiling is billed in its aim or lower" (
  seed: Int,
) {
  drawn.Family { household, evening } = drawn.aiming_family(seed)
  var rng = random.stream(seed, 1)
  night = household.night(evening)
  for aim in (aims(night) else panic("it has an aim")).by_month() {
    ceiling = aim.ceiling else continue
    var ended = copy household
    for day in aim.month.first_day().through(aim.month.last_day()).filter(day => day >= evening) {
      below = drawn.one_of(edit rng, [0, 0, rng.below(ceiling.units * 10 + 1)])
      ended.peaks[day] = MeteredKw.units(ceiling.units * 10 - below)
    }

    // A night with no use at all shows the bill as the other days leave it.
    last = aim.month.last_day()
    ended.set_schedule(last, model.hours(last).map(_ => home.Usage {}))
    expect peak_fee.current_fees(ended.night(last))[0].step <= aim.step
  }
}
