import ./helpers { at, moment, quiet_night }

const early = Moment.epoch()

fn planned(night: Night, now: Moment = early) -> Night {
  night.with_schedule(propose(night, now, aim.aims(night)))
}

fn hours_when(night: Night, is_on: fn(Usage) -> Bool) -> List<Int> {
  night.hours.filter(hour => is_on(hour.usage)).map(hour => Int(hour.clock))
}

fn car_hours(night: Night) -> List<Int> { hours_when(night, usage => usage.car > 0) }

test "a plan stays below the step, unless the cheap hours save more than the step costs" {
  var night = quiet_night(past_peaks: [4.6, 4.4, 4.1])
  for clock in [2, 3, 4] { night.hours[at(clock)].price = 10 }
  expect bill.added_fee(planned(night)) == 0 and planned(night).charged() == 20
  expect planned(night).hours[at(3)].usage.car == 4.9

  for edit hour in night.hours {
    if hour.price == some(100) { hour.price = 3000 }
  }

  expect bill.added_fee(planned(night)) == 140 and car_hours(planned(night)) == [2, 3, 4]
}

test "a plan goes up a step before it leaves the car short" {
  var night = quiet_night(past_peaks: [4.6, 4.4, 4.1])
  night.home.car.need = 80
  expect planned(night).shortfall() == 0 and bill.added_fee(planned(night)) == 140
}

test "a car that can't be charged in time gets all that the fuse allows" {
  var night = quiet_night()
  night.home.fuse = 5
  night.home.car.stay = home.Stay { arrival: 4, departure: 7 }
  night.hours[at(5)].usage.dishwasher = true
  expect planned(night).shortfall() == 9.2
}

test "the water heater moves to cheaper hours, unless it's continuous" {
  var night = quiet_night(past_peaks: [9, 9, 9])
  for clock in [18, 19] { night.hours[at(clock)].usage.heater = true }
  expect hours_when(planned(night), usage => usage.heater) == [18, 19]

  for clock in [1, 4] { night.hours[at(clock)].price = 10 }
  expect hours_when(planned(night), usage => usage.heater) == [1, 4]

  night.home.heater.is_continuous = true
  expect hours_when(planned(night), usage => usage.heater) == [18, 19]
}

test "a continuous car charges straight through a dear hour" {
  var night = quiet_night(past_peaks: [9, 9, 9])
  night.home.car.need = 14.8
  for clock in [1, 3] { night.hours[at(clock)].price = 10 }
  expect car_hours(planned(night)) == [1, 3]

  night.home.car.is_continuous = true
  expect car_hours(planned(night)) == [1, 2, 3]
}

test "hours that have begun are kept, and their charge counts" {
  var night = quiet_night()
  night.hours[at(4)].usage.car = 3
  late = planned(night, moment("2027-01-09T04:30:00+01:00"))
  expect car_hours(late) == [4, 5, 6] and late.shortfall() == 2.2
  expect planned(night, moment("2027-01-09T06:30:00+01:00")) == night
  expect planned(night, moment("2027-01-09T07:00:00+01:00")) == planned(night)
}

test "a continuous car that's already charging isn't paused for a cheaper hour" {
  var night = quiet_night(past_peaks: [9, 9, 9])
  night.home.car = home.Car { ..night.home.car, need: 10, is_continuous: true }
  night.hours[at(20)].usage.car = 7.4
  night.hours[at(5)].price = 1
  expect car_hours(planned(night, moment("2027-01-08T20:30:00+01:00"))) == [20, 21]
}

test "the nights when the clocks change have an hour less or more to charge in" {
  for (date, hours) in [("2027-03-27", 13), ("2027-01-08", 14), ("2027-10-30", 15)] {
    var night = quiet_night(date)
    night.home.car.need = 250
    expect planned(night).charged() == night.home.car.charger.highest * hours
  }
}

test "a plan needs prices for its own hours only" {
  var night = quiet_night()
  night.hours[at(16)].price = none
  expect planned(night).shortfall() == 0

  night.hours[at(6)].price = none
  expect propose(night, early, none) fails :no_price(Hour { clock: 6, .. })
}

test "there's no plan if the fuse can't be kept" {
  var night = quiet_night()
  clock = each(13, 23)
  night.hours[at(clock)].usage = Usage { other: 14, dishwasher: true }
  expect propose(night, early, none) fails :over_fuse(_)

  night.hours[at(clock)].usage = Usage { other: 1 }
  night.hours[at(1)].usage.heater = true
  night.home.fuse = 2.9
  expect propose(night, early, none) fails :no_room
}

test "charging that was entered while the car is away doesn't stay as a second run" {
  var night = quiet_night(past_peaks: [9, 9, 9])
  night.home.car.is_continuous = true
  for clock in [16, 17, 18, 7] { night.hours[at(clock)].usage.car = 7.4 }
  for clock in [1, 2, 3] { night.hours[at(clock)].price = 10 }
  expect car_hours(planned(night)) == [1, 2, 3]
}

test "an hour that's above the ceiling by what can't be moved gives a plan no licence to follow it" {
  var night = quiet_night(past_peaks: [3, 3, 3])
  night.tariff.aim = 2
  night.hours[at(6)].usage = Usage { other: 5, dishwasher: true }
  night.hours[at(3)].price = 10
  expect planned(night).hours[at(3)].usage.car == 3.9  // The ceiling is 4.9.
}

test "a plan that would lose the aim by its begun hours is the one that no aim gives" {
  var night = quiet_night(past_peaks: [4.6, 4.4, 4.1])
  night.hours[at(17)].usage.car = 7.4
  night.hours[at(3)].price = 10
  now = moment("2027-01-08T17:30:00+01:00")
  without_aim = planned(night, now).schedule()
  night.tariff.aim = 2
  expect planned(night, now).schedule() == without_aim and without_aim[at(3)].car == 7.4
}

test "a night isn't over before the departure, even if the clocks skip the car's only hour" {
  var night = quiet_night("2027-03-27")
  night.home.car.stay = home.Stay { arrival: 2, departure: 3 }
  night.hours[at(13)].usage.other = 15
  expect planned(night, moment("2027-03-27T23:30:00+01:00")) == night
  expect planned(night, moment("2027-03-28T03:00:00+02:00")) fails :over_fuse(_)
}
