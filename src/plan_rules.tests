import ./helpers { at, moment, quiet_night }

// The water heater runs at 20:00, and the dishwasher from 22:00 to midnight.
fn busy_night() -> Night {
  var night = quiet_night()
  night.home.fuse = 9
  night.home.car.is_continuous = true
  night.hours[at(20)].usage.heater = true
  for clock in [22, 23] { night.hours[at(clock)].usage.dishwasher = true }
  night
}

fn accepts(change: fn(edit List<Usage>)) -> Bool {
  night = busy_night()
  var plan = night.schedule()
  change(edit plan)
  keeps_the_rules(night, open_hours(night, Moment.epoch()), plan)
}

test "the check accepts a full fuse and a moved water heater" {
  expect accepts((edit plan) => plan[at(22)].car = 6.8)
  expect accepts((edit plan) => plan.swap(at(20), at(3)))
}

test "the check refuses each broken rule" {
  expect not accepts((edit plan) => plan[at(22)].car = 6.9)
  expect not accepts((edit plan) => plan.swap(at(23), at(1)))
  expect not accepts((edit plan) => plan.swap(at(20), at(7)))
  expect not accepts((edit plan) => plan[at(20)].heater = false)
  expect not accepts((edit plan) => plan[at(1)].other = 0)
  expect not accepts((edit plan) => plan[at(1)].car = 1.3)
  expect not accepts((edit plan) => plan[at(1)].car = 7.5)
  expect not accepts((edit plan) => for clock in [1, 4] { plan[at(clock)].car = 2 })
  expect not accepts((edit plan) => plan.truncate(23))
}

test "the check refuses a pause in a charge that's under way" {
  var night = busy_night()
  for clock in [1, 3] { night.hours[at(clock)].usage.car = 2 }
  window = open_hours(night, moment("2027-01-09T01:10:00+01:00"))
  expect window.start == at(2) and window.end == at(7)
  expect not keeps_the_rules(night, window, night.schedule())
}

test "the check only lets an overload be once its hour has ended, and lets nothing be added to it" {
  var night = busy_night()
  night.hours[at(18)].usage.other = 10
  ended = moment("2027-01-08T19:00:00+01:00")
  var plan = night.schedule()
  expect keeps_the_rules(night, open_hours(night, ended), plan)
  expect not keeps_the_rules(night, open_hours(night, ended - 1ms), plan)

  plan[at(18)].car = 2
  expect not keeps_the_rules(night, open_hours(night, ended), plan)
}
