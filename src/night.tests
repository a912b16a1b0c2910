import ./helpers { at, quiet_night }

test "only charging between arrival and departure counts" {
  var night = quiet_night()
  for clock in [16, 17, 6, 7] { night.hours[at(clock)].usage.car = 7.4 }
  expect night.charged() == 14.8 and night.shortfall() == 5.2

  night.hours[at(0)].usage.car = 7.4
  expect night.shortfall() == 0
}

test "a load right at the fuse isn't over it" {
  var night = quiet_night()
  night.hours[0].usage = Usage { other: 5, car: 7.4, heater: true }
  expect not night.is_over_fuse(night.hours[0])

  night.hours[0].usage.other = 5.1
  expect night.is_over_fuse(night.hours[0])
}

test "midnight begins the next day" {
  night = quiet_night("2027-01-31")
  expect "{night.day_of(night.hours[at(23)])}" == "2027-01-31"
  expect "{night.day_of(night.hours[at(0)])}" == "2027-02-01"
}
