import ./helpers { at, quiet_night }

fn texts(night: Night) -> List<Text> { about(night).map(finding => finding.text) }

test "a night with nothing wrong says so" {
  var night = quiet_night(past_peaks: [6, 6, 6])
  for clock in [1, 2, 3] { night.hours[at(clock)].usage.car = 7.4 }
  expect texts(night)
    == ["The car has its 20.0 kWh by 07:00.", "The appliances don't raise the monthly fee."]
}

test "each problem is named with its hours, the worst first" {
  var night = quiet_night(past_peaks: [4, 4, 4])
  night.home.fuse = 8.4
  night.home.car.need = 30
  for clock in [22, 23] { night.hours[at(clock)].usage.car = 7.4 }
  night.hours[at(3)].usage.car = 7.5
  night.hours[at(11)].price = none
  expect texts(night) == [
    "Over the 8.4 kW main fuse at 03:00–04:00.",
    "The car is 7.8 kWh short at 07:00: it gets 22.2 of 30.0 kWh.",
    "The charger can't give the power that's set at 03:00–04:00.",
    "Step up: the monthly fee rises by 140.00 kr because of 22:00–00:00, 03:00–04:00.",
    "Left out of the bill, with no price yet: 11:00–12:00.",
  ]
}

test "charging while the car is away is pointed out" {
  var night = quiet_night()
  night.hours[at(7)].usage.car = 2
  expect texts(night).has("The car isn't plugged in at 07:00–08:00, so that charge doesn't count.")
}
