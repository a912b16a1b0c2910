import time
import ./helpers { at, moment, quiet_night }
import ./units { Power }

// A night whose car has these powers, hour after hour from a time on the clock.
fn charging(date: Str, from: time.Hour, powers: [Power]) -> Night {
  var night = quiet_night(date)
  for offset, power in powers { night.hours[at(from) + offset].usage.car = power }
  night
}

// The night before `quiet_night`'s. Its charging is just the car's 20 kWh.
fn last_night() -> Night { charging("2027-01-07", from: 23, [2, 3, 4, 5, 6]) }

fn powers_of(plan: [Usage]) -> List<Power> { plan.map(usage => usage.car) }

fn refusal(night: Night, earlier: Night, now: Moment = Moment.epoch()) -> Text? {
  _ = propose(night, earlier, now) catch refused { return refused.reason() }
  none
}

test "a repeat replaces the car's hours while it's plugged in, and drops the rest" {
  var night = charging("2027-01-08", from: 15, [7, 7, 7, 7]), earlier = last_night()
  earlier.hours[at(8)].usage.car = 7
  earlier.hours[at(1)].usage = Usage { other: 3, car: 4, dishwasher: true }
  night.hours[at(2)].usage.heater = true
  night.hours[at(2)].price = none

  var expected = last_night().schedule()
  expected[at(2)].heater = true
  expect propose(night, earlier, Moment.epoch()) == expected
}

test "a repeat keeps the hours that have begun, unless the night is over" {
  night = charging("2027-01-08", from: 22, [7, 7, 7])
  (now, powers) = each(
    ("08T22:00", [Power(0), 2, 3, 4, 5, 6]),
    ("08T22:01", [Power(7), 2, 3, 4, 5, 6]),
    ("09T00:30", [Power(7), 7, 7, 4, 5, 6]),
    ("09T07:00", [Power(0), 2, 3, 4, 5, 6]),
  )
  plan = propose(night, last_night(), moment("2027-01-{now}:00+01:00"))
  expect powers_of(plan[at(22)..at(4)]) == powers
}

test "a repeat may fill the fuse, but not overload it" {
  var night = quiet_night()
  night.hours[at(3)].usage.other = 8.4
  expect refusal(night, last_night()) is none

  night.hours[at(3)].usage.other = 8.5
  expect refusal(night, last_night()) == "with a repeat, the fuse would be overloaded at 03:00"
}

test "an overload that isn't the car's stops a repeat until its hour has ended" {
  var night = quiet_night()
  night.hours[at(13)].usage.other = 15
  ended = moment("2027-01-08T14:00:00+01:00")
  expect refusal(night, last_night(), ended) is none
  expect propose(night, last_night(), ended - 1ms) fails Refusal.over_fuse(_)
}

test "a repeat is refused if the charger can no longer give one of its powers" {
  (lowest, highest, reason) = each<(home.Rating, home.Rating, Text?)>(
    (2, 6, none),
    (2.1, 6, "the charger can't give the 2.0 kW that a repeat has at 23:00"),
    (2, 5.9, "the charger can't give the 6.0 kW that a repeat has at 03:00"),
  )
  var night = quiet_night()
  night.home.car.charger = home.Charger { lowest, highest }
  expect refusal(night, last_night()) == reason
}

test "a repeat never pauses a continuous car, even one that's already charging" {
  paused = charging("2027-01-07", from: 23, [7, 0, 7, 7])
  var night = charging("2027-01-08", from: 21, [7])
  expect refusal(night, paused) is none

  night.home.car.is_continuous = true
  expect refusal(night, paused) == "the car is marked as continuous, and a repeat would pause it"
  expect refusal(night, last_night()) is none
  expect propose(night, last_night(), moment("2027-01-08T21:30:00+01:00")) fails Refusal.pause
}

test "a repeat isn't trimmed, and is refused if it's shorter than a plan could be" {
  var night = quiet_night()
  for edit hour in night.hours { hour.price = none }
  night.home.car.need = each(0, 20)
  expect propose(night, last_night(), Moment.epoch()) == last_night().schedule()

  night.home.car.need = 20.1
  expect refusal(night, last_night())
    == "a repeat would leave the car 0.1 kWh short, and p can do better"
}

test "a repeat may fall short if every plan would" {
  earlier = charging("2027-01-07", from: 4, [7.4, 7.4, 7.4])
  late = moment("2027-01-09T04:30:00+01:00")
  night = quiet_night()
  expect night.with_schedule(propose(night, earlier, late)).shortfall() == 5.2
}

test "a repeat is refused if moving the water heater would let the car charge more" {
  earlier = charging("2027-01-07", from: 5, [7.4, 5.4])
  late = moment("2027-01-09T04:30:00+01:00")
  var night = quiet_night()
  night.home.fuse = 10.4
  night.hours[at(6)].usage = Usage { other: 3, heater: true }
  expect propose(night, earlier, late) fails Refusal.falls_short(7.2)

  night.home.heater.is_continuous = true
  expect refusal(night, earlier, late) is none
}
