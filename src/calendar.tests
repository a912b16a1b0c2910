import ./helpers { evening, moment }
import ./model

test "a night has 24 hours, unless the clocks change" {
  ordinary = hours_of(evening("2027-01-08")).map(hour => hour.clock)
  expect ordinary.size == 24 and ordinary[0] == 12 and ordinary[23] == 11

  spring = hours_of(evening("2027-03-27")).map(hour => hour.clock)
  expect spring.size == 23 and spring[12..15] == [0, 1, 3]

  autumn = hours_of(evening("2027-10-30")).map(hour => time_name(hour.start))
  expect autumn.size == 25
  expect autumn[13..17] == ["01:00", "02:00 summer time", "02:00 winter time", "03:00"]
}

test "the coming night changes when the car leaves, by Norwegian time" {
  expect coming_night(moment("2027-07-09T04:59:00Z"), 7) == evening("2027-07-08")
  expect coming_night(moment("2027-07-09T05:00:00Z"), 7) == evening("2027-07-09")
  expect coming_night(Moment.epoch(), 7) is none
}

expect night_name(evening("2026-12-31")) == "Thu 31 Dec to Fri 1 Jan 2027"
expect hours_of(evening("9998-12-31")).size == 24

// The weekdays and the leap years come round again after 28 years, except at some centuries.
test "every night has the hours that a clock in Norway shows" {
  year = each(List.filled_by(28, after => 2000 + after) + [2100, 9998])
  for date in evening("{year}-01-01").through(evening("{year}-12-31")) {
    expect hours_of(date).map(hour => (hour.start, Int(hour.clock)))
      == model.hours(date).map(hour => (hour.start, hour.clock))
  }
}

test "a day has the morning of one night and the evening of the next" {
  year = each(2000, 2027, 2028, 2100, 9998)
  for date in evening("{year}-01-01").through(evening("{year}-12-31")) {
    day = morning_after(date)
    both = model.hours(date) + model.hours(day)
    expect hours_on(day) == both.filter(hour => hour.day == day).map(hour => hour.start)
  }
}
