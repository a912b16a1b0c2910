// These also cover the monthly fee and the step lines, on the same nights.
import ./helpers { at, quiet_night }
import ./peaks { Reading }
import ./step_up { step_lines }
import ./units { Kw, MeteredKw }

fn fees(night: Night) -> List<Fee> { current_fees(night).map(monthly => monthly.fee) }

fn marked_hours(night: Night) -> List<Text> {
  night.hours.filter(hour => step_lines(night).is_reached(night, hour)).map(hour => hour.name())
}

test "energy costs its hour's price, and an hour without one is left out" {
  var night = quiet_night()
  night.hours[at(2)].usage = Usage { other: 1, car: 7.4, heater: true }
  night.hours[at(2)].price = 40.5
  night.hours[at(3)].price = -5
  night.hours[at(4)].price = none
  expect energy_cost(night) == 25.162
}

test "a cheap hour can cost a whole step" {
  var night = quiet_night(past_peaks: [4.6, 4.4, 4.1])
  night.hours[at(3)].usage.car = 4.9
  expect added_fee(night) == 0 and marked_hours(night).is_empty()
  expect step_lines(night).morning == some(6)
  expect fee_rise_if(night, night.hours[at(4)], Usage { other: 1, car: 7.4 }) == 140

  night.hours[at(3)].usage.car = 5
  expect added_fee(night) == 140 and marked_hours(night) == ["03:00"]
  expect night_cost(night) == 169
}

test "charging on both sides of midnight makes two peaks, and on one side only one" {
  var night = quiet_night(past_peaks: [4, 4, 4])
  for clock in [0, 1, 2] { night.hours[at(clock)].usage.car = 5 }
  expect fees(night) == [210]

  night.hours[at(23)].usage.car = 5
  expect fees(night) == [350] and marked_hours(night) == ["23:00", "00:00", "01:00", "02:00"]
}

test "a peak that today already has can be used again for nothing" {
  var night = quiet_night("2027-01-03", past_peaks: [3, 3, 8.5])
  night.hours[at(22)].usage.car = 7.4
  expect fees(night) == [210]
}

test "the month's last night has a fee for each month" {
  var night = quiet_night("2027-01-31", past_peaks: [9, 9, 9])
  night.hours[at(23)].usage.car = 7.4
  expect fees(night) == [350, 130] and added_fee(night) == 0

  night.hours[at(0)].usage.car = 7.4
  expect fees(night) == [350, 350] and marked_hours(night) == ["00:00"]
}

test "other use's rises are added up by month, and a fall in one month doesn't offset them" {
  var night = quiet_night("2027-01-31", past_peaks: [4])
  for clock in [18, 3] { night.hours[at(clock)].usage.other = 7 }
  expect other_use_fee(night) == 140  // February has no peak without this night.

  night.past_peaks.push(Reading { day: night.morning(), peak: 1 })
  expect other_use_fee(night) == 140 + 220

  night.past_peaks[0].peak = 5
  night.hours[at(18)].usage.other = 1
  expect fees(night) == [210, 350] and other_use_fee(night) == 220
}

type Tenths = Int where 0 <= it <= 120
type Position = Int where 0 <= it < 24
data Entry { position: Position, other: Tenths, car: Tenths }

// A night in January, with peaks on any of that month's days.
fn drawn_night(day: time.Day, past: [(time.Day, Tenths)], entries: [Entry]) -> Night {
  var night = quiet_night("2027-01-{day.zero_pad(2)}")
  night.past_peaks = past.map(((past_day, tenths)) => Reading {
    day: night.evening.with_day(past_day),
    peak: MeteredKw.units(tenths * 10),
  })

  for entry in entries {
    night.hours[entry.position].usage = Usage {
      other: Kw.units(entry.other),
      car: Kw.units(entry.car),
    }
  }

  night
}

// The fee as the spec words it, from each day's peak in tenths of a kW.
fn model_fee(peak_by_day: Map<Int, Int>) -> Fee {
  highest = peak_by_day.values().sorted().reversed()
  three = highest.first_items(3)
  match three.sum() / three.size / 10 {
    0..=1 => 130
    2..=4 => 210
    5..=9 => 350
    10..=14 => 490
    15..=19 => 630
    20..=24 => 770
    else => 1450
  }
}

test "the fee matches a plain model" (
  day: time.Day,
  past: List<(time.Day, Tenths)>,
  entries: List<Entry>,
) {
  night = drawn_night(day, past, entries)
  var used: List<(Int, Int)> = past.map(((past_day, tenths)) => (Int(past_day), Int(tenths)))
  for position, hour in night.hours {
    used.push((day + position / 12, hour.usage.other.units + hour.usage.car.units))
  }

  var january = Map<Int, Int>(), february = Map<Int, Int>()
  for (used_day, tenths) in used {
    edit month = if used_day <= 31 { january } else { february }
    month[used_day] = max(month.get(used_day) else 0, tenths)
  }

  expect fees(night) == [january, february].filter(month => not month.is_empty()).map(model_fee)
}

test "hours are marked just when the fee rises, and clearing them brings it back" (
  day: time.Day,
  past: List<(time.Day, Tenths)>,
  entries: List<Entry>,
) {
  night = drawn_night(day, past, entries)
  expect marked_hours(night).is_empty() == (added_fee(night) == 0)

  var cleared = copy night
  for position, hour in night.hours {
    if step_lines(night).is_reached(night, hour) {
      expect hour.usage.car > 0
      cleared.hours[position].usage.car = 0
    }
  }

  expect added_fee(cleared) == 0
}

test "two hours that only raise the fee together are marked, even beside higher ones" {
  var night = quiet_night(past_peaks: [4, 4, 4])
  for clock in [22, 1] { night.hours[at(clock)].usage.car = 7.4 }
  for clock in [23, 0] { night.hours[at(clock)].usage.car = 5 }
  expect marked_hours(night) == ["22:00", "23:00", "00:00", "01:00"]

  generated = drawn_night(
    1,
    [(3, 6)],
    [
      Entry { position: 0, other: 71, car: 104 },
      Entry { position: 12, other: 0, car: 119 },
      Entry { position: 1, other: 120, car: 99 },
      Entry { position: 13, other: 75, car: 99 },
    ],
  )
  expect marked_hours(generated) == ["12:00", "13:00", "00:00", "01:00"]
}
