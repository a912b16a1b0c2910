// A made-up family, who have put everything in the cheapest hours of a January night.
import time { Date }
import ./calendar { Evening }
import ./home { Usage }
import ./household { Household }
import ./units { Peak, Power, Price }

pub const evening: Evening = Date { year: 2026, month: 1, day: 14 }

// These two run from noon to noon.
const prices: [Price; 24] = [
  132, 128, 135, 158, 196, 214, 188, 161, 139, 121, 104, 92, 81, 74, 66, 63, 69, 85, 118, 172, 205,
  181, 156, 140,
]

const other_use: [Power; 24] = [
  1.2, 1.2, 1.3, 1.8, 3.4, 3.9, 3.1, 2.6, 2.4, 2.1, 1.6, 1.2, 1, 1, 1, 1, 1, 1, 2.2, 2.8, 1.5, 1.2,
  1.2, 1.2,
]

const past_peaks: [Peak; 13] = [
  3.82, 4.1, 4.61, 3.95, 3.4, 3.77, 4.38, 3.6, 3.91, 4.22, 4.05, 3.52, 3.68,
]

pub fn family() -> Household {
  var family = Household.new()
  family.home.car.need = 22
  for index, peak in past_peaks { family.peaks[evening.with_day(index + 1)] = peak }
  for position, hour in calendar.hours_of(evening) {
    family.prices[hour.start] = prices[position]
    family.usage[hour.start] = Usage {
      other: other_use[position],
      car: if hour.clock is 2..=4 { 7.4 } else { 0 },
      heater: hour.clock is 1..=3,
      dishwasher: hour.clock is 22..=23,
    }
  }

  family
}
