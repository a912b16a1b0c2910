// Households of an ordinary size, drawn from a seed. They lean toward the awkward nights, and
// toward averages that are close to a step.
import random { Rng }
import time { Date }
import ./calendar { Evening }
import ./home { Car, Charger, Home, Stay, Switched, Usage }
import ./household { Household }
import ./model
import ./tariff { Step, Tariff }
import ./units { Kroner, Kw, MeteredKw, Ore }

pub data Family { household: Household, evening: Evening }

pub fn family(seed: Int) -> Family {
  var rng = random.new(seed)
  night = evening(edit rng)
  var household = Household { home: house(edit rng), tariff: steps(edit rng) }

  // The peaks may be from either side of the night, and from the same month of another year.
  for _ in 0..one_of(edit rng, [0, 1, 2, 6, 30]) {
    days = one_of(edit rng, [0, 1, rng.between(-31, 31), rng.between(-9, 0), -365])
    household.peaks[shifted(night, days)] = MeteredKw.units(rng.below(900))
  }

  // So may the other nights that are filled in. Those next to it share a day with it, and the one
  // before the first of the month reaches into that month.
  others = [-1, 1, rng.between(-31, 31), rng.between(-3, 3), -night.day, -365]
  share = F64(one_of(edit rng, [0, 30, 60, 100])) / 100
  for days in others.filter(_ => rng.chance(share)) + [0] {
    busy = F64(one_of(edit rng, [5, 20, 50])) / 100
    for hour in model.hours(shifted(night, days)) {
      household.prices[hour.start] = Ore.units(rng.between(-2000, 30_000))
      household.usage[hour.start] = usage(edit rng, household.home.car.charger, busy)
    }
  }

  // The charger's settings may have been changed since those hours were entered.
  if rng.chance(0.25) { household.home.car.charger = house(edit rng).car.charger }

  Family { household, evening: night }
}

// The same family with an aim, which is often a step that it has lost or could lose.
pub fn aiming_family(seed: Int) -> Family {
  var aiming = family(seed), rng = random.stream(seed, 2)
  ladder = aiming.household.tariff.steps
  aiming.household.tariff.aim = ladder[rng.below(ladder.size)].from
  aiming.household.home.margin = Kw.units(one_of(edit rng, [0, 0, rng.below(10), rng.below(100)]))
  aiming
}

pub fn one_of(edit rng: Rng, choices: [Int]) -> Int { choices[rng.below(choices.size)] }

pub fn shifted(date: Date, days: Int) -> Date { date.plus_days(days) else panic("no such date") }

// Returns a night when the clocks change, the last of a month or a year, or any other.
pub fn evening(edit rng: Rng) -> Evening {
  year = one_of(edit rng, [2027, 2028, 2100, rng.between(2001, 9997)])
  date = Date { year, month: rng.between(1, 12), day: rng.between(1, 28) }
  match rng.below(7) {
    0 => shifted(model.last_sunday(year, 3), -1)
    1 => shifted(model.last_sunday(year, 10), -1)
    2 => date.with_day(31)
    3 => Date { year, month: 12, day: 31 }
    else => date
  }
}

fn house(edit rng: Rng) -> Home {
  lowest = rng.between(5, 40)
  departure = rng.below(12)
  Home {
    fuse: Kw.units(rng.between(40, 160)),
    car: Car {
      charger: Charger {
        lowest: Kw.units(lowest),
        highest: Kw.units(lowest + one_of(edit rng, [0, 5, 60])),
      },
      stay: Stay { arrival: (12 + rng.below(12 + departure)) % 24, departure },
      need: Kw.units(rng.below(500)),
      is_continuous: rng.chance(0.5),
    },
    heater: Switched { power: Kw.units(rng.between(10, 30)), is_continuous: rng.chance(0.5) },
    dishwasher: Switched { power: Kw.units(rng.between(5, 20)), is_continuous: rng.chance(0.5) },
  }
}

// Two steps may have the same fee.
fn steps(edit rng: Rng) -> Tariff {
  var ladder: List<Step> = [Step { from: 0, fee: 130 }]
  for below in 0..rng.below(7) {
    ladder.push(Step {
      from: ladder[below].from + MeteredKw.units(rng.between(1, 400)),
      fee: ladder[below].fee + Kroner.units(one_of(edit rng, [0, 550, 8000, 14_000])),
    })
  }

  Tariff { steps: ladder }
}

fn usage(edit rng: Rng, charger: Charger, busy: F64) -> Usage {
  power = Kw.units(rng.between(charger.lowest.units, charger.highest.units))
  Usage {
    other: Kw.units(rng.below(30)),
    car: if rng.chance(busy) { power } else { 0 },
    heater: rng.chance(busy),
    dishwasher: rng.chance(busy),
  }
}
