// The home's main fuse and its appliances.
import time
import ./calendar { noon }
import ./units { Charge, Kw, Power }

pub table Appliance | title: Str {
  car               | "Car"
  heater            | "Water heater"
  dishwasher        | "Dishwasher"
}

pub type Rating = Kw where 0.1 <= it <= 99.9
pub type Margin = Kw where 0 <= it <= 9.9
pub type MorningHour = Int where 0 <= it < noon

// A charger can be turned down, but only so far. Most stop below 6 A, which is 1.4 kW.
pub data Charger { lowest: Rating, highest: Rating }
  where lowest <= highest, "the charger's lowest power can't be above its highest"

// The car is plugged in from the start of one hour to the start of another.
pub data Stay { arrival: time.Hour, departure: MorningHour }
  where comes_before(arrival, departure), "the car must be plugged in before it leaves"

pub data Car { charger: Charger, stay: Stay, need: Charge, is_continuous: Bool }

// An appliance that's either on or off.
pub data Switched { power: Rating, is_continuous: Bool }

// The margin only matters while a step is aimed for.
pub data Home { fuse: Rating, car: Car, heater: Switched, dishwasher: Switched, margin: Margin = 0 }

// What runs in one hour. `other` is the rest of the home: heating, cooking, lights and so on.
pub data Usage { other: Power = 0, car: Power = 0, heater: Bool = false, dishwasher: Bool = false }

pub fn Home.typical() -> Home {
  Home {
    fuse: 14.4,  // 63 A at 230 V
    car: Car {
      charger: Charger { lowest: 1.4, highest: 7.4 },
      stay: Stay { arrival: 17, departure: 7 },
      need: 20,
      is_continuous: false,
    },
    heater: Switched { power: 2, is_continuous: false },
    dishwasher: Switched { power: 1.2, is_continuous: true },
  }
}

// Compares two hours of the clock in a night that begins at noon.
pub fn comes_before(first: time.Hour, second: time.Hour) -> Bool {
  (first + noon) % 24 < (second + noon) % 24
}

pub fn Stay.includes(self, clock: time.Hour) -> Bool {
  not comes_before(clock, @arrival) and comes_before(clock, @departure)
}

pub fn Charger.can_give(self, power: Power) -> Bool { power == 0 or @lowest <= power <= @highest }

// Returns what the car gets when the charger is set to this power.
pub fn Charger.gives(self, power: Power) -> Power {
  if power < @lowest { 0 } else { min(power, @highest) }
}

pub fn Home.is_continuous(self, appliance: Appliance) -> Bool {
  match appliance {
    :car => @car.is_continuous
    :heater => @heater.is_continuous
    :dishwasher => @dishwasher.is_continuous
  }
}

pub fn Home.power_of(self, appliance: Appliance, usage: Usage) -> Power {
  match appliance {
    :car => usage.car
    :heater => if usage.heater { @heater.power } else { 0 }
    :dishwasher => if usage.dishwasher { @dishwasher.power } else { 0 }
  }
}

// Returns the usage with that appliance at full power, or off.
pub fn Home.switched(self, appliance: Appliance, usage: Usage, is_on: Bool) -> Usage {
  match appliance {
    :car => Usage { ..usage, car: if is_on { @car.charger.highest } else { 0 } }
    :heater => Usage { ..usage, heater: is_on }
    :dishwasher => Usage { ..usage, dishwasher: is_on }
  }
}

// Returns all that goes through the main fuse in an hour.
pub fn Home.load(self, usage: Usage) -> units.Load {
  claim result.units
    == usage.other.units
      + usage.car.units
      + (if usage.heater { @heater.power.units } else { 0 })
      + (if usage.dishwasher { @dishwasher.power.units } else { 0 })

  usage.other + usage.car + @power_of(:heater, usage) + @power_of(:dishwasher, usage)
}

test "a stay runs over midnight, or begins after it" {
  overnight = Stay { arrival: 17, departure: 7 }
  expect overnight.includes(each(17, 23, 0, 6)) and not overnight.includes(each(12, 16, 7, 11))

  late = Stay { arrival: 1, departure: 7 }
  expect late.includes(1) and not late.includes(23) and not late.includes(0)
}

expect Home.typical().load(Usage { other: 0.5, car: 7.4, heater: true, dishwasher: true }) == 11.1
