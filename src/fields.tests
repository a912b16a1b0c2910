import ./helpers { evening }
import ./home { Car, Switched }

test "each of the home's fields sets its own value" {
  var household = Household.new()
  for position, word in [
    "35,5", "22", "06:00", "11", "4.1", "", "3", "", "1.8", "", "17.3", "9,9",
  ] {
    field = of_home[position]
    if word.is_empty() {
      field.toggle(edit household)
    } else {
      expect field.enter(edit household, word) is none
    }
  }

  expect household.home == Home {
    fuse: 17.3,
    car: Car {
      charger: Charger { lowest: 4.1, highest: 11 },
      stay: Stay { arrival: 22, departure: 6 },
      need: 35.5,
      is_continuous: true,
    },
    heater: Switched { power: 3, is_continuous: true },
    dishwasher: Switched { power: 1.8, is_continuous: false },
    margin: 9.9,
  }
}

test "a setting that makes no sense is refused" {
  (setting, word) = each(
    (Setting.fuse, "0"),
    (Setting.need, "250.1"),
    (Setting.arrival, "7"),
    (Setting.departure, "12"),
    (Setting.highest_power, "1.3"),
    (Setting.lowest_power, "7.5"),
    (Setting.margin, "10"),
    (Setting.margin, "-0.1"),
  )
  var household = Household.new()
  expect Field.setting(setting).enter(edit household, word) fails Mistake { .. }
  expect household == Household.new()
}

test "a new step starts with the fee of the one that it divides, and the first can't be removed" {
  var household = Household.new()
  expect Field.new_step.enter(edit household, "7,5") is none
  expect household.tariff.steps[3] == Step { from: 7.5, fee: 350 }

  expect Field.step(3).erase(edit household) == "Removed 7.5–10 kW, which was 350.00 kr."
  expect Field.step(0).erase(edit household) is none
  expect household == Household.new()
}

expect of_peaks(evening("2027-01-30")).size == 31
expect of_peaks(evening("2027-01-31")).size == 31 + 28
