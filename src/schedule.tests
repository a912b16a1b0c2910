import ./helpers { at, quiet_night }
import ./units { Load, Power }

fn best(night: Night, evening: Load, morning: Load) -> List<Usage>? {
  best_under(night, plan_rules.open_hours(night, Moment.epoch()), DailyPeaks { evening, morning })
}

fn charging(plan: List<Usage>?) -> List<(Int, Power)> {
  var found = List<(Int, Power)>()
  for position, usage in plan else panic("there's no schedule") {
    if usage.car > 0 { found.push(((position + 12) % 24, usage.car)) }
  }

  found
}

test "the cheapest hours are filled up to their day's limit" {
  var night = quiet_night()
  night.home.car.need = 10
  night.hours[at(23)].price = 10
  night.hours[at(3)].price = 20
  night.hours[at(5)].price = 30
  expect charging(best(night, 3, 6)) == [(23, 2), (3, 5), (5, 3)]
}

test "a remainder below the charger's lowest power is shared with another hour" {
  var night = quiet_night()
  night.home.car.need = 7.5
  night.hours[at(3)].price = 20
  night.hours[at(4)].price = 30
  expect charging(best(night, 99, 99)) == [(3, 6.1), (4, 1.4)]
}

test "a charger with one setting runs for whole hours" {
  var night = quiet_night()
  night.home.car.charger = home.Charger { lowest: 7.4, highest: 7.4 }
  expect charging(best(night, 99, 99)) == [(17, 7.4), (18, 7.4), (19, 7.4)]
}

test "there's no schedule if the water heater fits nowhere" {
  var night = quiet_night()
  night.hours[at(2)].usage.heater = true
  expect best(night, 2.9, 2.9) is none
  expect best(night, 3, 2.9) is some(plan) and not plan[at(2)].heater
}
