// What the family enters outside the grid: past peaks, the home's settings and the fee's steps.
import time { Date }
import ./calendar { Evening }
import ./entry { Mistake }
import ./home { Appliance, Charger, Home, MorningHour, Rating, Stay }
import ./household { Household }
import ./tariff { Step, Tariff }

pub type Setting =
  | fuse
  | need
  | arrival
  | departure
  | highest_power
  | lowest_power
  | heater_power
  | dishwasher_power
  | margin

pub type Field = peak(Date) | setting(Setting) | continuous(Appliance) | step(Size) | new_step

pub const of_home: List<Field> = [
  :setting(:need),
  :setting(:arrival),
  :setting(:departure),
  :setting(:highest_power),
  :setting(:lowest_power),
  :continuous(:car),
  :setting(:heater_power),
  :continuous(:heater),
  :setting(:dishwasher_power),
  :continuous(:dishwasher),
  :setting(:fuse),
  :setting(:margin),
]

pub fn of_peaks(evening: Evening) -> List<Field> {
  calendar.days_around(evening).map(day => Field.peak(day))
}

pub fn of_tariff(tariff: Tariff) -> List<Field> {
  List.filled_by(tariff.steps.size, position => Field.step(position)) + [:new_step]
}

// Sets a field from the word that was typed for it. If others change too, returns a notice of that.
pub fn Field.enter(self, edit household: Household, word: Str) -> Text? {
  match self {
    :peak(day) => household.peaks[day] = entry.peak(word)
    :setting(setting) => setting.enter(edit household.home, word)
    :continuous(_) => fail Mistake {
      message: "Continuous is yes or no. Press Esc, and then Space.",
    }
    :step(position) => {
      step = Step { ..household.tariff.steps[position], fee: entry.fee(word) }
      changed = household.tariff.with_step(step)
      notice = other_fees_moved(household.tariff, changed, position)
      household.tariff = changed
      return notice
    }
    :new_step => {
      from = entry.peak(word)
      divided = household.tariff.steps[household.tariff.step_for([from])]
      household.tariff = household.tariff.with_step(Step { ..divided, from })
    }
  }

  none
}

fn other_fees_moved(before: Tariff, after: Tariff, entered: Size) -> Text? {
  var moved = List<Text>()
  for position, step in before.steps {
    if position != entered and step != after.steps[position] {
      moved.push("{before.step_name(position)} was {step.fee} kr")
    }
  }

  if moved.is_empty() { return none }
  "Other fees were changed to keep the steps in order: {moved.join(", ")}."
}

pub fn Field.toggle(self, edit household: Household) {
  match self {
    :continuous(appliance) => toggle_continuous(edit household.home, appliance)
    :step(position) => household.tariff = household.tariff.with_aim_toggled(position)
    else => {}
  }
}

fn toggle_continuous(edit house: Home, appliance: Appliance) {
  is_continuous = not house.is_continuous(appliance)
  match appliance {
    :car => house.car.is_continuous = is_continuous
    :heater => house.heater.is_continuous = is_continuous
    :dishwasher => house.dishwasher.is_continuous = is_continuous
  }
}

// Removes a peak, or a step other than the first. The other fields always need a value. For a step,
// returns a notice of what went.
pub fn Field.erase(self, edit household: Household) -> Text? {
  match self {
    :peak(day) => _ = household.peaks.swap_remove(day)
    :step(position) if position > 0 => {
      notice = removal_notice(household.tariff, position)
      household.tariff = household.tariff.without_step(position)
      return notice
    }
    else => {}
  }

  none
}

fn removal_notice(before: Tariff, position: Size) -> Text {
  removed = "Removed {before.step_name(position)}, which was {before.steps[position].fee} kr."
  if before.aimed_step() != position { return removed }
  "{removed}\nThe aim has been cleared, since its step was removed."
}

fn Setting.enter(self, edit house: Home, word: Str) {
  match self {
    :fuse => house.fuse = entry.rating(word)
    :need => house.car.need = entry.charge(word)
    :arrival => house.car.stay = stay(entry.clock_hour(word), house.car.stay.departure)
    :departure => house.car.stay = stay(house.car.stay.arrival, entry.clock_hour(word))
    :highest_power => house.car.charger = charger(house.car.charger.lowest, entry.rating(word))
    :lowest_power => house.car.charger = charger(entry.rating(word), house.car.charger.highest)
    :heater_power => house.heater.power = entry.rating(word)
    :dishwasher_power => house.dishwasher.power = entry.rating(word)
    :margin => house.margin = entry.margin(word)
  }
}

fn stay(arrival: time.Hour, leaves: time.Hour) -> Stay {
  departure = MorningHour.of(leaves)
    else fail Mistake { message: "The car must leave in the morning, at 0 to 11." }
  if not home.comes_before(arrival, departure) {
    fail Mistake { message: "The car must be plugged in between noon and when it leaves." }
  }

  Stay { arrival, departure }
}

fn charger(lowest: Rating, highest: Rating) -> Charger {
  if lowest > highest {
    fail Mistake { message: "The charger's lowest power can't be above its highest." }
  }

  Charger { lowest, highest }
}
