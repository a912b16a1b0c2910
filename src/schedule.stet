// Finds the best schedule under a given limit for each day, by dynamic programming over the hours.
// The limit only applies to the hours in which it puts something. It knows nothing of the monthly
// fee.
import ./costs { Costs, Offer }
import ./home { Usage }
import ./night { Night }
import ./night_peaks { DailyPeaks }
import ./plan_rules { Window }
import ./units { Kw }

// A cost here is money times this, plus one for each cell of the water heater or the dishwasher
// that differs from what was entered. There are fewer cells than this, so they only break ties.
const money_weight = 64

// A car that isn't continuous is always `free`, since it can start again at any time.
type CarState = free | running | stopped

// Where a schedule stands at the start of the hour at position `at`.
data Stage { at: Size, heater_hours_left: Int, dishwasher_hours_left: Int, car: CarState }

// One way to spend an hour. The car's power is still to be chosen from the offer.
data Choice { usage: Usage, offer: Offer, next: Stage }

data Problem { night: read Night, window: Window, limits: DailyPeaks }

// Returns the cheapest of the schedules that charge the car as fully as the limits and the fuse
// allow. Returns none if the other appliances don't fit under them.
pub fn best_under(night: Night, window: Window, limits: DailyPeaks) -> List<Usage>? {
  require window.end <= night.hours.size

  problem = Problem { night, window, limits }
  var stage = first_stage(night, window), tables = Map<Stage, Costs>()

  // A charger can't give less than its lowest power, so the total may have to pass the need.
  need = need_in(night, window)
  problem.fill_tables(edit tables, stage, need + night.home.car.charger.lowest.units)
  var amount_left = try best_amount(table_for(tables, stage), need)

  var plan = night.hours.map(hour => plan_rules.outside_window(night, hour))
  for at in window.start..window.end {
    previous = if at > 0 { plan[at - 1].car.units } else { 0 }
    (choice, amount) = best_step(problem.choices(stage), tables, amount_left, previous)
    plan[at] = Usage { ..choice.usage, car: Kw.units(amount) }
    amount_left -= amount
    stage = choice.next
  }

  plan
}

fn first_stage(night: Night, window: Window) -> Stage {
  hours = night.hours[window.start..window.end]
  Stage {
    at: window.start,
    heater_hours_left: hours.count(hour => hour.usage.heater),
    dishwasher_hours_left: hours.count(hour => hour.usage.dishwasher),
    car: if night.home.car.is_continuous and plan_rules.is_under_way(night, window) {
      :running
    } else {
      :free
    },
  }
}

// Returns the tenths of a kWh that the car still needs when the window opens.
fn need_in(night: Night, window: Window) -> Size {
  Night { ..night, hours: night.hours[..window.start] }.shortfall().units
}

// Returns the cheapest amount that meets the need, or else the largest that's possible.
fn best_amount(table: Costs, need: Size) -> Int? {
  var possible = List<(Int, Int)>()
  for amount, cost in table { possible.push((amount, cost else continue)) }
  possible.min_by(((amount, cost)) => (max(need - amount, 0), cost)).map(best => best.0)
}

// Works out what each amount costs from this stage on, and from every stage that it can lead to.
fn Problem.fill_tables(self, edit tables: Map<Stage, Costs>, stage: Stage, size: Size) {
  if tables.has(stage) { return }

  var table: Costs = List.filled(size, none)
  if stage.at == @window.end {
    table[0] = 0
  } else {
    for choice in @choices(stage) {
      @fill_tables(edit tables, choice.next, size)
      costs.lower_by(edit table, choice.offer, table_for(tables, choice.next))
    }
  }

  tables[stage] = table
}

fn table_for(tables: Map<Stage, Costs>, stage: Stage) -> [Int?] {
  tables.get(stage) else panic("every stage that can be reached has a table")
}

fn Problem.choices(self, stage: Stage) -> List<Choice> {
  house = @night.home
  entered = @night.hours[stage.at].usage
  hours_after = @window.end - stage.at - 1
  var found = List<Choice>()
  for heater in settings(house.heater, entered.heater, stage.heater_hours_left, hours_after) {
    for dishwasher in settings(
      house.dishwasher, entered.dishwasher, stage.dishwasher_hours_left, hours_after,
    ) {
      usage = Usage { other: entered.other, heater, dishwasher }
      for is_charging in [false, true] {
        found.push(@choice(stage, usage, is_charging) else continue)
      }
    }
  }

  found
}

// Returns which of on and off an appliance may be, and still get just the hours that it has left.
fn settings(
  appliance: home.Switched,
  entered: Bool,
  hours_left: Int,
  hours_after: Int,
) -> List<Bool> {
  [entered, not entered].filter(is_on => {
    (is_on == entered or not appliance.is_continuous)
      and 0 <= hours_left - one_if(is_on) <= hours_after
  })
}

fn one_if(condition: Bool) -> Int {
  if condition { 1 } else { 0 }
}

// Returns none if there's no room for that usage, or for the car beside it.
fn Problem.choice(self, stage: Stage, usage: Usage, is_charging: Bool) -> Choice? {
  hour = @night.hours[stage.at]
  car = @night.home.car
  load = @night.home.load(usage).units
  fuse = @night.home.fuse.units
  is_limited = is_charging or plan_rules.has_movable(@night.home, usage)
  room = (if is_limited { min(@limits.on_day_of(hour).units, fuse) } else { fuse }) - load
  least = if is_charging { car.charger.lowest.units } else { 0 }
  if room < least or (is_charging and stage.car is :stopped) { return none }

  price = hour.price else panic("the planner asks for missing prices first")
  unit_cost = price.units * money_weight
  Choice {
    usage,
    offer: Offer {
      least,
      most: if is_charging { min(car.charger.highest.units, room) } else { 0 },
      unit_cost,
      fixed_cost: load * unit_cost + switches_changed(hour.usage, usage),
    },
    next: Stage {
      at: stage.at + 1,
      heater_hours_left: stage.heater_hours_left - one_if(usage.heater),
      dishwasher_hours_left: stage.dishwasher_hours_left - one_if(usage.dishwasher),
      car: state_after(stage.car, car.is_continuous, is_charging),
    },
  }
}

table state_after(state: CarState, is_continuous: Bool, is_charging: Bool) -> CarState {
  _     | false | _     => :free
  _     | true  | true  => :running
  :free | true  | false => :free
  _     | true  | false => :stopped
}

pub fn switches_changed(entered: Usage, planned: Usage) -> Int {
  one_if(planned.heater != entered.heater) + one_if(planned.dishwasher != entered.dishwasher)
}

// Returns a choice and an amount from which the rest can be charged at the lowest cost. Among
// equals, it keeps the previous hour's power, for fewer timers, or else charges as early as it can.
fn best_step(
  choices: [Choice],
  tables: Map<Stage, Costs>,
  amount_left: Int,
  previous: Int,
) -> (Choice, Int) {
  var steps = List<(Choice, Int, Int)>()
  for choice in choices {
    later = table_for(tables, choice.next)
    for amount in choice.offer.least..=min(choice.offer.most, amount_left) {
      later_cost = later[amount_left - amount] else continue
      steps.push((choice, amount, choice.offer.cost(amount) + later_cost))
    }
  }

  best = steps.min_by(((_, amount, cost)) => (cost, amount == 0 or amount != previous, -amount))
    else panic("the table has a cost for this amount, so some step leads to it")
  (best.0, best.1)
}
