// Compares plans and repeats with the rules in README.md and NOTES.md, written out again here. The
// model counts in tenths of a kW and thousandths of an øre, and calls none of the program's rules.
import random { Rng }
import time
import ./aim
import ./app { App }
import ./drawn { Family, one_of }
import ./home { Car, Charger, Home, Stay, Switched, Usage }
import ./household { Household }
import ./model { WallHour }
import ./planner
import ./tariff { Step, Tariff }
import ./units { Kroner, Kw, MeteredKw, Ore }

// A night to be planned. `open` has the positions of the hours that a plan may rearrange, and
// `past` those that may be over the fuse.
data World {
  family: Family,
  others: Map<time.Date, Int>,
  now: Moment,
  is_over: Bool,
  hours: List<WallHour>,
  entered: List<Usage>,
  open: List<Int>,
  past: List<Int>,
  aims: List<model.MonthAim>,
}

fn World.new(take family: Family, now: Moment) -> World {
  hours = model.hours(family.evening)
  stay = List
    .filled_by(hours.size, at => at)
    .filter(at => model.is_plugged_in(family.household.home, hours[at]))
  departure = family.household.home.car.stay.departure
  is_over = hours.any(hour => departure <= hour.clock < 12 and hour.start <= now)
  open = stay.filter(at => is_over or hours[at].start >= now)
  past =
    List.filled_by(hours.size, at => at).filter(at => not is_over and hours[at].start + 1h <= now)
  entered = model.schedule(family.household, family.evening)
  others = model.peaks_without(family.household, family.evening)
  aims = model.aims(family.household, family.evening)
  World { family, others, now, is_over, hours, entered, open, past, aims }
}

fn World.house(self) -> Home { @family.household.home }

fn World.price(self, at: Int) -> Ore? {
  @family.household.prices.get(@hours[at].start).map(price => Ore(price))
}

fn World.propose(self) -> List<Usage> {
  night = @family.household.night(@family.evening)
  planner.propose(night, @now, aim.aims(night))
}

fn World.without_aim(self) -> World {
  var family = copy @family
  family.household.tariff.aim = none
  World(family, @now)
}

// Returns what was entered, less any charging for which the car isn't there.
fn World.kept(self) -> List<Usage> {
  List.filled_by(@hours.size, at => Usage {
    ..@entered[at],
    car: if model.is_plugged_in(@house(), @hours[at]) { @entered[at].car } else { 0 },
  })
}

// Returns every way to spend an open hour without the car, whether or not the fuse allows it.
fn World.switchings(self, at: Int) -> List<Usage> {
  entered = @entered[at]
  [(false, false), (false, true), (true, false), (true, true)]
    .map(((heater, dishwasher)) => Usage { other: entered.other, heater, dishwasher })
    .filter(
      usage => (usage.heater == entered.heater or not @house().heater.is_continuous)
        and (usage.dishwasher == entered.dishwasher or not @house().dishwasher.is_continuous)
    )
}

fn World.breaks_the_fuse(self, at: Int, usage: Usage) -> Bool {
  not @past.has(at) and model.load(@house(), usage) > @house().fuse.units
}

// Only a repeat may give the car more than it has to.
fn World.is_allowed(self, plan: [Usage]) -> Bool {
  car = @house().car
  added = @open.sum(at => plan[at].car.units)
  still_needed = max(car.need.units - (model.charged(@house(), @hours, plan) - added), 0)
  added < still_needed + car.charger.lowest.units and @keeps_the_rules(plan)
}

fn World.keeps_the_rules(self, plan: [Usage]) -> Bool {
  car = @house().car
  kept = @kept()
  for at, usage in plan {
    fits = if @open.has(at) {
      @switchings(at).has(Usage { ..usage, car: 0 })
        and (usage.car == 0 or car.charger.lowest <= usage.car <= car.charger.highest)
    } else {
      usage == kept[at]
    }

    if not fits or @breaks_the_fuse(at, usage) { return false }
  }

  // A run that's under way as the open hours begin is the one run that a continuous car may have.
  runs = @open.count(at => plan[at].car > 0 and (at == 0 or plan[at - 1].car == 0))
    + (if @open.first() is some(first) and first > 0 and plan[first - 1].car > 0 { 1 } else { 0 })
  plan.count(usage => usage.heater) == @entered.count(usage => usage.heater)
    and plan.count(usage => usage.dishwasher) == @entered.count(usage => usage.dishwasher)
    and (runs <= 1 or not car.is_continuous)
}

// Plans are compared by these in turn.
data Outcome {
  shortfall: Int,
  loses_aim: Bool,
  over_ceiling: Int,
  bill: Int,
  moved: Int,
  higher_peak: Int,
  lower_peak: Int,
}

Outcome is Ordered

fn World.outcome(self, plan: [Usage]) -> Outcome {
  loads = plan.map(usage => model.load(@house(), usage))
  var bill = if @aims.is_empty() {
    model.fees(@family.household, @others, @hours, loads).sum(fee => fee.units * 1000)
  } else {
    0
  }

  var moved = 0, evening = 0, morning = 0
  for at, load in loads {
    bill += load * (@price(at) else 0).units
    if plan[at].heater and not @entered[at].heater { moved += 1 }
    if plan[at].dishwasher and not @entered[at].dishwasher { moved += 1 }
    if @hours[at].clock >= 12 { evening = max(evening, load) } else { morning = max(morning, load) }
  }

  Outcome {
    shortfall: max(@house().car.need.units - model.charged(@house(), @hours, plan), 0),
    loses_aim: @aims.any(month => {
      peaks = model.peaks_with(@others, @hours, loads)
      model.last_step(@family.household, peaks, @family.evening, month.first_day, 0) > month.step
    }),
    over_ceiling: @open.map(at => @over_ceiling(at, plan[at])).max() else 0,
    bill,
    moved,
    higher_peak: max(evening, morning),
    lower_peak: min(evening, morning),
  }
}

// An open hour only counts if it uses more than the least that a plan could leave in it.
fn World.over_ceiling(self, at: Int, usage: Usage) -> Int {
  ceiling = model.ceiling_at(@aims, @hours[at]) else return 0
  load = model.load(@house(), usage)
  if @switchings(at).all(other => model.load(@house(), other) >= load) { return 0 }
  max(load - ceiling, 0)
}

fn World.every_schedule(self) -> List<List<Usage>> {
  charger = @house().car.charger
  powers = [0] + List.filled_by(
    (charger.highest - charger.lowest).units + 1,
    above => charger.lowest.units + above,
  )
  var found: List<List<Usage>> = [@kept()]

  // What's allowed with the car is allowed without it, so the other appliances are sifted first.
  for at in @open {
    found = found.flat_map(plan => @switchings(at).map(usage => replaced(plan, at, usage)))
  }

  found.retain(plan => @is_allowed(plan))
  for at in @open {
    found = found.flat_map(plan => powers.map(power => replaced(plan, at, Usage {
      ..plan[at],
      car: Kw.units(power),
    })))
  }

  found.filter(plan => @is_allowed(plan))
}

fn replaced(plan: [Usage], at: Int, usage: Usage) -> List<Usage> {
  var changed = copy plan
  changed[at] = usage
  changed
}

// A home so small, and with so few open hours, that every schedule can be tried. It has few
// different prices, so that plans often tie.
fn tiny_world(edit rng: Rng) -> World {
  evening = drawn.evening(edit rng)
  step_cost = rng.below(10)
  var household = Household {
    home: tiny_home(edit rng),
    tariff: Tariff {
      steps: List.filled_by(5, step => Step {
        from: MeteredKw.units(step * 15),
        fee: Kroner.units(step * step_cost),
      }),
    },
  }

  for _ in 0..rng.below(5) {
    household.peaks[drawn.shifted(evening, rng.between(-3, 2))] = MeteredKw.units(rng.below(90))
  }

  for _ in 0..rng.below(3) {
    for hour in model.hours(drawn.shifted(evening, one_of(edit rng, [-2, -1, 1]))) {
      household.usage[hour.start] = Usage { other: Kw.units(rng.below(8)) }
    }
  }

  // Even the least saving comes before the number of moved hours.
  price_step = one_of(edit rng, [1, 1000, 1000])
  prices = rng.between(1, 9)
  for hour in model.hours(evening) {
    busy = if model.is_plugged_in(household.home, hour) { 0.35 } else { 0.05 }
    if rng.chance(0.99) {
      household.prices[hour.start] = Ore.units((rng.below(prices) - prices / 3) * price_step)
    }

    household.usage[hour.start] = Usage {
      other: Kw.units(rng.below(3)),
      car: Kw.units(if rng.chance(busy) { rng.between(1, 3) } else { 0 }),
      heater: rng.chance(busy),
      dishwasher: rng.chance(busy),
    }
  }

  loop {
    world = World(Family { household, evening }, some_time(edit rng, evening))
    if world.open.size <= 5 and (world.open.size >= 3 or rng.chance(0.1)) { return world }
  }
}

fn tiny_home(edit rng: Rng) -> Home {
  lowest = rng.between(1, 3)
  departure = one_of(edit rng, [0, 1, 2, 2, 3, 3, 4, 4, 5, 11])
  Home {
    fuse: Kw.units(one_of(edit rng, [3, rng.between(4, 12), rng.between(4, 12)])),
    car: Car {
      charger: Charger { lowest: Kw.units(lowest), highest: Kw.units(lowest + rng.below(3)) },
      stay: Stay { arrival: (24 + departure - rng.between(1, 8)) % 24, departure },
      need: Kw.units(rng.below(14)),
      is_continuous: rng.chance(0.5),
    },
    heater: Switched { power: 0.2, is_continuous: rng.chance(0.3) },
    dishwasher: Switched { power: 0.1, is_continuous: rng.chance(0.3) },
  }
}

// Returns a time before, during or after the night, often on the hour or just beside it.
fn some_time(edit rng: Rng, evening: time.Date) -> Moment {
  evening.start_of_day() + 1h * rng.between(9, 36) + 1ms * one_of(edit rng, [-1, 0, 1, 1_800_000])
}

test "no schedule is better than the plan, whenever and on whichever night it's made" (seed: Int) {
  set_time_limit(120s)
  var rng = random.new(seed)
  for _ in 0..10 { expect_the_best(tiny_world(edit rng)) }
}

test "with an aim, no schedule is better than the plan either" (seed: Int) {
  set_time_limit(120s)
  var rng = random.new(seed)
  for _ in 0..10 {
    World { family, now, .. } = tiny_world(edit rng)
    var aiming = copy family
    aiming.household.tariff.aim = MeteredKw.units(rng.below(5) * 15)
    aiming.household.home.margin = Kw.units(one_of(edit rng, [0, 0, 1, 2, 4]))

    // These steps are far enough apart for a plan to pass a ceiling and still keep the aim.
    if rng.chance(0.7) {
      width = rng.between(20, 60)
      aiming.household.tariff = Tariff {
        steps: List.filled_by(3, step => Step {
          from: MeteredKw.units(step * width),
          fee: Kroner.units(step * 5),
        }),
        aim: MeteredKw.units(rng.below(2) * width),
      }
    }

    // An hour that a plan can't lower may pass the ceiling, or lose the aim by itself.
    if rng.chance(0.5) {
      aiming.household.home.fuse = 1.2
      hours = model.hours(family.evening)
      aiming.household.usage[hours[rng.below(hours.size)].start] = Usage {
        other: Kw.units(rng.between(2, 8)),
        heater: rng.chance(0.5),
        dishwasher: true,
      }
    }

    expect_the_best(World(aiming, now))
  }
}

fn expect_the_best(world: World) {
  if world.open.first_where(at => world.price(at) is none) is some(unpriced) {
    expect world.propose() fails :no_price(hour) and hour.start == world.hours[unpriced].start
    return
  }

  best = world.every_schedule().map(schedule => world.outcome(schedule)).min() else {
    expect world.propose() fails :over_fuse(_) | :no_room
    return
  }

  plan = world.propose()
  expect world.is_allowed(plan)
  if best.loses_aim {
    expect plan == world.without_aim().propose()
  } else {
    expect world.outcome(plan) == best
  }
}

// The hours that the water heater and the dishwasher have had, and the car's runs so far.
data Progress { heater: Int, dishwasher: Int, runs: Int, is_charging: Bool }

// Returns the most that any schedule could give the car, whatever it cost, or none if there's no
// schedule. Of those that have made the same progress, only the fullest needs to be followed.
fn World.most_charge(self) -> Int? {
  kept = @kept()
  car = @house().car
  var fullest =
    Map.of_pairs([(Progress { heater: 0, dishwasher: 0, runs: 0, is_charging: false }, 0)])
  for at in 0..@hours.size {
    var next = Map<Progress, Int>()
    for usage in if @open.has(at) { @with_and_without_car(at) } else { [kept[at]] } {
      if @breaks_the_fuse(at, usage) { continue }
      for so_far, charge in fullest {
        is_charging = usage.car > 0
        runs = if at < (@open.first() else at + 1) {
          one_if(is_charging)
        } else {
          so_far.runs + one_if(is_charging and not so_far.is_charging)
        }

        if car.is_continuous and runs > 1 { continue }
        progress = Progress {
          heater: so_far.heater + one_if(usage.heater),
          dishwasher: so_far.dishwasher + one_if(usage.dishwasher),
          runs: min(runs, 1),
          is_charging,
        }

        next[progress] = max(next.get(progress) else 0, charge + model.given(@house(), usage))
      }
    }

    fullest = next
  }

  fullest
    .filter_map((progress, charge) => {
      is_complete = progress.heater == @entered.count(usage => usage.heater)
        and progress.dishwasher == @entered.count(usage => usage.dishwasher)
      if is_complete { charge } else { none }
    })
    .max()
}

// Returns each switching, and the same with the car taking all that the fuse has left.
fn World.with_and_without_car(self, at: Int) -> List<Usage> {
  charger = @house().car.charger
  @switchings(at) + @switchings(at).filter_map(usage => {
    power = min(@house().fuse - Kw.units(model.load(@house(), usage)), charger.highest)
    if power >= charger.lowest { Usage { ..usage, car: power } } else { none }
  })
}

fn one_if(condition: Bool) -> Int {
  if condition { 1 } else { 0 }
}

test "on a whole night in an ordinary home, a plan is only short if every schedule is" (seed: Int) {
  set_time_limit(120s)
  family = drawn.family(seed)
  var rng = random.stream(seed, 1)
  expect_the_fullest(World(family, some_time(edit rng, family.evening)))
}

test "an aim never leaves the car shorter, or the family without a plan" (seed: Int) {
  set_time_limit(120s)
  family = drawn.aiming_family(seed)
  var rng = random.stream(seed, 1)
  expect_the_fullest(World(family, some_time(edit rng, family.evening)))
}

fn expect_the_fullest(world: World) {
  most = world.most_charge() else {
    expect world.propose() fails :over_fuse(_) | :no_room
    return
  }

  plan = world.propose()
  expect world.is_allowed(plan)
  expect world.outcome(plan).shortfall == max(world.house().car.need.units - most, 0)

  outcome = world.outcome(plan)
  if outcome.loses_aim { expect plan == world.without_aim().propose() }

  // A family whose own hours keep the rules is never offered worse ones.
  if world.is_allowed(world.kept()) { expect_no_worse(outcome, world.outcome(world.kept())) }

  // Nor does it help to move a little of the charge from one hour to another.
  for from in world.open.filter(at => plan[at].car > 0) {
    for to in world.open {
      var nudged = copy plan
      nudged[from].car -= 0.1
      nudged[to].car += 0.1
      if world.is_allowed(nudged) { expect_no_worse(outcome, world.outcome(nudged)) }
    }
  }
}

// Among plans that lose an aim, the aim's order doesn't apply.
fn expect_no_worse(plan: Outcome, other: Outcome) {
  expect plan <= other or (plan.loses_aim and other.loses_aim)
}

// Returns the latest earlier night with any charging, and the schedule that repeats it.
fn World.repeat(self) -> (time.Date, List<Usage>)? {
  household = @family.household
  charged_nights = household.usage.filter_map((start, usage) => {
    hour = model.wall_hour(start)
    evening = if hour.clock >= 12 { hour.day } else { drawn.shifted(hour.day, -1) }
    if usage.car > 0 and evening < @family.evening { evening } else { none }
  })

  earlier = try charged_nights.max()
  var power_at = Map<Int, Kw>()
  for hour in model.hours(earlier) { power_at[hour.clock] = household.usage[hour.start].car }

  var plan = @kept()
  for at in @open {
    plan[at].car = power_at.get(@hours[at].clock) else power_at[1]
  }

  (earlier, plan)
}

// Whether the schedule keeps the rules, and no other would leave the car less short.
fn World.may_be_proposed(self, plan: [Usage]) -> Bool {
  @keeps_the_rules(plan)
    and model.charged(@house(), @hours, plan)
      >= min(@house().car.need.units, @most_charge() else panic("this is a schedule"))
}

// Gives some other nights a run of charging, which may have pauses or be beyond the charger. They
// lean toward the nights when the clocks change.
fn with_other_charging(take family: Family, edit rng: Rng) -> Family {
  charger = family.household.home.car.charger
  year = family.evening.year
  for date in [
    drawn.shifted(family.evening, one_of(edit rng, [-1, -1, -2, 1])),
    drawn.shifted(model.last_sunday(year, 3), -1),
    drawn.shifted(model.last_sunday(year, 10), -1),
    drawn.shifted(model.last_sunday(year - 1, 10), -1),
  ] {
    if date == family.evening or rng.chance(0.5) { continue }
    (first, last) = (rng.below(14), rng.between(13, 24))
    slips = F64(one_of(edit rng, [0, 0, 10])) / 100
    for at, hour in model.hours(date) {
      power = rng.between(charger.lowest.units, charger.highest.units)
      car = if rng.chance(slips) { one_of(edit rng, [0, 0, power + 1]) } else { power }
      family.household.usage[hour.start] = Usage {
        car: Kw.units(if first <= at <= last { car } else { 0 }),
      }
    }
  }

  family
}

test "r copies the last charging whenever that keeps the rules, and changes nothing else" (
  seed: Int,
) {
  set_time_limit(120s)
  var rng = random.new(seed)
  for round in 0..10 {
    base = if round == 0 { drawn.aiming_family(seed) } else { tiny_world(edit rng).family }
    family = with_other_charging(base, edit rng)
    world = World(family, some_time(edit rng, family.evening))
    expect_a_repeat(world, wait: 30m * rng.below(4))
    expect_a_repeat(world, wait: 1h * rng.below(30))
  }
}

// Presses r, and then Enter after a wait.
fn expect_a_repeat(world: World, wait: Duration) {
  var app = App.new(world.family.household, world.family.evening)
  app.propose(:repeat, world.now)
  expect_shown(app, world)
  shown = copy (app.proposal else return).plan

  later = World(world.family, world.now + wait)
  app.accept(later.now)
  is_too_late = later.is_over and not world.is_over
  expect (app.message == "The car has left, so the plan wasn't used.") == is_too_late
  if is_too_late {
    expect app.household == world.family.household and app.proposal is none
    return
  }

  if not app.message.starts_with("The plan is in the grid.") {
    expect later.open != world.open or later.past != world.past
    return expect_shown(app, later)
  }

  expect later.repeat()?.1 == shown and later.may_be_proposed(shown)
  var expected = copy world.family.household
  for at, hour in world.hours { expected.usage[hour.start] = shown[at] }
  expect app.household == expected
}

fn expect_shown(app: App, world: World) {
  expect app.household == world.family.household
  (earlier, plan) = world.repeat() else {
    expect app.proposal is none and app.message == "No plan: no earlier night has any charging."
    return
  }

  if world.may_be_proposed(plan) {
    expect app.proposal is some(proposal)
      and proposal.plan == plan
      and proposal.origin == :repeated(earlier)
  } else {
    expect app.proposal is none and app.message.starts_with("No plan: ")
  }
}
