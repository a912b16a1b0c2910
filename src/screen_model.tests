// Reads the screen of a drawn household, and compares it with the model's fee.
import random
import time { Date }
import ./calendar
import ./drawn { Family }
import ./home { Usage }
import ./household { Household }
import ./model { WallHour }
import ./sitting { Sitting, says }
import ./tariff
import ./timers
import ./units { Kroner, Kw, MeteredKw }

const whole_grid = (140, 40)

// The model's view of a night. `idle` has the loads with all three appliances off.
data Case {
  household: Household,
  others: Map<Date, Int>,
  hours: List<WallHour>,
  usage: List<Usage>,
  loads: List<Int>,
  idle: List<Int>,
  aims: List<model.MonthAim>,
}

fn Case.new(family: Family) -> Case {
  usage = model.schedule(family.household, family.evening)
  Case {
    household: family.household,
    others: model.peaks_without(family.household, family.evening),
    hours: model.hours(family.evening),
    loads: model.loads(family.household, family.evening),
    idle: usage.map(each_hour => each_hour.other.units),
    aims: model.aims(family.household, family.evening),
    usage,
  }
}

fn Case.positions(self) -> List<Int> { List.filled_by(@hours.size, at => at) }

fn Case.fee(self, loads: [Int]) -> Kroner {
  model.fees(@household, @others, @hours, loads).sum(fee => fee)
}

fn Case.added_fee(self, loads: [Int]) -> Kroner { @fee(loads) - @fee(@idle) }

// Returns the loads if the appliances only ran in some of their hours.
fn Case.keeping(self, is_kept: fn(Int) -> Bool) -> List<Int> {
  @positions().map(at => if is_kept(at) { @loads[at] } else { @idle[at] })
}

// Returns the loads without the hours that raise the fee by themselves.
fn Case.staying(self) -> List<Int> {
  @keeping(at => @added_fee(@keeping(other => other == at)) == 0)
}

// Returns the loads with one hour at `load`, and the appliances off for the rest of its day.
fn Case.trying(self, loads: [Int], at: Int, load: Int) -> List<Int> {
  var tried = @positions()
    .map(other => if @hours[other].day == @hours[at].day { @idle[other] } else { loads[other] })
  tried[at] = max(load, @idle[at])
  tried
}

// Returns the grid's cells in the line that's some lines below the one with this title.
fn Case.cells(self, screen: Str, title: Str, below: Int = 0) -> List<Text> {
  lines = screen.lines()
  found = lines.find_where(line => line.starts_with(title)) else panic("no such row")
  chars = lines[found + below].pad_end(whole_grid.0).char_list()
  @positions()
    .map(at => Text(chars[10 + at * 5..15 + at * 5].map(char => "{char}").join("").trim()))
}

// Names the runs of hours that are marked, as the warnings do.
fn Case.spans(self, is_marked: [Bool]) -> Text {
  if is_marked.all(marked => marked) { return "all hours" }
  starts = @positions().filter(at => is_marked[at] and is_marked.get(at - 1) != true)
  ends = @positions().filter(at => is_marked[at] and is_marked.get(at + 1) != true)
  List
    .filled_by(starts.size, run => {
      "{model.time_name(@hours[starts[run]].start)}–{model.time_name(@hours[ends[run]].start + 1h)}"
    })
    .join(", ")
}

fn screen_of(family: Family, size: (Int, Int) = whole_grid) -> Text {
  var sitting = Sitting.of(family, size)
  sitting.press("")
}

test "Step up at is the lowest total that raises the fee" (seed: Int) {
  family = drawn.family(seed)
  case = Case(family)
  staying = case.staying()
  for at, cell in case.cells(screen_of(family), "Step up at") {
    if Kw.read(cell) is some(line) {
      expect case.added_fee(case.trying(staying, at, line.units)) > 0
      expect case.added_fee(case.trying(staying, at, line.units - 1)) == 0
    } else {
      expect cell == "–" and case.added_fee(case.trying(staying, at, 4000)) == 0
    }
  }
}

test "the hours that raise the fee are marked and named, with what they add" (seed: Int) {
  family = drawn.family(seed)
  case = Case(family)
  staying = case.staying()
  is_marked =
    case.positions().map(at => case.added_fee(case.trying(staying, at, case.loads[at])) > 0)
  screen = screen_of(family)
  expect case.cells(screen, "Step up at", below: 1) == case.positions().map(
    at => Text(
      if case.loads[at] > case.household.home.fuse.units {
        "FUSE"
      } else if is_marked[at] {
        "STEP"
      } else {
        ""
      }
    )
  )

  // With the appliances off in just those hours, the fee is back where it was.
  expect case.added_fee(case.keeping(at => not is_marked[at])) == 0

  added = case.added_fee(case.loads)
  warning = if added > 0 {
    "Step up: the monthly fee rises by {added} kr because of {case.spans(is_marked)}."
  } else {
    "The appliances don't raise the monthly fee."
  }

  expect says(screen, warning)

  // A crowded screen may cut a long list of hours short, but not the amount.
  expect says(screen_of(family, (80, 24)), warning.cut_text("because").0)
  expect says(timers.sheet(family.household.night(family.evening)), warning)
}

// Returns how much higher each month's fee is with these loads than without the night at all.
fn Case.rises(self, loads: [Int]) -> List<Kroner> {
  var found = List<Kroner>()
  with_night = model.fees(@household, @others, @hours, loads)
  for month, without in model.fees_from(@household, @others, @hours) {
    if without is some(fee) and with_night[month] > fee { found.push(with_night[month] - fee) }
  }

  found
}

test "no night raises a month's fee without a warning, and other use's has its amount" (seed: Int) {
  var family = drawn.family(seed)
  var rng = random.stream(seed, 1)
  hours = model.hours(family.evening)
  for _ in 0..rng.below(4) {
    family.household.usage[hours[rng.below(hours.size)].start] = Usage {
      other: Kw.units(rng.below(150)),
    }
  }

  case = Case(family)
  rise = case.rises(case.idle).sum(amount => amount)
  for page in [screen_of(family, (80, 24)), timers.sheet(family.household.night(family.evening))] {
    if rise > 0 {
      expect page.contains("Other use alone raises the monthly fee by {rise} kr.")
    } else {
      expect not page.contains("Other use alone")
    }

    if not case.rises(case.loads).is_empty() {
      expect page.contains("Other use alone raises")
        or page.contains("Step up: the monthly fee rises")
    }
  }
}

test "an appliance's cell has its power, or △ if turning it on would raise the fee" (seed: Int) {
  family = drawn.family(seed)
  case = Case(family)
  house = family.household.home
  screen = screen_of(family)
  for (title, full, powers) in [
    ("Car", house.car.charger.highest, case.usage.map(usage => Kw(usage.car))),
    (
      "Hot water",
      house.heater.power,
      case.usage.map(usage => power_if(usage.heater, house.heater)),
    ),
    (
      "Dishwasher",
      house.dishwasher.power,
      case.usage.map(usage => power_if(usage.dishwasher, house.dishwasher)),
    ),
  ] {
    for at, cell in case.cells(screen, title) {
      var turned_on = copy case.loads
      turned_on[at] += full.units
      is_dearer = case.fee(turned_on) > case.fee(case.loads)
      expect cell == if powers[at] > 0 { powers[at].text() } else if is_dearer { "△" } else { "·" }
    }
  }
}

fn power_if(is_on: Bool, appliance: home.Switched) -> Kw {
  if is_on { appliance.power } else { 0 }
}

test "the screen has each hour's total, the night's bill and each month's fee" (seed: Int) {
  family = drawn.family(seed)
  case = Case(family)
  screen = screen_of(family)
  expect case.cells(screen, "Hour") == case.hours.map(hour => hour.clock.zero_pad(2))
  expect case.cells(screen, "Total kW") == case.loads.map(load => Kw.units(load).text())

  // This is in thousandths of an øre.
  exact = case.positions()
      .sum(at => case.loads[at] * case.household.prices[case.hours[at].start].units)
    + case.added_fee(case.loads).units * 1000
  expect says(screen, "This night {Kroner.units(exact.sign() * ((exact.abs() + 500) / 1000))} kr")

  fee_lines = screen.lines().filter(line => line.contains(" kr  step "))
  expect fee_lines.map(line => Text(line.words().list()[2]))
    == model.fees(case.household, case.others, case.hours, case.loads).map(fee => fee.text())
}

test "the Ceiling row has each hour's month's ceiling" (seed: Int) {
  family = drawn.aiming_family(seed)
  case = Case(family)
  screen = screen_of(family)
  ceilings = case.hours.map(hour => model.ceiling_at(case.aims, hour))
  if ceilings.all(ceiling => ceiling is none) {
    expect not screen.contains("Ceiling")
  } else {
    expect case.cells(screen, "Ceiling")
      == ceilings.map(ceiling => ceiling.map(tenths => Kw.units(tenths).text()) else "–")
  }
}

test "just the hours in which an appliance runs above the ceiling are warned of" (seed: Int) {
  family = drawn.aiming_family(seed)
  case = Case(family)
  is_over = case.positions().map(at => {
    usage = case.usage[at]
    (usage.car > 0 or usage.heater or usage.dishwasher)
      and model.ceiling_at(case.aims, case.hours[at]) is some(ceiling)
      and case.loads[at] > ceiling
  })

  for page in [screen_of(family), timers.sheet(family.household.night(family.evening))] {
    if is_over.has(true) {
      expect says(page, "Over the ceiling at {case.spans(is_over)}.")
    } else {
      expect not page.contains("Over the ceiling")
    }
  }

  expect screen_of(family, (80, 24)).contains("Over the ceiling at") == is_over.has(true)
}

test "the screen and the sheet name just the months that have lost the aim" (seed: Int) {
  family = drawn.aiming_family(seed)
  rates = family.household.tariff
  lost = Case(family).aims.filter(aim => rates.aim != rates.steps[aim.step].from)
  for page in [screen_of(family, (80, 24)), timers.sheet(family.household.night(family.evening))] {
    said = page.lines().filter(line => line.contains("can't stay in"))
    expect said.size == lost.size
    for at, aim in lost {
      expect said[at].starts_with(calendar.month_name(aim.first_day.year_month()))
      expect said[at].ends_with("so its aim is {rates.step_name(aim.step)}.")
    }
  }
}

// Returns the screen with a plan on it, and that plan's energy cost in thousandths of an øre.
fn proposed(family: Family) -> (Text, Int)? {
  var sitting = Sitting.of(family, (80, 24))
  screen = sitting.press("p")
  plan = try sitting.app.proposal?.plan
  var cost = 0
  for at, hour in model.hours(family.evening) {
    cost += model.load(family.household.home, plan[at]) * family.household.prices[hour.start].units
  }

  (screen, cost)
}

test "one step higher saves what setting that aim does, on each morning that's left" (seed: Int) {
  set_time_limit(120s)
  var family = drawn.aiming_family(seed)
  family.household.home.heater.is_continuous = true  // Moving both is slow, and tested elsewhere.
  (screen, cost) = proposed(family) else return
  steps = copy family.household.tariff.steps
  step = (Case(family).aims.last() else panic("it has an aim")).step
  if step == steps.size - 1 {
    expect not screen.contains("One step higher")
    return
  }

  family.household.tariff.aim = steps[step + 1].from
  (_, higher_cost) = proposed(family) else panic("an aim took the plan away")
  morning = drawn.shifted(family.evening, 1)
  var nights = 0
  while drawn.shifted(morning, nights).month == morning.month { nights += 1 }

  saving = Kroner.units(((cost - higher_cost) * nights + 500) / 1000)
  if saving > 0 {
    count = if nights == 1 { "1 such night" } else { "{nights} such nights" }
    added = steps[step + 1].fee - steps[step].fee
    expect says(screen, "One step higher would save {saving} kr in {count}, and cost {added} kr.")
  } else {
    expect not screen.contains("One step higher")
  }
}

test "Peaks has each day's entered peak, or else the one from the grids" (seed: Int) {
  family = drawn.family(seed)
  case = Case(family)
  var sitting = Sitting.of(family, (80, 70))
  lines = sitting.press("\t").lines().filter(line => line.contains(" kW"))
  expect lines.size >= 28
  for position, line in lines {
    day = drawn.shifted(family.evening.with_day(1), position)
    if family.household.peaks.get(day) is some(entered) {
      expect line.contains(" {entered} kW")
      continue
    }

    var from_grids =
      case.positions().filter(at => case.hours[at].day == day).map(at => case.loads[at] * 10)
    if case.others.get(day) is some(other) { from_grids.push(other) }
    expect match from_grids.max() {
      some(peak) => line.contains(" {MeteredKw.units(peak)} kW from the grid")
      none => line.trim().ends_with("– kW")
    }
  }
}

test "the screen and the sheet name just the continuous appliances that have a pause" (seed: Int) {
  family = drawn.family(seed)
  case = Case(family)
  house = family.household.home
  var paused = List<Text>()
  for (title, is_continuous, is_on) in [
    ("Car", house.car.is_continuous, case.usage.map(usage => usage.car > 0)),
    ("Water heater", house.heater.is_continuous, case.usage.map(usage => usage.heater)),
    ("Dishwasher", house.dishwasher.is_continuous, case.usage.map(usage => usage.dishwasher)),
  ] {
    starts = case.positions().count(at => is_on[at] and is_on.get(at - 1) != true)
    if is_continuous and starts > 1 { paused.push(title) }
  }

  for page in [screen_of(family, (80, 24)), timers.sheet(family.household.night(family.evening))] {
    if paused.is_empty() {
      expect not page.contains("continuous")
    } else {
      expect page.contains("Marked as continuous, but has a pause: {paused.join(", ")}.")
    }
  }
}

// Returns what should be said of the car, if the night had this schedule.
fn Case.car_finding(self, usage: [Usage]) -> Text {
  car = @household.home.car
  departure = "{car.stay.departure.zero_pad(2)}:00"
  charged = Kw.units(model.charged(@household.home, @hours, usage))
  if charged >= car.need { return "The car has its {car.need} kWh by {departure}." }
  "The car is {car.need - charged} kWh short at {departure}: it gets {charged} of {car.need} kWh."
}

test "the shortfall is stated for the grid, for a plan, and on the sheet once that's accepted" (
  seed: Int,
) {
  var family = drawn.family(seed)
  family.household.home.heater.is_continuous = true  // Moving both is slow, and tested elsewhere.
  case = Case(family)
  var sitting = Sitting.of(family, (80, 24))
  expect says(sitting.press(""), case.car_finding(case.usage))

  screen = sitting.press("p")
  plan = sitting.app.proposal.map(proposal => proposal.plan) else copy case.usage
  expect says(screen, case.car_finding(plan))
  expect says(sitting.press("\r"), case.car_finding(plan))
  expect model.schedule(sitting.app.household, family.evening) == plan
  expect timers.sheet(sitting.app.night()).lines().has(case.car_finding(plan))
}

test "the shortfall and the step up are still seen when every warning needs several lines" {
  var family = drawn.family(0)
  family.household.tariff = tariff.Tariff.typical()
  family.household.home = home.Home.typical()
  family.household.home.car.stay.arrival = 5
  family.household.home.car.need = 200
  family.household.home.car.is_continuous = true
  for hour in model.hours(family.evening) {
    family.household.usage[hour.start] = Usage { car: if hour.clock % 2 == 0 { 99 } else { 0 } }
    if hour.clock % 2 == 0 { _ = family.household.prices.swap_remove(hour.start) }
  }

  screen = screen_of(family, (80, 24))
  expect says(screen, "The car is 192.6 kWh short at 07:00: it gets 7.4 of 200.0 kWh.")
  expect says(screen, "Over the 14.4 kW main fuse") and says(screen, "the monthly fee rises by")
  expect says(screen, "has a pause: Car.")
}
