// What the family should know about a night, in words. The screen and the printout both show these.
import ./aim
import ./bill
import ./calendar
import ./home { Appliance }
import ./night { Hour, Night }
import ./step_up

pub type Level = fine | caution | danger

pub data Finding { level: Level, text: Text }

// Returns the findings with the most serious first, so that a small screen still shows those.
pub fn about(night: Night) -> List<Finding> {
  // What's said about the car and about the fee is never left out.
  claim result.has(charge(night)) and result.has(step(night))
  claim if other_use(night) is some(finding) { result.has(finding) }

  // Nor is a continuous appliance ever stopped and started again without a warning.
  claim if Appliance.all.any(appliance => is_interrupted(night, appliance)) {
    result.any(
      finding => finding.level is :caution and finding.text.starts_with("Marked as continuous")
    )
  }

  // Nor does an appliance ever run above its month's ceiling without one.
  claim if passes_a_ceiling(night) {
    result.any(
      finding => finding.level is :caution and finding.text.starts_with("Over the ceiling")
    )
  }

  all: [Finding?; 9] = [
    fuse(night),
    charge(night),
    charger(night),
    other_use(night),
    step(night),
    over_ceiling(night),
    pauses(night),
    away(night),
    prices(night),
  ]
  found = (all.filter_map(finding => finding) + lost_aims(night)).sorted_by(
    finding => -Int(finding.level)
  )
  prove if over_ceiling(night) is some(finding) { found.has(finding) }
  prove if pauses(night) is some(finding) { found.has(finding) }
  found
}

spec fn is_interrupted(night: Night, appliance: Appliance) -> Bool {
  is_marked = match appliance {
    :car => night.home.car.is_continuous
    :heater => night.home.heater.is_continuous
    :dishwasher => night.home.dishwasher.is_continuous
  }

  is_marked and any pause in 0..night.hours.size {
    not runs_in(night.hours[pause], appliance)
      and (any earlier in 0..pause { runs_in(night.hours[earlier], appliance) })
      and (any later in pause..night.hours.size { runs_in(night.hours[later], appliance) })
  }
}

spec fn passes_a_ceiling(night: Night) -> Bool {
  aims = aim.aims(night) else return false
  any hour in night.hours {
    (hour.usage.car > 0 or hour.usage.heater or hour.usage.dishwasher)
      and (if hour.clock >= 12 { aims.evening } else { aims.morning }).ceiling is some(ceiling)
      and night.load(hour) > ceiling
  }
}

spec fn runs_in(hour: Hour, appliance: Appliance) -> Bool {
  match appliance {
    :car => hour.usage.car > 0
    :heater => hour.usage.heater
    :dishwasher => hour.usage.dishwasher
  }
}

fn fuse(night: Night) -> Finding? {
  hours = try hours_where(night, hour => night.is_over_fuse(hour))
  Finding { level: :danger, text: "Over the {night.home.fuse} kW main fuse at {hours}." }
}

fn charge(night: Night) -> Finding {
  // A shortfall is stated with its amount, and there's no alarm without one.
  claim if night.shortfall() > 0 {
    result.level is :danger and result.text.starts_with("The car is {night.shortfall()} kWh short")
  } else {
    result.level is :fine
  }

  need = night.home.car.need
  departure = "{night.home.car.stay.departure.zero_pad(2)}:00"
  if night.shortfall() == 0 {
    return Finding { level: :fine, text: "The car has its {need} kWh by {departure}." }
  }

  Finding {
    level: :danger,
    text: "The car is {night.shortfall()} kWh short at {departure}: it gets {night.charged()} of {need} kWh.",
  }
}

fn charger(night: Night) -> Finding? {
  hours = try hours_where(night, hour => not night.home.car.charger.can_give(hour.usage.car))
  Finding { level: :danger, text: "The charger can't give the power that's set at {hours}." }
}

fn step(night: Night) -> Finding {
  // A rise in the fee is stated with its amount, and there's no warning without one. Only the
  // appliances are cleared then, since other use may still raise it.
  claim if bill.added_fee(night) > 0 {
    result.level is :caution
      and result.text.starts_with("Step up: the monthly fee rises by {bill.added_fee(night)} kr")
  } else {
    result.level is :fine and result.text.starts_with("The appliances don't raise")
  }

  lines = step_up.step_lines(night)
  hours = hours_where(night, hour => lines.is_reached(night, hour))
    else return Finding { level: :fine, text: "The appliances don't raise the monthly fee." }
  Finding {
    level: :caution,
    text: "Step up: the monthly fee rises by {bill.added_fee(night)} kr because of {hours}.",
  }
}

fn other_use(night: Night) -> Finding? {
  claim (result is not none) == (bill.other_use_fee(night) > 0)
  claim if result is some(finding) {
    finding.level is :caution and finding.text.ends_with("by {bill.other_use_fee(night)} kr.")
  }

  rise = bill.other_use_fee(night)
  if rise == 0 { return none }
  Finding { level: :caution, text: "Other use alone raises the monthly fee by {rise} kr." }
}

fn over_ceiling(night: Night) -> Finding? {
  claim (result is not none) == passes_a_ceiling(night)
  claim if result is some(finding) {
    finding.level is :caution and finding.text.starts_with("Over the ceiling")
  }

  aims = try aim.aims(night)
  hours = try hours_where(night, hour => {
    night.load(hour) > hour.usage.other and aims.on_day_of(hour).excess(night.load(hour)) > 0
  })

  Finding { level: :caution, text: "Over the ceiling at {hours}." }
}

fn lost_aims(night: Night) -> List<Finding> {
  wanted = night.tariff.aimed_step() else return []
  lost = aim.aiming_for(night, wanted).by_month().filter(monthly => monthly.step != wanted)
  lost.map(monthly => {
    month = calendar.month_name(monthly.month)
    (before, after) = (night.tariff.step_name(wanted), night.tariff.step_name(monthly.step))
    Finding { level: :caution, text: "{month} can't stay in {before}, so its aim is {after}." }
  })
}

// A plan adds no pause, but it keeps those that were entered.
fn pauses(night: Night) -> Finding? {
  claim (result is not none) == Appliance.all.any(appliance => is_interrupted(night, appliance))
  claim if result is some(finding) {
    finding.level is :caution and finding.text.starts_with("Marked as continuous")
  }

  paused = Appliance.all.filter(
    appliance => night.home.is_continuous(appliance) and has_pause(night, appliance)
  )
  if paused.is_empty() { return none }
  titles = paused.map(appliance => appliance.title).join(", ")
  Finding { level: :caution, text: "Marked as continuous, but has a pause: {titles}." }
}

fn has_pause(night: Night, appliance: Appliance) -> Bool {
  first = night.hours.find_where(hour => night.is_on(appliance, hour)) else return false
  last = night.hours.find_last_where(hour => night.is_on(appliance, hour)) else first
  any at in first..last { not night.is_on(appliance, night.hours[at]) }
}

fn away(night: Night) -> Finding? {
  hours = try hours_where(night, hour => hour.usage.car > 0 and not night.is_plugged_in(hour))
  Finding {
    level: :caution,
    text: "The car isn't plugged in at {hours}, so that charge doesn't count.",
  }
}

fn prices(night: Night) -> Finding? {
  hours = try hours_where(night, hour => hour.price is none)
  Finding { level: :caution, text: "Left out of the bill, with no price yet: {hours}." }
}

// Names the hours that pass the test, as in "18:00–20:00, 03:00–04:00", if there are any.
fn hours_where(night: Night, test: fn(Hour) -> Bool) -> Text? {
  claim (result is not none) == night.hours.any(hour => test(hour))

  if not night.hours.any(hour => test(hour)) { return none }

  var spans = List<Text>()
  for run in night.hours.chunks_by(hour => test(hour)) {
    if not test(run[0]) { continue }
    if run.size == night.hours.size { return "all hours" }
    spans.push("{run[0].name()}–{calendar.time_name(run[0].start + 1h * run.size)}")
  }

  spans.join(", ")
}
