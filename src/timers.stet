// The timer settings that make the appliances follow the grid.
import ./aim
import ./bill
import ./calendar
import ./findings
import ./home { Appliance }
import ./night { Night }
import ./units { Power, in_kroner }

// A change of power at the start of the hour at `position`, or at the end of the last hour.
data Timer { position: Size, before: Power, power: Power }

// Returns the page that the family takes around the house.
pub fn sheet(night: Night) -> Text {
  // It has every finding, and so states any shortfall.
  claim every finding in findings.about(night) { result.contains(finding.text) }
  claim if night.shortfall() > 0 { result.contains("The car is {night.shortfall()} kWh short") }

  var lines: List<Text> = ["Timer settings, {calendar.night_name(night.evening)}", ""]
  for appliance in Appliance.all {
    for row, setting in settings(night, appliance) {
      title = if row == 0 { appliance.title } else { "" }
      lines.push(title.pad_end(14) + setting)
    }
  }

  lines.push("")
  lines.append(ceilings(night))
  lines.append(findings.about(night).map(finding => finding.text))
  lines.push("Noon to noon adds {in_kroner(bill.night_cost(night))} kr to the bill.")
  lines.join("\n")
}

fn ceilings(night: Night) -> List<Text> {
  aims = aim.aims(night) else return []
  aims.by_month().filter_map(
    monthly => "{calendar.month_name(monthly.month)}'s ceiling is {try monthly.ceiling} kW."
  )
}

fn settings(night: Night, appliance: Appliance) -> List<Text> {
  lines = timers_for(night, appliance).map(timer => {
    when = calendar.day_and_time(night.hours[0].start + 1h * timer.position)
    "{when}  {action(appliance, timer)}"
  })

  if lines.is_empty() { ["stays off"] } else { lines }
}

fn timers_for(night: Night, appliance: Appliance) -> List<Timer> {
  // Following them in order runs just what the grid has, and leaves nothing running.
  claim every i in 1..result.size { result[i - 1].position < result[i].position }
  claim every position, hour in night.hours {
    power_at(result, position) == match appliance {
      :car => hour.usage.car
      :heater => if hour.usage.heater { night.home.heater.power } else { 0 }
      :dishwasher => if hour.usage.dishwasher { night.home.dishwasher.power } else { 0 }
    }
  }

  claim power_at(result, night.hours.size) == 0
  claim every timer in result { timer.position <= night.hours.size }

  powers = night.hours.map(hour => night.home.power_of(appliance, hour.usage)) + [0]
  var timers = List<Timer>(), before: Power = 0
  for position, power in powers {
    invariant every timer in timers { timer.position < position }
    invariant every earlier in 0..position { power_at(timers, earlier) == powers[earlier] }
    invariant before == (timers.last()?.power else 0)

    if power != before { timers.push(Timer { position, before, power }) }
    before = power
  }

  timers
}

// The power that the latest timer up to this hour has set.
spec fn power_at(timers: [Timer], position: Int) -> Power {
  last = timers.last() else return 0
  if last.position <= position { last.power } else { power_at(timers[..timers.size - 1], position) }
}

fn action(appliance: Appliance, timer: Timer) -> Text {
  if timer.power == 0 { return "off" }
  if appliance is not :car { return "on" }
  if timer.before == 0 { "on at {timer.power} kW" } else { "change to {timer.power} kW" }
}
