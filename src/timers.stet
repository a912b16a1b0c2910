// The timer settings that make the appliances follow the grid.
import ./bill
import ./calendar
import ./findings
import ./home { Appliance }
import ./night { Night }
import ./units { Power, in_kroner }

// Returns the page that the family takes around the house.
pub fn sheet(night: Night) -> Text {
  // It has every finding, and so states any shortfall.
  claim every finding in findings.about(night) { result.contains(finding.text) }
  claim if night.shortfall() > 0 { result.contains("The car is {night.shortfall()} kWh short") }

  var lines: List<Text> = ["Timer settings, {calendar.night_name(night.evening)}", ""]
  for appliance in Appliance.all {
    for row, setting in settings(night, appliance) {
      title = if row == 0 { appliance.title } else { "" }
      lines.push(title.pad_end(14) + setting)
    }
  }

  lines.push("")
  lines.append(findings.about(night).map(finding => finding.text))
  lines.push("Noon to noon adds {in_kroner(bill.night_cost(night))} kr to the bill.")
  lines.join("\n")
}

fn settings(night: Night, appliance: Appliance) -> List<Text> {
  powers = night.hours.map(hour => night.home.power_of(appliance, hour.usage))
  var lines = List<Text>(), before: Power = 0

  // Whatever is still running when the grid ends is turned off then.
  for position, power in powers + [0] {
    if power == before { continue }
    when = calendar.day_and_time(night.hours[0].start + 1h * position)
    lines.push("{when}  {action(appliance, before, power)}")
    before = power
  }

  if lines.is_empty() { ["stays off"] } else { lines }
}

fn action(appliance: Appliance, before: Power, power: Power) -> Text {
  if power == 0 { return "off" }
  if appliance is not :car { return "on" }
  if before == 0 { "on at {power} kW" } else { "change to {power} kW" }
}
