// The main page: the grid, the bill and the warnings.
import extra/term_ui as ui
import extra/tui { Run }
import ./app { App }
import ./bill
import ./calendar
import ./findings
import ./grid
import ./home { Appliance }
import ./night { Hour, Night }
import ./palette
import ./peak_fee
import ./proposals { Proposal }
import ./units { in_kroner }

pub fn show(edit app: App) {
  // Every finding about the night that's shown goes on the screen.
  claim every finding in findings.about((old app).shown_night()) { ui.text(finding.text) called }

  night = app.shown_night()
  ui.canvas(
    height: :fixed(grid.height(night)),
    (edit frame) => grid.draw_cells(edit frame, night, app.cursor),
  )
  ui.canvas((edit frame) => grid.draw_bars(edit frame, night, app.cursor))
  for finding in findings.about(night) {
    ui.text(finding.text, style: palette.for_level(finding.level))
  }

  if app.proposal?.origin is some(:planned(some(tradeoff))) { ui.text(tradeoff.sentence()) }
  show_bill(night)
  if app.draft is none { handle_arrows(edit app, night) }
}

// Says what the selected cell is, or what a change to it would cost.
pub fn hint(app: App) -> Text {
  if app.proposal is some(proposal) { return proposal_hint(app.night(), proposal) }

  hour = app.hour()
  when = calendar.day_and_time(hour.start)
  match app.row() {
    :price => match hour.price {
      some(price) => "Price at {when}: {price} øre/kWh."
      none => "Price at {when}: type it in øre/kWh, or several with spaces between."
    }
    :other => "The rest of the home at {when}: {hour.usage.other} kW."
    :appliance(appliance) =>
      "{appliance.title} at {when}: {appliance_hint(app.night(), hour, appliance)}."
  }
}

fn proposal_hint(entered: Night, proposal: Proposal) -> Text {
  if proposal.window.start == proposal.window.end {
    return "No whole hour is left before the car leaves."
  }

  match proposal.origin {
    :planned(_) => plan_hint(entered, proposal)
    :repeated(evening) => "Repeats the charging from {calendar.day_name(evening)}."
  }
}

fn plan_hint(entered: Night, proposal: Proposal) -> Text {
  saving =
    in_kroner(bill.night_cost(entered) - bill.night_cost(entered.with_schedule(proposal.plan)))
  comparison = if saving >= 0 { "{saving} kr less" } else { "{-saving} kr more" }
  "Proposed plan from {entered.hours[proposal.window.start].name()}: {comparison} than the hours you entered."
}

fn appliance_hint(night: Night, hour: Hour, appliance: Appliance) -> Text {
  power = night.home.power_of(appliance, hour.usage)
  if power > 0 { return priced(power, hour) }

  usage = night.home.switched(appliance, hour.usage, is_on: true)
  rise = bill.fee_rise_if(night, hour, usage)
  offer = "would take {priced(night.home.power_of(appliance, usage), hour)}"
  if night.home.load(usage) > night.home.fuse { return "{offer}, and overload the fuse" }
  if rise > 0 { "{offer}, plus {rise} kr in fee" } else { offer }
}

fn priced(energy: units.Power, hour: Hour) -> Text {
  price = hour.price else return "{energy} kWh"
  "{energy} kWh for {in_kroner(units.cost_of(energy, price))} kr"
}

fn handle_arrows(edit app: App, night: Night) {
  if ui.is_pressed(:left) { app.move(hours: -1) }
  if ui.is_pressed(:right) { app.move(hours: 1) }
  if ui.is_pressed(:up) { app.move(down: -1) }
  if ui.is_pressed(:down) { app.move(down: 1) }
  if ui.is_pressed(:home) { app.move(hours: -night.hours.size) }
  if ui.is_pressed(:end) { app.move(hours: night.hours.size) }
}

fn show_bill(night: Night) {
  energy = in_kroner(bill.energy_cost(night))
  bill_line(
    "This night",
    in_kroner(bill.night_cost(night)),
    "{energy} for energy, noon to noon + {bill.added_fee(night)} more in fee",
  )
  for monthly in peak_fee.current_fees(night) {
    peaks = monthly.counted.map(reading => reading.peak.text()).join(", ")
    detail =
      "step {night.tariff.step_name(monthly.step)}: peaks {peaks} average {monthly.average()}"
    bill_line("{calendar.month_name(monthly.month)} fee", monthly.fee, detail)
  }
}

fn bill_line(title: Str, amount: units.Kroner, detail: Str) {
  ui.styled_text([
    Run { text: title.pad_end(14) },
    Run { text: "{amount.text().pad_start(7)} kr  ", style: palette.strong },
    Run { text: detail, style: palette.muted },
  ])
}
