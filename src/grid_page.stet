// The main page: the grid, the bill and the warnings.
import extra/term_ui as ui
import extra/tui { Run }
import ./app { App }
import ./bill
import ./calendar
import ./findings
import ./grid
import ./night { Night }
import ./palette
import ./units { in_kroner }

pub fn show(edit app: App) {
  night = app.night()
  ui.canvas(
    height: :fixed(grid.height),
    (edit frame) => grid.draw_cells(edit frame, night, app.cursor),
  )
  ui.canvas((edit frame) => grid.draw_bars(edit frame, night, app.cursor))
  for finding in findings.about(night) {
    ui.text(finding.text, style: palette.for_level(finding.level))
  }

  show_bill(night)

  if ui.is_pressed(:left) { app.move(hours: -1) }
  if ui.is_pressed(:right) { app.move(hours: 1) }
  if ui.is_pressed(:up) { app.move(down: -1) }
  if ui.is_pressed(:down) { app.move(down: 1) }
  if ui.is_pressed(:home) { app.move(hours: -night.hours.size) }
  if ui.is_pressed(:end) { app.move(hours: night.hours.size) }
}

fn show_bill(night: Night) {
  energy = in_kroner(bill.energy_cost(night))
  bill_line(
    "This night",
    in_kroner(bill.night_cost(night)),
    "{energy} for energy, noon to noon + {bill.added_fee(night)} more in fee",
  )
  for monthly in bill.monthly_fees(night, bill.daily_peaks(night)) {
    peaks = monthly.counted.map(reading => reading.peak.text()).join(", ")
    detail =
      "step {night.tariff.step_name(monthly.step)}: peaks {peaks} average {monthly.average()}"
    bill_line("{calendar.month_name(monthly.month)} fee", monthly.fee, detail)
  }
}

fn bill_line(title: Str, amount: units.Kroner, detail: Str) {
  ui.styled_text([
    Run { text: title.pad_end(14) },
    Run { text: "{amount.text().pad_start(7)} kr  ", style: palette.strong },
    Run { text: detail, style: palette.muted },
  ])
}
