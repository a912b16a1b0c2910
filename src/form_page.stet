// The pages that are a list of fields: past peaks, the home and the fee's steps.
import time { Date }
import extra/term_ui as ui
import ./app { App }
import ./calendar
import ./fields { Field, Setting }
import ./home { Home }
import ./household { Household }
import ./night { Night }
import ./night_peaks
import ./palette
import ./peak_fee { MonthlyFee }
import ./tariff { Tariff }

data Line { title: Text, value: Text, unit: Text = "", remark: Text = "" }

pub fn show(edit app: App) {
  night = app.night()
  fees = peak_fee.current_fees(night)
  lines = app.fields().map(field => line_for(field, app.household, night, fees))
  selected = ui.list(app.page.name, lines.size, app.selected, takes_focus: false, position => {
    line = lines[position]
    text = " {line.title.pad_end(26)}{line.value.pad_start(8)} {line.unit.pad_end(5)}{line.remark}"
    ui.label(text, style: if line.remark.starts_with("◂") { palette.strong } else { palette.plain })
  })

  if app.draft is none { app.selected = selected }
}

fn line_for(field: Field, household: Household, night: Night, fees: [MonthlyFee]) -> Line {
  match field {
    :peak(day) => peak_line(day, household, night, fees)
    :setting(setting) => setting_line(setting, household.home)
    :continuous(appliance) => Line {
      title: "{appliance.title} is continuous",
      value: if household.home.is_continuous(appliance) { "yes" } else { "no" },
    }
    :step(position) => step_line(position, household.tariff, fees)
    :new_step => Line { title: "Add a step", value: "" }
  }
}

fn peak_line(day: Date, household: Household, night: Night, fees: [MonthlyFee]) -> Line {
  entered = household.peaks.get(day)
  counted = fees.flat_map(monthly => monthly.counted)
  remark = match counted.first_where(reading => reading.day == day) {
    none if entered is none and night_peaks.peak_on(night, day) is some(peak) =>
      "  {peak} kW from the grid"
    none => ""
    some(reading) if entered == reading.peak => "◂ counts"
    some(reading) => "◂ counts, with {reading.peak} kW from the grid"
  }

  Line {
    title: calendar.day_name(day),
    value: entered.map(peak => peak.text()) else "–",
    unit: "kW",
    remark,
  }
}

fn step_line(position: Size, tariff: Tariff, fees: [MonthlyFee]) -> Line {
  var marks = fees
    .filter(monthly => monthly.step == position)
    .map(monthly => "◂ {calendar.month_name(monthly.month)}")
  if tariff.aimed_step() == position { marks.push("◂ aim") }
  Line {
    title: tariff.step_name(position),
    value: tariff.steps[position].fee.text(),
    unit: "kr",
    remark: marks.join(" "),
  }
}

fn setting_line(setting: Setting, house: Home) -> Line {
  (title, value, unit) = match setting {
    :fuse => ("Main fuse allows", "{house.fuse}", "kW")
    :need => ("Car needs", "{house.car.need}", "kWh")
    :arrival => ("Car is plugged in at", "{house.car.stay.arrival.zero_pad(2)}:00", "")
    :departure => ("Car leaves at", "{house.car.stay.departure.zero_pad(2)}:00", "")
    :highest_power => ("Charger's highest power", "{house.car.charger.highest}", "kW")
    :lowest_power => ("Charger's lowest power", "{house.car.charger.lowest}", "kW")
    :heater_power => ("Water heater's power", "{house.heater.power}", "kW")
    :dishwasher_power => ("Dishwasher's power", "{house.dishwasher.power}", "kW")
    :margin => ("Margin", "{house.margin}", "kW")
  }

  Line { title, value, unit }
}

pub table hint(field: Field) -> Str {
  :peak(_)                        => "Enter a day's peak only once the day is over, as your grid company reports it."
  :setting(:fuse)                 => "Type the fuse in kW: 40 A at 230 V is 9.2, and 63 A is 14.4."
  :setting(:need)                 => "Type the kWh to charge before the car leaves, including losses."
  :setting(:arrival | :departure) => "Type a whole hour, such as 7 or 17."
  :setting(:lowest_power)         => "Type it in kW. If the charger can't be turned down, type its highest."
  :setting(:highest_power | :heater_power | :dishwasher_power) => "Type it in kW."
  :setting(:margin)               => "Type the kW to keep spare when you aim for a step. It lowers the ceiling."
  :continuous(:car)               => "If it's continuous, a plan charges the car in one unbroken run."
  :continuous(_)                  => "If it's continuous, a plan leaves its hours as you entered them."
  :step(_)                        => "Type your grid company's monthly fee for this step. Delete removes it."
  :new_step                       => "Type the kW at which the new step begins."
}
