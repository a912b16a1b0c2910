// Repeating an earlier night's charging with r.
import time
import ./app { Page }
import ./drawn
import ./example
import ./helpers { at, evening }
import ./household
import ./night { Night }
import ./sitting { Sitting, aiming, cells, charging, down, escape, home_key, need_of, right }
import ./timers
import ./units

const aimed_charging = "22:2.1 23:2.5 00:3.9 01:1.9 02:1.9 03:1.9 04:3.9 05:3.9"
const repeats_the_14th = "\nRepeats the charging from Wed 14 Jan.\n"

// Accepts the example's plan for an aim of 2–5 kW, and goes to the next night, which has no prices.
fn after_aimed_plan() -> Sitting {
  var sitting = aiming()
  _ = sitting.press("p\r]")
  sitting
}

fn timer_lines(night: Night) -> Text { timers.sheet(night).split_text("\n\n").list()[1] }

// Types powers into a new file's Car row, from a time on the clock, and goes to the next night.
fn after_typing(date: Str, from: time.Hour, powers: Str) -> Sitting {
  family = drawn.Family { household: household.Household.new(), evening: evening(date) }
  var sitting = Sitting.of(family, (80, 24))
  _ = sitting.press(home_key + down + down + right.repeat(at(from)) + powers + "\r]")
  sitting
}

test "r repeats the last charging before the prices are in, and gives the same timers a day later" {
  var sitting = after_aimed_plan()
  screen = sitting.press("r")
  expect charging(sitting) == aimed_charging
  expect cells(screen, "Total kW") == "3.9 3.1 2.6 2.4 2.1 4.9 4.9 4.9 4.9 4.9 4.9 4.9 4.9 2.2"
  expect screen.contains("The car has its 22.0 kWh") and screen.contains(repeats_the_14th)
  expect not screen.contains("One step higher") and not screen.contains("Proposed plan")

  _ = sitting.press("\r")
  before = timer_lines(sitting.app.household.night(example.evening))
  expect before.contains("Wed 22:00  on at 2.1 kW")
  expect timer_lines(sitting.app.night()) == before.replace("Thu", "Fri").replace("Wed", "Thu")
}

test "a repeat has the usual warnings, and doesn't give way to the aim" {
  var sitting = after_aimed_plan()
  screen = sitting.press(down + right.repeat(9) + "2.0\rr")
  expect charging(sitting) == aimed_charging
  expect cells(screen, "Total kW").ends_with("4.9 5.9 4.9 4.9 4.9 2.2")
  expect screen.contains("Step up: the monthly fee rises by 140.00 kr because of 02:00–03:00.")
  expect screen.contains("Over the ceiling at 02:00–03:00.")
}

test "a repeat passes over nights with no charging, and never looks at later ones" {
  var sitting = after_aimed_plan()
  screen = sitting.press("]" + down.repeat(4) + right.repeat(4) + " ]]r")
  expect charging(sitting) == aimed_charging and screen.contains(repeats_the_14th)
  expect sitting.app.shown_night().hours
      .filter(hour => hour.usage.dishwasher)
      .map(hour => Int(hour.clock))
    == [21, 22, 23]

  _ = sitting.press(each("\r", escape))
  before = sitting.app.household
  expect sitting.press("[[[[r").contains("No plan: no earlier night has any charging.")
  expect sitting.app.household == before and sitting.app.proposal is none
}

test "a repeat isn't trimmed to the car's need, and leaves the hours that have begun" {
  var sitting = after_aimed_plan()
  (now, hours, charge) = each(
    ("15:00", aimed_charging, units.Kw(22)),
    ("23:30", "00:3.9 01:1.9 02:1.9 03:1.9 04:3.9 05:3.9", 17.4),
  )
  _ = sitting.press_at("15T{now}", need_of("10") + "r")
  expect charging(sitting) == hours and sitting.app.shown_night().charged() == charge
}

test "Esc keeps my hours in place of a repeat" {
  var sitting = Sitting()
  _ = sitting.press("]" + down + down + right.repeat(3) + " ")
  before = sitting.app.household
  _ = sitting.press("r")
  expect charging(sitting) == "02:7.4 03:7.4 04:7.4"

  _ = sitting.press(escape)
  expect charging(sitting) == "20:7.4" and sitting.app.household == before
}

test "a repeat fills both 02:00 hours, and takes the second of them" {
  var sitting = after_typing("2027-10-29", from: 0, "3 3 3 3 3 3 3")
  _ = sitting.press("r")
  expect charging(sitting) == "00:3.0 01:3.0 02:3.0 02:3.0 03:3.0 04:3.0 05:3.0 06:3.0"

  _ = sitting.press("\r" + home_key + right.repeat(at(2) + 1) + "4\r]r")
  expect charging(sitting) == "00:3.0 01:3.0 02:4.0 03:3.0 04:3.0 05:3.0 06:3.0"
}

test "a repeat skips 02:00 with the clocks, and takes 01:00's power for it the night after" {
  var sitting = after_typing("2027-03-26", from: 23, "3 3 4 5 3 3 3 3")
  _ = sitting.press("r")
  expect charging(sitting) == "23:3.0 00:3.0 01:4.0 03:3.0 04:3.0 05:3.0 06:3.0"

  _ = sitting.press("\r]r")
  expect charging(sitting) == "23:3.0 00:3.0 01:4.0 02:4.0 03:3.0 04:3.0 05:3.0 06:3.0"
}

test "r is among the keys on every page, and works from there" {
  var sitting = after_aimed_plan()
  expect sitting.press("\t".repeat(each(0..Page.all.size)))
    .ends_with("p plan  r as before  q print and quit")
  expect sitting.press("r").contains(repeats_the_14th) and sitting.app.page is :grid
}

test "a repeat that has gone stale is repeated afresh, or else refused" {
  var sitting = after_aimed_plan()
  need = each("10", "22")
  _ = sitting.press_at("15T21:30", need_of(need) + "r")
  before = sitting.app.household
  screen = sitting.press_at("15T22:30", "\r")
  expect sitting.app.household == before
  if need == "10" {
    expect screen.contains("Another hour has begun") and screen.contains(repeats_the_14th)
    expect sitting.press("\r").contains("The plan is in the grid.")
    expect charging(sitting) == aimed_charging.trim_prefix("22:2.1 ")
  } else {
    expect screen.contains("No plan: a repeat would leave the car 2.1 kWh short")
    expect sitting.app.proposal is none
  }
}

test "with no hour left to fill, r says so and states the shortfall" {
  var sitting = after_aimed_plan()
  screen = sitting.press_at("16T06:30", "r")
  expect screen.contains("No whole hour is left") and screen.contains("22.0 kWh short")
}
