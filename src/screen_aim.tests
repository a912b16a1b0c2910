// The ceiling, and plans that aim for a step.
import ./night_peaks
import ./sitting {
  Sitting, aiming, cells, down, escape, marked_as_aim, need_of, right, screen_after, shift_tab,
}
import ./timers
import ./units

// Returns a row of the 14 hours that fit on the screen, from 17:00 to 06:00.
fn row_of(evening: Str, morning: Str) -> Text {
  ("{evening} ".repeat(7) + "{morning} ".repeat(7)).trim()
}

// Enters a peak for 10 January, and comes back to the Grid.
fn peak_on_the_10th(peak: Str) -> Text { "\t{down.repeat(9)}{peak}\r{shift_tab}" }

fn peaks_shown(sitting: Sitting) -> (units.Load, units.Load) {
  peaks = night_peaks.daily_peaks(sitting.app.shown_night())
  (peaks.evening, peaks.morning)
}

test "the grid and the sheet have the ceiling, less the margin" {
  (step, margin, ceiling) = each((1, "0", "4.9"), (1, "0.5", "4.4"), (2, "0", "9.9"))
  var sitting = aiming(step, margin)
  screen = sitting.press("")
  expect cells(screen, "Ceiling") == row_of(ceiling, ceiling)
  expect screen.lines().has(" ".repeat(56) + "STEP STEP STEP")
  expect timers.sheet(sitting.app.night()).lines().filter(line => line.contains("ceiling is"))
    == ["January's ceiling is {ceiling} kW."]
}

test "hours that were entered above the ceiling are warned of, beside the step" {
  var sitting = aiming()
  for page in [sitting.press(""), timers.sheet(sitting.app.night())] {
    expect page.contains("because of 02:00–05:00.\nOver the ceiling at 02:00–05:00.\n")
  }

  // An hour that's right on the ceiling isn't over it, and nor is one with only other use.
  expect not sitting.press(down + "5.0\r" + down + right.repeat(8) + "1.9 1.9 3.6\r")
    .contains("Over the")
}

test "a month that has lost its aim gets the lowest step that's left, and the setting stays" {
  var sitting = aiming()
  tight = sitting.press(peak_on_the_10th("6.00"))
  expect cells(tight, "Ceiling") == row_of("4.3", "4.3") and not tight.contains("can't stay")

  lost = sitting.press(peak_on_the_10th("7.00"))
  expect cells(lost, "Ceiling") == row_of("9.9", "9.9")
  for page in [lost, timers.sheet(sitting.app.night())] {
    expect page.contains("January can't stay in 2–5 kW, so its aim is 5–10 kW.")
  }

  expect marked_as_aim(sitting.press("\t\t\t")) == ["2–5 kW"]
}

test "a plan is the cheapest under the ceiling" {
  var sitting = aiming()
  screen = sitting.press("p")
  expect cells(screen, "Total kW") == "3.9 3.1 2.6 2.4 2.1 4.9 4.9 4.9 4.9 4.9 4.9 4.9 4.9 2.2"
  expect screen.contains("The car has its 22.0 kWh") and not screen.contains("Over the ceiling")
  expect cells(screen, "This night").starts_with("85.90 kr")
}

test "a plan keeps the margin, but only while there's an aim" {
  var sitting = aiming(margin: "0.5")
  expect cells(sitting.press("p"), "This night").starts_with("87.50 kr")

  screen = sitting.press("{escape}\t\t\t{down} p")
  expect cells(screen, "This night").starts_with("84.53 kr") and peaks_shown(sitting).1 == 6.0
  expect screen == screen_after("p")
}

test "a plan doesn't weigh the fee of the step that's aimed for" {
  var sitting = aiming(2)
  screen = sitting.press("p")
  expect peaks_shown(sitting).1 == 9.9 and screen.contains("the monthly fee rises by 140.00 kr")
  expect cells(screen, "This night").starts_with("222.92 kr 82.92 for energy")
}

test "a plan passes the ceiling by as little as it can, and the next night's allows for that" {
  var sitting = aiming()
  screen = sitting.press(need_of("36") + "p")
  expect peaks_shown(sitting) == (5.1, 5.1) and screen.contains("Over the ceiling at 19:00–07:00.")
  expect cells(screen, "This night").starts_with("104.47 kr")
  expect cells(sitting.press("\r]"), "Ceiling") == row_of("4.7", "4.7")
}

test "a plan passes the ceiling by more before it loses the aim" {
  var sitting = aiming()
  screen = sitting.press(need_of("37.5") + "p")
  expect peaks_shown(sitting) == (5.0, 5.3) and cells(screen, "This night").starts_with("106.06 kr")
  expect cells(screen, "January fee").starts_with("210.00 kr")
}

test "if no plan keeps the step, it's the one that no aim gives" {
  (need, says) = each(
    ("40", ["236.96 kr", "Step up: the monthly fee", "Over the ceiling at", "10.40"][..]),
    ("120", ["The car is 16.4 kWh short"][..]),
  )
  var sitting = aiming(), without_aim = Sitting()
  screen = sitting.press(need_of(need) + "p")
  _ = without_aim.press(need_of(need) + "p")
  expect sitting.app.shown_night().schedule() == without_aim.app.shown_night().schedule()
  for words in says { expect screen.contains(words) }
}

test "a plan goes by the month's peaks so far, and by the aim that's left" {
  (peak, cost) = each(("6.00", "89.32 kr"), ("7.00", "82.92 kr"))
  var sitting = aiming()
  expect cells(sitting.press(peak_on_the_10th(peak) + "p"), "This night").starts_with(cost)
}

test "what one step higher would save is only shown while a plan is proposed" {
  (margin, saving) = each(("0", "50.61"), ("0.5", "75.92"))
  var sitting = aiming(1, margin)
  expect not sitting.press("").contains("One step higher")

  screen = sitting.press("p")
  expect screen.contains(
    "One step higher would save {saving} kr in 17 such nights, and cost 140.00 kr."
  )
  expect not sitting.press(each("\r", escape)).contains("One step higher")
}

test "nothing is said of a higher step if there's none, or it saves nothing" {
  (step, keys) = each((6, ""), (3, ""), (1, need_of("120")))
  var sitting = aiming(step)
  screen = sitting.press(keys + "p")
  expect screen.contains("Proposed plan") and not screen.contains("One step higher")
}

test "with no aim, or the top step, the grid and the sheet are as they were, whatever the margin" {
  var sitting = aiming(6, margin: "0.5")
  expect sitting.press(each("", "\t\t\t{down.repeat(6)} \t\t")) == screen_after("")
  expect timers.sheet(sitting.app.night()) == timers.sheet(Sitting().app.night())
}
