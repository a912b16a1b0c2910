// How one night's hours count in another night's fee.
import ./example
import ./sitting {
  Sitting, cells, delete, down, escape, home_key, left, right, screen_after, shift_tab,
}

const example_prices =
  "132 128 135 158 196 214 188 161 139 121 104 92 81 74 66 63 69 85 118 172 205 181 156 140"

// Accepts the example's plan, and gives the next night the same prices. The cursor ends at 11:00.
fn second_night() -> Sitting {
  var sitting = Sitting()
  _ = sitting.press("p\r]{home_key}{example_prices}\r")
  sitting
}

test "a second plan doesn't use the room below the step that the first has used" {
  var sitting = second_night()
  screen = sitting.press(home_key + right.repeat(5))
  expect screen.contains("210.00 kr  step 2–5 kW: peaks 6.00, 4.61, 4.38 average 4.99")
  expect cells(screen, "Step up at") == "6.1 6.1 6.1 6.1 6.1 6.1 6.1 4.4 4.4 4.4 4.4 4.4 4.4 4.4"

  planned = sitting.press("p")
  expect planned.contains("The car has its 22.0 kWh by 07:00.")
  expect cells(planned, "January fee").starts_with("210.00 kr")
  expect cells(planned, "This night").starts_with("87.54 kr")

  night = sitting.app.shown_night()
  expect night.hours.all(hour => hour.clock >= 12 or night.load(hour) <= 4.3)
}

test "two nights that raise the fee together both warn of it" {
  var sitting = second_night()
  second = sitting.press(down + down + left.repeat(11) + "5.0\r")
  expect second.contains("Step up: the monthly fee rises by 140.00 kr because of 00:00–01:00.")

  first = sitting.press("[")
  expect first.contains("Step up: the monthly fee rises by 140.00 kr because of 00:00–05:00.")
  for screen in [second, first] {
    expect screen.contains("350.00 kr  step 5–10 kW: peaks 6.00, 6.00, 4.61")
  }
}

test "an entered peak replaces the other nights' hours, but not the shown night's" {
  var sitting = second_night()
  to_the_15th = "\t" + down.repeat(14)
  expect sitting.press(to_the_15th + "4.50\r" + shift_tab)
    .contains("peaks 4.61, 4.50, 4.38 average 4.49")
  expect sitting.press("[").contains("peaks 6.00, 4.61, 4.38")
  expect sitting.press("]" + to_the_15th + delete + shift_tab).contains("peaks 6.00, 4.61, 4.38")
}

test "Peaks shows what each day has from the grids, and saves none of it as entered" {
  var sitting = second_night()
  sitting.session.resize((80, 40))  // The month fits, with no scroll bar.
  screen = sitting.press("\t")
  expect cells(screen, " Wed 14 Jan") == "– kW 3.90 kW from the grid"
  expect cells(screen, " Thu 15 Jan") == "– kW ◂ counts, with 6.00 kW from the grid"
  expect cells(screen, " Sat 17 Jan") == "– kW"
  expect screen.contains(
    "Enter a day's peak only once the day is over, as your grid company reports it."
  )
  expect sitting.app.household.peaks == example.family().peaks
  expect cells(sitting.press(down.repeat(13) + "3\r"), " Wed 14 Jan") == "3.00 kW"
}

test "a night only counts from elsewhere once its use is changed or its plan is accepted" {
  (keys, counts) = each(
    ("", false),
    ("p" + escape, false),
    (down + down + delete, false),  // The car is off already.
    (down + "1.2\r", false),        // That's the number that it has inherited.
    (down + " ", false),
    (down + "1.3\r", true),
    (down + down + " ", true),
    ("p\r", true),
  )
  var sitting = second_night()
  _ = sitting.press(keys)
  _ = sitting.press("[")
  friday = example.evening.with_day(16)
  expect sitting.app.night().past_peaks.any(reading => reading.day == friday) == counts
}

test "the other nights' loads go by the current settings" {
  expect screen_after("]\t\t" + down.repeat(6) + "3\r\t\t\t").contains("peaks 11.40, 4.61, 4.38")
}
