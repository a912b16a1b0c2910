// The Grid page: its cells, hints, marks and bill.
import extra/term_ui as ui
import ./drawn
import ./example
import ./household
import ./sitting { Sitting, cells, delete, down, end_key, home_key, left, right, screen_after, up }
import ./timers

test "the grid shows the bill, and marks the hours that raise the fee or would" {
  screen = screen_after("")
  expect cells(screen, "Hour") == "17 18 19 20 21 22 23 00 01 02 03 04 05 06"
  expect cells(screen, "Total kW") == "3.9 3.1 2.6 2.4 2.1 2.8 2.4 1.0 3.0 10.4 10.4 8.4 1.0 2.2"
  expect screen.lines().has(" ".repeat(56) + "STEP STEP STEP")
  expect screen.contains("the monthly fee rises by 140.00 kr because of 02:00–05:00.")
  expect screen.contains("350.00 kr  step 5–10 kW: peaks 10.40, 4.61, 4.38 average 6.46")

  // The next night would only raise the fee if this one hadn't already.
  expect cells(screen_after("]"), "Car").starts_with("· ·")
  expect cells(screen_after(down + down + right.repeat(9) + "0 0 0\r]"), "Car").starts_with("△ △")
}

test "the grid scrolls to follow the cursor, which stops at the edges" {
  var sitting = Sitting()
  expect cells(sitting.press(home_key + up), "Hour").starts_with("12 13")
  expect ui.highlighted_text(sitting.frame()).contains("132")
  expect cells(sitting.press(end_key + right + down), "Hour").ends_with("10 11")
  expect ui.highlighted_text(sitting.frame()).contains("1.2")
}

test "Space switches an appliance, and Delete clears a cell" {
  expect cells(screen_after(down + down + " "), "Car").starts_with("7.4")
  expect cells(screen_after(down + down + "  "), "Car").starts_with("·")
  expect cells(screen_after(down.repeat(3) + " " + delete), "Hot water").starts_with("·")
  expect screen_after(delete).contains("with no price yet: 17:00–18:00.")
}

test "a cheap hour says what it would do to the fee before it's used" {
  screen = screen_after(down + down + right.repeat(9) + "0 0 0\r" + left + left)
  expect screen.contains("Car at Thu 03:00: would take 7.4 kWh for 4.66 kr, plus 140.00 kr in fee.")
  expect screen.contains("The car is 22.0 kWh short at 07:00")
}

test "an hour says if the car would overload the fuse there" {
  var sitting = Sitting()
  expect sitting.press_at("14T15:00", "\t\t{down.repeat(10)}11\r\t\t\t{down}{down}")
    .contains("Car at Wed 17:00: would take 7.4 kWh for 15.84 kr, and overload the fuse.")
}

test "hours whose other use raises the fee aren't said to leave it alone" {
  var sitting = Sitting()
  expect sitting.press(down + down + right.repeat(9) + "0 0 0\r").contains("210.00 kr  step 2–5")
  screen = sitting.press(up + "9\r")
  expect screen.contains("350.00 kr  step 5–10")
  expect screen.lines().filter(line => line.contains("raise")) == [
    "Other use alone raises the monthly fee by 140.00 kr.",
    "The appliances don't raise the monthly fee.",
  ]
}

test "other use that costs a step by itself is warned of, and isn't put down to the appliances" {
  var sitting = Sitting()
  screen = sitting.press(down + right + "7.0\r")
  expect cells(screen, "This night").starts_with("90.38 kr")
  for page in [screen, timers.sheet(sitting.app.night())] {
    expect page.contains("Other use alone raises the monthly fee by 140.00 kr.")
    expect page.contains("The appliances don't raise the monthly fee.")
  }

  lower = sitting.press(left + "6.0\r")
  expect not lower.contains("Other use alone") and lower.contains("because of 02:00–05:00.")
}

test "there's no warning about other use in a month that has no peak without this night" {
  family = drawn.Family { household: household.Household.new(), evening: example.evening }
  var sitting = Sitting.of(family, (80, 24))
  screen = sitting.press(down + right + "12\r")
  expect screen.contains("peaks 12.00, 1.00") and not screen.contains("Other use alone")
}
