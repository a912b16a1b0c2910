// The Peaks, Home, Fee steps and Help pages.
import ./example
import ./sitting {
  Sitting, backspace, cells, delete, down, end_key, home_key, marked_as_aim, says, screen_after,
  shift_tab, up,
}

test "a day has one past peak, which a second entry replaces" {
  var sitting = Sitting()
  screen = sitting.press("\t12\r" + up + "13\r11\r" + delete)
  expect cells(screen, " Thu 1 Jan").starts_with("13.00 kW ◂ counts")
  expect cells(screen, " Sat 3 Jan").starts_with("– kW")
  expect cells(screen, " Thu 15 Jan").starts_with("– kW ◂ counts, with 10.40 kW from the grid")
  expect sitting.press(shift_tab).contains("peaks 13.00, 11.00, 10.40 average 11.46")
}

test "the home's settings and the fee's steps reach the grid" {
  expect screen_after("\t\t40\r3\r6\rp").contains("The car is 17.8 kWh short at 06:00")
  expect cells(screen_after("\t\t" + down.repeat(5) + " "), " Car is continuous") == "yes"
  expect screen_after("\t\t\t" + down + down + "400\r\t\t").contains("fee rises by 190.00 kr")
  expect screen_after("\t\t\t1 450\r").contains("Type just one number here.")
}

test "a setting that doesn't fit with another is refused, and stays on the typing line" {
  (position, typed, message) = each(
    (1, "8", "The car must be plugged in between noon and when it leaves."),
    (2, "12", "The car must leave in the morning, at 0 to 11."),
    (4, "7.5", "The charger's lowest power can't be above its highest."),
  )
  var sitting = Sitting()
  screen = sitting.press_at("14T15:00", "\t\t{down.repeat(position)}{typed}\r")
  expect screen.contains(message) and screen.contains("› {typed} ")
  expect sitting.app.household == example.family()
}

test "Home has a margin, of less than 10 kW" {
  var sitting = Sitting()
  expect cells(sitting.press("\t\t"), " Margin") == "0.0 kW"
  expect cells(sitting.press(end_key + "0.5\r"), " Margin") == "0.5 kW"

  refused = sitting.press("10\r")
  expect refused.contains(`"10" isn't from 0 to 9.9 kW`) and cells(refused, " Margin") == "0.5 kW"
}

test "a charger that's turned down after the hours were entered leaves the car short" {
  expect screen_after("\t\t" + down.repeat(3) + "3.7\r\t\t\t")
    .contains("The car is 10.9 kWh short at 07:00: it gets 11.1 of 22.0 kWh.")
}

test "a lower fee takes the steps below it along, and the screen says what they were" {
  var sitting = Sitting()
  screen = sitting.press_at("14T15:00", "\t\t\t{down}{down}100\r")
  for step in [" 0–2 kW", " 2–5 kW", " 5–10 kW"] {
    expect cells(screen, step).starts_with("100.00 kr")
  }

  expect cells(screen, " 10–15 kW") == "490.00 kr"
  expect says(
    screen,
    "Other fees were changed to keep the steps in order: 0–2 kW was 130.00 kr, 2–5 kW was 210.00 kr.",
  )
}

test "a slip in one fee doesn't wipe out the others without a word" {
  screen = screen_after("\t\t\t" + down.repeat(4) + "6300\r")
  expect screen.contains("770.00") and screen.contains("1450.00")
}

test "Backspace leaves the fee steps alone, and Delete says which one went" {
  var sitting = Sitting(), expected = example.family()
  expected.tariff.steps[2].fee = 370
  _ = sitting.press("\t\t\t" + down + down + backspace.repeat(3) + "370\r")
  expect sitting.app.household == expected

  grid = sitting.press("\t\t")
  expect cells(grid, "January fee").starts_with("370.00 kr")
  expect grid.contains("Step up: the monthly fee rises by 160.00 kr because of 02:00–05:00.")

  steps = sitting.press("\t\t\t" + down.repeat(3) + delete)
  expect steps.contains("Removed 10–15 kW, which was 490.00 kr.")
  expect cells(steps, " 5–15 kW").starts_with("370.00 kr")
}

test "Backspace works while a fee is typed, and clears a cell or a peak" {
  expect cells(screen_after("\t\t\t" + down + down + "379" + backspace + "0\r"), " 5–10 kW")
    .starts_with("370.00 kr")
  expect screen_after(backspace).contains("with no price yet: 17:00–18:00.")
  expect cells(screen_after("\t" + backspace), " Thu 1 Jan").starts_with("– kW")
}

test "Space makes a step the only aim, or clears it" {
  var sitting = Sitting()
  expect marked_as_aim(sitting.press("\t\t\t")) == []
  expect marked_as_aim(sitting.press(down + " ")) == ["2–5 kW"]
  expect cells(sitting.press(down + " "), " 5–10 kW") == "350.00 kr ◂ January ◂ aim"
  expect marked_as_aim(sitting.press(end_key + " ")) == ["5–10 kW"]
  expect marked_as_aim(sitting.press(home_key + down + down + " ")) == []
  expect sitting.app.household == example.family()
}

test "the aim stays with the step that starts at the same kW, until that's removed" {
  var sitting = Sitting()
  expect marked_as_aim(sitting.press("\t\t\t" + down + " 220\r")) == ["2–5 kW"]
  expect marked_as_aim(sitting.press(end_key + "1\r")) == ["2–5 kW"]

  widened = sitting.press(home_key + down.repeat(3) + delete)
  expect marked_as_aim(widened) == ["2–10 kW"] and not widened.contains("cleared")

  cleared = sitting.press(up + delete)
  expect marked_as_aim(cleared) == [] and cleared.contains("The aim has been cleared")
  expect marked_as_aim(sitting.press(end_key + "2\r")) == []
}

test "Help explains the aim, and can be scrolled to its end" {
  var sitting = Sitting()
  expect sitting.press(shift_tab).contains("The step to stay in, every month.")
  screen = sitting.press(down.repeat(20))
  for term in ["Aim", "Ceiling", "Margin", "Aimed plan", "Right aim?"] {
    expect screen.contains("\n {term} ")
  }
}

test "Help says that a list can't have an empty cell" {
  expect screen_after(shift_tab).contains("An empty cell before the last number is refused.")
}

test "Help explains r" {
  var sitting = Sitting()
  expect cells(sitting.press(shift_tab), " r ")
    .starts_with("Propose the same charging as last time")
  screen = sitting.press(down.repeat(30))
  expect cells(screen, " As before").starts_with("r takes the Car row")
  expect screen.contains("than p could.")
}
