// Typing and pasting numbers. entry.tests does the same with drawn lists.
import ./example
import ./helpers { at }
import ./sitting {
  Sitting, backspace, cells, charging, down, end_key, escape, home_key, pasted, right, screen_after,
}

fn column(numbers: Str) -> Text { pasted(numbers.replace(" ", "\n") + "\n") }

test "typed numbers fill the hours from the cursor on, and Space repeats the last" {
  expect cells(screen_after("50\r60,4 -7\r "), "øre/kWh").starts_with("50 60 -7 -7 121")
  expect cells(screen_after(down + "0,5\r  "), "Other use").starts_with("0.5 0.5 0.5 2.4")
  expect cells(screen_after(down + down + "2 0 1.4\r"), "Car").starts_with("2.0 · 1.4")
}

test "a number may begin with its decimal mark" {
  expect cells(screen_after(down + each(".5\r", ",5\r")), "Other use").starts_with("0.5 ")
}

test "a day's pasted prices run on into the next night" {
  var sitting = Sitting()
  column = List.filled_by(24, hour => "{hour},25").join("\r")
  screen = sitting.press(right.repeat(7) + pasted(column) + "\r")
  expect screen.contains("Entered 24 prices, from Thu 00:00 to Fri 00:00.")
  expect cells(sitting.press("]" + home_key), "øre/kWh")
    == "12 13 14 15 16 17 18 19 20 21 22 23 ? ?"
}

test "two pasted columns of prices stay apart" {
  var sitting = Sitting()
  evening_prices = column("214 188 161 139 121 104 92")
  morning_prices = column("81 74 66 63 69 85 118 172 205 181 156 140")
  expect sitting.press("]" + evening_prices + morning_prices + "\r")
    .contains("Entered 19 prices, from Thu 17:00 to Fri 12:00.")
  expect sitting.app.night().hours[at(23)..=at(0)].map(hour => hour.price) == [92, 81]

  expect cells(sitting.press("p"), "This night").starts_with("68.42 kr")
  expect charging(sitting) == "02:7.4 03:7.4 04:7.2"
}

test "a paste's numbers stay apart from those that are typed before and after it" {
  expect cells(screen_after("]21" + column("5 120") + "13\r"), "øre/kWh")
    .starts_with("21 5 120 13 ?")
}

test "a paste that ends in a digit can be edited from there" {
  expect cells(screen_after("]" + pasted("5\t12") + "0\r"), "øre/kWh").starts_with("5 120 ?")
}

test "a list with an empty cell before its last number is refused" {
  keys = each(
    down + down + pasted("\t".repeat(9) + "7,4\t7,4\t7,4"),
    pasted("214\n\n161\n139\n"),
    down + pasted("1;;2"),
    down + "1; ;2",
    pasted("214\r\n188\r\n\r\n") + column("139"),
    "21" + pasted("\t5"),
  )
  var sitting = Sitting()
  expect sitting.press("]" + keys + "\r").contains("A cell is empty")
  expect sitting.app.household == example.family()
}

test "a Windows line break counts once, and empty cells after the last number are ignored" {
  line_break = each("\r\n", "\n", "\r")
  screen = screen_after("]" + pasted("214\r\n188\r\n" + line_break.repeat(2)) + "\r")
  expect cells(screen, "øre/kWh").starts_with("214 188 ?")
}

test "a price with a space after its thousands isn't taken for two" {
  var sitting = Sitting()
  screen = sitting.press(pasted("985,20\r1 316,00\r870,00") + "\r")
  expect sitting.app.household == example.family()
  expect screen.contains(`"1 316,00" could be one price or two.`)
}

test "a fee with a mark after its thousands isn't taken for a small one" {
  var sitting = Sitting()
  _ = sitting.press("\t\t\t" + down.repeat(6) + each("1.450\r", "1,450\r"))
  expect sitting.app.household == example.family()
}

test "a mistake changes nothing, and can be corrected or dropped" {
  var sitting = Sitting()
  expect sitting.press("50 6q\r").contains(`"6q" isn't a price`)
  expect sitting.app.household == example.family() and not sitting.session.has_quit()
  expect cells(sitting.press(backspace + "\r"), "øre/kWh").starts_with("50 6 161")

  before = sitting.app.household
  expect sitting.press(down + down + "3 11\r").contains("within the charger's 1.4 to 7.4 kW")
  _ = sitting.press(escape)
  expect sitting.press(end_key + "3 3\r").contains("only has room for 1 number")
  expect sitting.app.household == before
}

test "a number is refused for what's only on or off, or yes or no" {
  var sitting = Sitting()
  expect sitting.press_at("14T15:00", down.repeat(3) + "2\r")
    .contains("This appliance is only on or off. Press Esc, and then Space.")

  _ = sitting.press(escape)
  expect sitting.press("\t\t" + down.repeat(5) + "1\r")
    .contains("Continuous is yes or no. Press Esc, and then Space.")
  expect sitting.app.household == example.family()
}

test "an arrow doesn't send a half-typed number to another field" {
  expect cells(screen_after("\t\t40" + down + "\r"), " Car needs") == "40.0 kWh"
}
