// Proposing a plan with p, and accepting it as time passes.
import time
import ./example
import ./helpers { at }
import ./sitting {
  Sitting, cells, charging, delete, down, escape, home_key, left, right, says, screen_after,
}
import ./timers

const car_has_left = "The car has left, so the plan wasn't used."

// At the time `now`, enters 15 kW of other use in one of the example's hours, and leaves the cursor
// there.
fn overloaded(clock: time.Hour, now: Str) -> Sitting {
  var sitting = Sitting()
  _ = sitting.press_at(now, home_key + down + right.repeat(at(clock)) + "15\r" + left)
  sitting
}

test "a plan is only shown until it's accepted" {
  var sitting = Sitting()
  screen = sitting.press("p " + delete + "5]")
  expect screen.contains("The appliances don't raise the monthly fee.")
  expect screen.contains("kr less than the hours you entered.")
  expect cells(sitting.press(escape), "Car").contains("7.4 7.4 7.4")
  expect sitting.app.household == example.family()

  expect cells(sitting.press("p\r"), "Car") == cells(screen, "Car")
  expect sitting.app.night().charged() == 22 and sitting.app.proposal is none
}

test "a plan says if it costs more than the hours that were entered" {
  var sitting = Sitting()
  screen = sitting.press_at("14T15:00", down + down + right.repeat(9) + "0 0 0\rp")
  expect cells(screen, "This night").starts_with("84.53 kr")
  expect screen.contains("Proposed plan from 17:00: 16.14 kr more than the hours you entered.")
}

test "a plan that has gone stale is made again, and states its shortfall" {
  var sitting = Sitting()
  _ = sitting.press(down + down + right.repeat(9) + "0 0 0\rp")
  screen = sitting.press_at("15T04:10", "\r")
  expect screen.contains("here's a new plan") and sitting.app.night().charged() == 0
  expect screen.contains("The car is 7.2 kWh short at 07:00: it gets 14.8 of 22.0 kWh.")
}

test "a plan can be accepted until its first hour begins, and no later" {
  var sitting = Sitting()
  _ = sitting.press_at("15T01:30", "p")
  late = each(0ms, 1ms)
  expect sitting.press_at("15T02:00", "\r", plus: late).contains("here's a new plan")
    == (late > 0ms)
  expect (sitting.app.household == example.family()) == (late > 0ms)
}

test "a plan or a repeat from before the car left isn't used afterwards" {
  (asked, keys, entered, hours) = each(
    ("14T15:00", "p", "15T07:00", "02:7.4 03:7.4 04:7.4"),
    ("14T15:00", "p", "15T08:00", "02:7.4 03:7.4 04:7.4"),
    ("15T06:30", "p", "15T07:10", "02:7.4 03:7.4 04:7.4"),
    ("15T15:00", "]r", "16T08:00", ""),
  )
  var sitting = Sitting()
  expect sitting.press_at(asked, keys).contains("use this plan")

  screen = sitting.press_at(entered, "\r")
  expect screen.contains(car_has_left) and not screen.contains("use this plan")
  expect charging(sitting) == hours and cells(screen, "January fee").starts_with("350.00 kr")

  _ = sitting.press("\r")
  expect sitting.app.household == example.family()
}

test "a plan is made again until the car leaves, and one asked for after that can be used" {
  var sitting = Sitting()
  _ = sitting.press_at("14T15:00", "p")
  expect sitting.press_at("15T06:50", "\r")
    .contains("Another hour has begun, so here's a new plan.")

  _ = sitting.press(escape)
  _ = sitting.press_at(each("15T07:00", "15T08:00"), "p")
  screen = sitting.press_at("15T09:00", "\r")
  expect screen.contains("The plan is in the grid.")
  expect cells(screen, "January fee").starts_with("210.00 kr")
}

test "a plan doesn't quietly keep the pauses of an appliance that's since been made continuous" {
  var sitting = Sitting()
  _ = sitting.press(right.repeat(9) + "900\rp\r")
  screen = sitting.press("\t\t" + down.repeat(7) + " p")
  expect cells(screen, "Hot water").contains("2.0 · 2.0")
  expect screen.contains("Marked as continuous, but has a pause: Water heater.")
}

test "the screen says why there's no plan" {
  expect screen_after("]p").contains("No plan: the car is plugged in at 17:00, which has no price")
  screen = screen_after(down + "15\rp")
  expect screen.contains("No plan: the fuse is overloaded at 17:00") and screen.contains("FUSE")
}

test "there's no plan if the other appliances don't fit under the fuse" {
  var sitting = Sitting()
  screen = sitting.press_at("14T15:00", "\t\t{down.repeat(6)}3.5\r{down.repeat(3)}4\rp")
  expect says(
    screen,
    "No plan: the fuse has no room for the other appliances' hours, even without the car.",
  )
}

test "an overload that's past doesn't stop a plan, and is still shown" {
  var sitting = overloaded(13, now: "15T03:52")
  screen = sitting.press("p")
  expect screen.contains("Proposed plan from 04:00") and screen.contains("FUSE")
  expect screen.contains("peaks 15.00, ")

  _ = sitting.press("\r")
  night = sitting.app.night()
  expect night.hours[at(2)..].map(hour => hour.usage.car) == [7.4, 7.4, 7.2, 0, 0, 0, 0, 0, 0, 0]
  for page in [screen, timers.sheet(night)] {
    expect page.contains("The car has its 22.0 kWh by 07:00.")
    expect page.contains("Over the 14.4 kW main fuse at 13:00–14:00.")
  }
}

test "an overload stops a plan until its hour has ended, and again once the night is over" {
  (clock, now, has_plan) = each(
    (3, "15T03:52", false),
    (5, "15T03:52", false),
    (13, "14T13:30", false),
    (13, "14T14:00", true),
    (13, "15T06:59", true),
    (13, "15T07:00", false),
    (13, "15T08:00", false),
  )
  var sitting = overloaded(clock, now)
  refusal = "No plan: the fuse is overloaded at {clock.zero_pad(2)}:00"
  expect sitting.press("p").contains(if has_plan { "use this plan" } else { refusal })
}

test "a plan that passed over an overload can be accepted until its first hour begins" {
  var sitting = overloaded(13, now: "14T14:00")
  _ = sitting.press("p")
  (now, message) = each(
    ("14T17:00", "The plan is in the grid."),
    ("14T17:01", "here's a new plan"),
    ("15T08:00", car_has_left),
  )
  expect sitting.press_at(now, "\r").contains(message)
}
