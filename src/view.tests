import json
import random
import time
import ./bill
import ./drawn
import ./example
import ./helpers { at, evening }
import ./household
import ./night { Night }
import ./plan_rules
import ./sitting {
  Sitting, aiming, backspace, cells, charging, delete, down, end_key, escape, home_key, in_january,
  left, marked_as_aim, need_of, right, says, screen_after, shift_tab, up,
}
import ./storage
import ./timers
import ./units

test "a screen of any size can be drawn" (columns: u8, rows: u8) {
  var sitting = Sitting()
  sitting.session.resize((Int(columns), Int(rows)))
  for _ in Page.all { _ = sitting.press(end_key + "\t") }
}

test "a plan is only shown until it's accepted" {
  var sitting = Sitting()
  screen = sitting.press("p " + delete + "5]")
  expect screen.contains("The appliances don't raise the monthly fee.")
  expect screen.contains("kr less than the hours you entered.")
  expect cells(sitting.press(escape), "Car").contains("7.4 7.4 7.4")
  expect sitting.app.household == example.family()

  expect cells(sitting.press("p\r"), "Car") == cells(screen, "Car")
  expect sitting.app.night().charged() == 22 and sitting.app.proposal is none
}

test "a plan says if it costs more than the hours that were entered" {
  var sitting = Sitting()
  screen = sitting.press_at("14T15:00", down + down + right.repeat(9) + "0 0 0\rp")
  expect cells(screen, "This night").starts_with("84.53 kr")
  expect screen.contains("Proposed plan from 17:00: 16.14 kr more than the hours you entered.")
}

test "a plan that has gone stale is made again, and states its shortfall" {
  var sitting = Sitting()
  _ = sitting.press(down + down + right.repeat(9) + "0 0 0\rp")
  screen = sitting.press_at("15T04:10", "\r")
  expect screen.contains("here's a new plan") and sitting.app.night().charged() == 0
  expect screen.contains("The car is 7.2 kWh short at 07:00: it gets 14.8 of 22.0 kWh.")
}

test "a plan can be accepted until its first hour begins, and no later" {
  var sitting = Sitting()
  _ = sitting.press_at("15T01:30", "p")
  late = each(0ms, 1ms)
  expect sitting.press_at("15T02:00", "\r", plus: late).contains("here's a new plan")
    == (late > 0ms)
  expect (sitting.app.household == example.family()) == (late > 0ms)
}

const car_has_left = "The car has left, so the plan wasn't used."

test "a plan or a repeat from before the car left isn't used afterwards" {
  (asked, keys, entered, hours) = each(
    ("14T15:00", "p", "15T07:00", "02:7.4 03:7.4 04:7.4"),
    ("14T15:00", "p", "15T08:00", "02:7.4 03:7.4 04:7.4"),
    ("15T06:30", "p", "15T07:10", "02:7.4 03:7.4 04:7.4"),
    ("15T15:00", "]r", "16T08:00", ""),
  )
  var sitting = Sitting()
  expect sitting.press_at(asked, keys).contains("use this plan")

  screen = sitting.press_at(entered, "\r")
  expect screen.contains(car_has_left) and not screen.contains("use this plan")
  expect charging(sitting) == hours and cells(screen, "January fee").starts_with("350.00 kr")

  _ = sitting.press("\r")
  expect sitting.app.household == example.family()
}

test "a plan is made again until the car leaves, and one asked for after that can be used" {
  var sitting = Sitting()
  _ = sitting.press_at("14T15:00", "p")
  expect sitting.press_at("15T06:50", "\r")
    .contains("Another hour has begun, so here's a new plan.")

  _ = sitting.press(escape)
  _ = sitting.press_at(each("15T07:00", "15T08:00"), "p")
  screen = sitting.press_at("15T09:00", "\r")
  expect screen.contains("The plan is in the grid.")
  expect cells(screen, "January fee").starts_with("210.00 kr")
}

test "a plan doesn't quietly keep the pauses of an appliance that's since been made continuous" {
  var sitting = Sitting()
  _ = sitting.press(right.repeat(9) + "900\rp\r")
  screen = sitting.press("\t\t" + down.repeat(7) + " p")
  expect cells(screen, "Hot water").contains("2.0 · 2.0")
  expect screen.contains("Marked as continuous, but has a pause: Water heater.")
}

test "the screen says why there's no plan" {
  expect screen_after("]p").contains("No plan: the car is plugged in at 17:00, which has no price")
  screen = screen_after(down + "15\rp")
  expect screen.contains("No plan: the fuse is overloaded at 17:00") and screen.contains("FUSE")
}

test "there's no plan if the other appliances don't fit under the fuse" {
  var sitting = Sitting()
  screen = sitting.press_at("14T15:00", "\t\t{down.repeat(6)}3.5\r{down.repeat(3)}4\rp")
  expect says(
    screen,
    "No plan: the fuse has no room for the other appliances' hours, even without the car.",
  )
}

// At the time `now`, enters 15 kW of other use in one of the example's hours, and leaves the cursor
// there.
fn overloaded(clock: time.Hour, now: Str) -> Sitting {
  var sitting = Sitting()
  _ = sitting.press_at(now, home_key + down + right.repeat(at(clock)) + "15\r" + left)
  sitting
}

test "an overload that's past doesn't stop a plan, and is still shown" {
  var sitting = overloaded(13, now: "15T03:52")
  screen = sitting.press("p")
  expect screen.contains("Proposed plan from 04:00") and screen.contains("FUSE")
  expect screen.contains("peaks 15.00, ")

  _ = sitting.press("\r")
  night = sitting.app.night()
  expect night.hours[at(2)..].map(hour => hour.usage.car) == [7.4, 7.4, 7.2, 0, 0, 0, 0, 0, 0, 0]
  for page in [screen, timers.sheet(night)] {
    expect page.contains("The car has its 22.0 kWh by 07:00.")
    expect page.contains("Over the 14.4 kW main fuse at 13:00–14:00.")
  }
}

test "an overload stops a plan until its hour has ended, and again once the night is over" {
  (clock, now, has_plan) = each(
    (3, "15T03:52", false),
    (5, "15T03:52", false),
    (13, "14T13:30", false),
    (13, "14T14:00", true),
    (13, "15T06:59", true),
    (13, "15T07:00", false),
    (13, "15T08:00", false),
  )
  var sitting = overloaded(clock, now)
  refusal = "No plan: the fuse is overloaded at {clock.zero_pad(2)}:00"
  expect sitting.press("p").contains(if has_plan { "use this plan" } else { refusal })
}

test "a plan that passed over an overload can be accepted until its first hour begins" {
  var sitting = overloaded(13, now: "14T14:00")
  _ = sitting.press("p")
  (now, message) = each(
    ("14T17:00", "The plan is in the grid."),
    ("14T17:01", "here's a new plan"),
    ("15T08:00", car_has_left),
  )
  expect sitting.press_at(now, "\r").contains(message)
}

// Returns a row of the 14 hours that fit on the screen, from 17:00 to 06:00.
fn row_of(evening: Str, morning: Str) -> Text {
  ("{evening} ".repeat(7) + "{morning} ".repeat(7)).trim()
}

test "the grid and the sheet have the ceiling, less the margin" {
  (step, margin, ceiling) = each((1, "0", "4.9"), (1, "0.5", "4.4"), (2, "0", "9.9"))
  var sitting = aiming(step, margin)
  screen = sitting.press("")
  expect cells(screen, "Ceiling") == row_of(ceiling, ceiling)
  expect screen.lines().has(" ".repeat(56) + "STEP STEP STEP")
  expect timers.sheet(sitting.app.night()).lines().filter(line => line.contains("ceiling is"))
    == ["January's ceiling is {ceiling} kW."]
}

test "hours that were entered above the ceiling are warned of, beside the step" {
  var sitting = aiming()
  for page in [sitting.press(""), timers.sheet(sitting.app.night())] {
    expect page.contains("because of 02:00–05:00.\nOver the ceiling at 02:00–05:00.\n")
  }

  // An hour that's right on the ceiling isn't over it, and nor is one with only other use.
  expect not sitting.press(down + "5.0\r" + down + right.repeat(8) + "1.9 1.9 3.6\r")
    .contains("Over the")
}

// Enters a peak for 10 January, and comes back to the Grid.
fn peak_on_the_10th(peak: Str) -> Text { "\t{down.repeat(9)}{peak}\r{shift_tab}" }

test "a month that has lost its aim gets the lowest step that's left, and the setting stays" {
  var sitting = aiming()
  tight = sitting.press(peak_on_the_10th("6.00"))
  expect cells(tight, "Ceiling") == row_of("4.3", "4.3") and not tight.contains("can't stay")

  lost = sitting.press(peak_on_the_10th("7.00"))
  expect cells(lost, "Ceiling") == row_of("9.9", "9.9")
  for page in [lost, timers.sheet(sitting.app.night())] {
    expect page.contains("January can't stay in 2–5 kW, so its aim is 5–10 kW.")
  }

  expect marked_as_aim(sitting.press("\t\t\t")) == ["2–5 kW"]
}

fn peaks_shown(sitting: Sitting) -> (units.Load, units.Load) {
  peaks = bill.daily_peaks(sitting.app.shown_night())
  (peaks.evening, peaks.morning)
}

test "a plan is the cheapest under the ceiling" {
  var sitting = aiming()
  screen = sitting.press("p")
  expect cells(screen, "Total kW") == "3.9 3.1 2.6 2.4 2.1 4.9 4.9 4.9 4.9 4.9 4.9 4.9 4.9 2.2"
  expect screen.contains("The car has its 22.0 kWh") and not screen.contains("Over the ceiling")
  expect cells(screen, "This night").starts_with("85.90 kr")
}

test "a plan keeps the margin, but only while there's an aim" {
  var sitting = aiming(margin: "0.5")
  expect cells(sitting.press("p"), "This night").starts_with("87.50 kr")

  screen = sitting.press("{escape}\t\t\t{down} p")
  expect cells(screen, "This night").starts_with("84.53 kr") and peaks_shown(sitting).1 == 6.0
  expect screen == screen_after("p")
}

test "a plan doesn't weigh the fee of the step that's aimed for" {
  var sitting = aiming(2)
  screen = sitting.press("p")
  expect peaks_shown(sitting).1 == 9.9 and screen.contains("the monthly fee rises by 140.00 kr")
  expect cells(screen, "This night").starts_with("222.92 kr 82.92 for energy")
}

test "a plan passes the ceiling by as little as it can, and the next night's allows for that" {
  var sitting = aiming()
  screen = sitting.press(need_of("36") + "p")
  expect peaks_shown(sitting) == (5.1, 5.1) and screen.contains("Over the ceiling at 19:00–07:00.")
  expect cells(screen, "This night").starts_with("104.47 kr")
  expect cells(sitting.press("\r]"), "Ceiling") == row_of("4.7", "4.7")
}

test "a plan passes the ceiling by more before it loses the aim" {
  var sitting = aiming()
  screen = sitting.press(need_of("37.5") + "p")
  expect peaks_shown(sitting) == (5.0, 5.3) and cells(screen, "This night").starts_with("106.06 kr")
  expect cells(screen, "January fee").starts_with("210.00 kr")
}

test "if no plan keeps the step, it's the one that no aim gives" {
  (need, says) = each(
    ("40", ["236.96 kr", "Step up: the monthly fee", "Over the ceiling at", "10.40"][..]),
    ("120", ["The car is 16.4 kWh short"][..]),
  )
  var sitting = aiming(), without_aim = Sitting()
  screen = sitting.press(need_of(need) + "p")
  _ = without_aim.press(need_of(need) + "p")
  expect sitting.app.shown_night().schedule() == without_aim.app.shown_night().schedule()
  for words in says { expect screen.contains(words) }
}

test "a plan goes by the month's peaks so far, and by the aim that's left" {
  (peak, cost) = each(("6.00", "89.32 kr"), ("7.00", "82.92 kr"))
  var sitting = aiming()
  expect cells(sitting.press(peak_on_the_10th(peak) + "p"), "This night").starts_with(cost)
}

test "what one step higher would save is only shown while a plan is proposed" {
  (margin, saving) = each(("0", "50.61"), ("0.5", "75.92"))
  var sitting = aiming(1, margin)
  expect not sitting.press("").contains("One step higher")

  screen = sitting.press("p")
  expect screen.contains(
    "One step higher would save {saving} kr in 17 such nights, and cost 140.00 kr."
  )
  expect not sitting.press(each("\r", escape)).contains("One step higher")
}

test "nothing is said of a higher step if there's none, or it saves nothing" {
  (step, keys) = each((6, ""), (3, ""), (1, need_of("120")))
  var sitting = aiming(step)
  screen = sitting.press(keys + "p")
  expect screen.contains("Proposed plan") and not screen.contains("One step higher")
}

test "with no aim, or the top step, the grid and the sheet are as they were, whatever the margin" {
  var sitting = aiming(6, margin: "0.5")
  expect sitting.press(each("", "\t\t\t{down.repeat(6)} \t\t")) == screen_after("")
  expect timers.sheet(sitting.app.night()) == timers.sheet(Sitting().app.night())
}

// Accepts the example's plan for an aim of 2–5 kW, and goes to the next night, which has no prices.
fn after_aimed_plan() -> Sitting {
  var sitting = aiming()
  _ = sitting.press("p\r]")
  sitting
}

const aimed_charging = "22:2.1 23:2.5 00:3.9 01:1.9 02:1.9 03:1.9 04:3.9 05:3.9"

const repeats_the_14th = "\nRepeats the charging from Wed 14 Jan.\n"

fn timer_lines(night: Night) -> Text { timers.sheet(night).split_text("\n\n").list()[1] }

test "r repeats the last charging before the prices are in, and gives the same timers a day later" {
  var sitting = after_aimed_plan()
  screen = sitting.press("r")
  expect charging(sitting) == aimed_charging
  expect cells(screen, "Total kW") == "3.9 3.1 2.6 2.4 2.1 4.9 4.9 4.9 4.9 4.9 4.9 4.9 4.9 2.2"
  expect screen.contains("The car has its 22.0 kWh") and screen.contains(repeats_the_14th)
  expect not screen.contains("One step higher") and not screen.contains("Proposed plan")

  _ = sitting.press("\r")
  before = timer_lines(sitting.app.household.night(example.evening))
  expect before.contains("Wed 22:00  on at 2.1 kW")
  expect timer_lines(sitting.app.night()) == before.replace("Thu", "Fri").replace("Wed", "Thu")
}

test "a repeat has the usual warnings, and doesn't give way to the aim" {
  var sitting = after_aimed_plan()
  screen = sitting.press(down + right.repeat(9) + "2.0\rr")
  expect charging(sitting) == aimed_charging
  expect cells(screen, "Total kW").ends_with("4.9 5.9 4.9 4.9 4.9 2.2")
  expect screen.contains("Step up: the monthly fee rises by 140.00 kr because of 02:00–03:00.")
  expect screen.contains("Over the ceiling at 02:00–03:00.")
}

test "a repeat passes over nights with no charging, and never looks at later ones" {
  var sitting = after_aimed_plan()
  screen = sitting.press("]" + down.repeat(4) + right.repeat(4) + " ]]r")
  expect charging(sitting) == aimed_charging and screen.contains(repeats_the_14th)
  expect sitting.app.shown_night().hours
      .filter(hour => hour.usage.dishwasher)
      .map(hour => Int(hour.clock))
    == [21, 22, 23]

  _ = sitting.press(each("\r", escape))
  before = sitting.app.household
  expect sitting.press("[[[[r").contains("No plan: no earlier night has any charging.")
  expect sitting.app.household == before and sitting.app.proposal is none
}

test "a repeat isn't trimmed to the car's need, and leaves the hours that have begun" {
  var sitting = after_aimed_plan()
  (now, hours, charge) = each(
    ("15:00", aimed_charging, units.Kw(22)),
    ("23:30", "00:3.9 01:1.9 02:1.9 03:1.9 04:3.9 05:3.9", 17.4),
  )
  _ = sitting.press_at("15T{now}", need_of("10") + "r")
  expect charging(sitting) == hours and sitting.app.shown_night().charged() == charge
}

test "Esc keeps my hours in place of a repeat" {
  var sitting = Sitting()
  _ = sitting.press("]" + down + down + right.repeat(3) + " ")
  before = sitting.app.household
  _ = sitting.press("r")
  expect charging(sitting) == "02:7.4 03:7.4 04:7.4"

  _ = sitting.press(escape)
  expect charging(sitting) == "20:7.4" and sitting.app.household == before
}

// Types powers into a new file's Car row, from a time on the clock, and goes to the next night.
fn after_typing(date: Str, from: time.Hour, powers: Str) -> Sitting {
  family = drawn.Family { household: household.Household.new(), evening: evening(date) }
  var sitting = Sitting.of(family, (80, 24))
  _ = sitting.press(home_key + down + down + right.repeat(at(from)) + powers + "\r]")
  sitting
}

test "a repeat fills both 02:00 hours, and takes the second of them" {
  var sitting = after_typing("2027-10-29", from: 0, "3 3 3 3 3 3 3")
  _ = sitting.press("r")
  expect charging(sitting) == "00:3.0 01:3.0 02:3.0 02:3.0 03:3.0 04:3.0 05:3.0 06:3.0"

  _ = sitting.press("\r" + home_key + right.repeat(at(2) + 1) + "4\r]r")
  expect charging(sitting) == "00:3.0 01:3.0 02:4.0 03:3.0 04:3.0 05:3.0 06:3.0"
}

test "a repeat skips 02:00 with the clocks, and takes 01:00's power for it the night after" {
  var sitting = after_typing("2027-03-26", from: 23, "3 3 4 5 3 3 3 3")
  _ = sitting.press("r")
  expect charging(sitting) == "23:3.0 00:3.0 01:4.0 03:3.0 04:3.0 05:3.0 06:3.0"

  _ = sitting.press("\r]r")
  expect charging(sitting) == "23:3.0 00:3.0 01:4.0 02:4.0 03:3.0 04:3.0 05:3.0 06:3.0"
}

test "r is among the keys on every page, and works from there" {
  var sitting = after_aimed_plan()
  expect sitting.press("\t".repeat(each(0..Page.all.size)))
    .ends_with("p plan  r as before  q print and quit")
  expect sitting.press("r").contains(repeats_the_14th) and sitting.app.page is :grid
}

test "a repeat that has gone stale is repeated afresh, or else refused" {
  var sitting = after_aimed_plan()
  need = each("10", "22")
  _ = sitting.press_at("15T21:30", need_of(need) + "r")
  before = sitting.app.household
  screen = sitting.press_at("15T22:30", "\r")
  expect sitting.app.household == before
  if need == "10" {
    expect screen.contains("Another hour has begun") and screen.contains(repeats_the_14th)
    expect sitting.press("\r").contains("The plan is in the grid.")
    expect charging(sitting) == aimed_charging.trim_prefix("22:2.1 ")
  } else {
    expect screen.contains("No plan: a repeat would leave the car 2.1 kWh short")
    expect sitting.app.proposal is none
  }
}

test "with no hour left to fill, r says so and states the shortfall" {
  var sitting = after_aimed_plan()
  screen = sitting.press_at("16T06:30", "r")
  expect screen.contains("No whole hour is left") and screen.contains("22.0 kWh short")
}

const all_keys = [
  up,
  down,
  left,
  right,
  home_key,
  end_key,
  delete,
  backspace,
  escape,
  shift_tab,
  "\t",
  "\r",
  " ",
  "[",
  "]",
  "p",
  "p\r",
  "r",
  "r\r",
  "-",
  "0\r",
  "3\r",
  "11\r",
  "99.9\r",
]

type KeyChoices = List<u8> where it.size <= 300

test "no keys break the program, or leave entries that can't be read back" (choices: KeyChoices) {
  var sitting = Sitting()
  for choice in choices { _ = sitting.press(all_keys[choice % all_keys.size]) }

  entered = sitting.app.household
  expect json.decode_saved<household.Household>(storage.file_text(entered)) == entered
}

test "whatever is pressed, only Delete removes a fee step, and the screen says what went" (
  seed: Int,
) {
  set_time_limit(120s)
  var rng = random.new(seed), sitting = aiming(rng.below(7))
  _ = sitting.press("\t\t\t" + down.repeat(rng.below(8)))

  // A plan is slow, so the keys that ask for one are left to the test above.
  keys = all_keys.filter(key => not key.starts_with("p")) + [delete, delete, backspace, down, "7"]
  for _ in 0..30 {
    before = copy sitting.app.household.tariff
    key = keys[rng.below(keys.size)]
    screen = sitting.press(key)
    after = sitting.app.household.tariff
    gone = before.steps.filter(step => after.steps.all(kept => kept.from != step.from))
    expect screen.count("Removed") == gone.size
    for position, step in before.steps {
      if not gone.has(step) { continue }
      expect key == delete
      expect screen.contains("Removed {before.step_name(position)}, which was {step.fee} kr.")
      expect screen.contains("The aim has been cleared") == (before.aim == step.from)
    }
  }
}

type Move = key(u8) | plan | enter | wait(u8)

type Moves = List<Move> where it.size <= 40

test "a plan on the screen always fits the entries, and is never accepted over a begun hour" (
  moves: Moves,
) {
  var sitting = Sitting()
  sitting.now = in_january("14T20:00")
  departure = in_january("15T07:00")
  keys = all_keys.filter(
    key => key is not "[" | "]" | "\t" and key != shift_tab and key is not "p\r" | "r\r"
  )
  for move in moves {
    before = copy sitting.app
    match move {
      :key(choice) => _ = sitting.press(keys[choice % keys.size])
      :plan => _ = sitting.press("p")
      :enter => _ = sitting.press("\r")
      :wait(minutes) => sitting.now = min(sitting.now + 1m * Int(minutes), departure - 1s)
    }

    night = sitting.app.night()
    if sitting.app.proposal is some(proposal) {
      expect plan_rules.keeps_the_rules(night, proposal.window, proposal.plan)
    }

    if before.proposal is not none {
      for position, hour in before.night().hours {
        if hour.start < sitting.now and night.is_plugged_in(hour) {
          expect night.hours[position] == hour
        }
      }
    }
  }
}
