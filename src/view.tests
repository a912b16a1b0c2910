import json
import random
import time
import ./drawn
import ./example
import ./helpers { at, evening }
import ./household
import ./night { Night }
import ./plan_rules
import ./sitting {
  Sitting, aiming, backspace, cells, charging, delete, down, end_key, escape, home_key, in_january,
  left, need_of, right, shift_tab, up,
}
import ./storage
import ./timers
import ./units

test "a screen of any size can be drawn" (columns: u8, rows: u8) {
  var sitting = Sitting()
  sitting.session.resize((Int(columns), Int(rows)))
  for _ in Page.all { _ = sitting.press(end_key + "\t") }
}

// Accepts the example's plan for an aim of 2–5 kW, and goes to the next night, which has no prices.
fn after_aimed_plan() -> Sitting {
  var sitting = aiming()
  _ = sitting.press("p\r]")
  sitting
}

const aimed_charging = "22:2.1 23:2.5 00:3.9 01:1.9 02:1.9 03:1.9 04:3.9 05:3.9"

const repeats_the_14th = "\nRepeats the charging from Wed 14 Jan.\n"

fn timer_lines(night: Night) -> Text { timers.sheet(night).split_text("\n\n").list()[1] }

test "r repeats the last charging before the prices are in, and gives the same timers a day later" {
  var sitting = after_aimed_plan()
  screen = sitting.press("r")
  expect charging(sitting) == aimed_charging
  expect cells(screen, "Total kW") == "3.9 3.1 2.6 2.4 2.1 4.9 4.9 4.9 4.9 4.9 4.9 4.9 4.9 2.2"
  expect screen.contains("The car has its 22.0 kWh") and screen.contains(repeats_the_14th)
  expect not screen.contains("One step higher") and not screen.contains("Proposed plan")

  _ = sitting.press("\r")
  before = timer_lines(sitting.app.household.night(example.evening))
  expect before.contains("Wed 22:00  on at 2.1 kW")
  expect timer_lines(sitting.app.night()) == before.replace("Thu", "Fri").replace("Wed", "Thu")
}

test "a repeat has the usual warnings, and doesn't give way to the aim" {
  var sitting = after_aimed_plan()
  screen = sitting.press(down + right.repeat(9) + "2.0\rr")
  expect charging(sitting) == aimed_charging
  expect cells(screen, "Total kW").ends_with("4.9 5.9 4.9 4.9 4.9 2.2")
  expect screen.contains("Step up: the monthly fee rises by 140.00 kr because of 02:00–03:00.")
  expect screen.contains("Over the ceiling at 02:00–03:00.")
}

test "a repeat passes over nights with no charging, and never looks at later ones" {
  var sitting = after_aimed_plan()
  screen = sitting.press("]" + down.repeat(4) + right.repeat(4) + " ]]r")
  expect charging(sitting) == aimed_charging and screen.contains(repeats_the_14th)
  expect sitting.app.shown_night().hours
      .filter(hour => hour.usage.dishwasher)
      .map(hour => Int(hour.clock))
    == [21, 22, 23]

  _ = sitting.press(each("\r", escape))
  before = sitting.app.household
  expect sitting.press("[[[[r").contains("No plan: no earlier night has any charging.")
  expect sitting.app.household == before and sitting.app.proposal is none
}

test "a repeat isn't trimmed to the car's need, and leaves the hours that have begun" {
  var sitting = after_aimed_plan()
  (now, hours, charge) = each(
    ("15:00", aimed_charging, units.Kw(22)),
    ("23:30", "00:3.9 01:1.9 02:1.9 03:1.9 04:3.9 05:3.9", 17.4),
  )
  _ = sitting.press_at("15T{now}", need_of("10") + "r")
  expect charging(sitting) == hours and sitting.app.shown_night().charged() == charge
}

test "Esc keeps my hours in place of a repeat" {
  var sitting = Sitting()
  _ = sitting.press("]" + down + down + right.repeat(3) + " ")
  before = sitting.app.household
  _ = sitting.press("r")
  expect charging(sitting) == "02:7.4 03:7.4 04:7.4"

  _ = sitting.press(escape)
  expect charging(sitting) == "20:7.4" and sitting.app.household == before
}

// Types powers into a new file's Car row, from a time on the clock, and goes to the next night.
fn after_typing(date: Str, from: time.Hour, powers: Str) -> Sitting {
  family = drawn.Family { household: household.Household.new(), evening: evening(date) }
  var sitting = Sitting.of(family, (80, 24))
  _ = sitting.press(home_key + down + down + right.repeat(at(from)) + powers + "\r]")
  sitting
}

test "a repeat fills both 02:00 hours, and takes the second of them" {
  var sitting = after_typing("2027-10-29", from: 0, "3 3 3 3 3 3 3")
  _ = sitting.press("r")
  expect charging(sitting) == "00:3.0 01:3.0 02:3.0 02:3.0 03:3.0 04:3.0 05:3.0 06:3.0"

  _ = sitting.press("\r" + home_key + right.repeat(at(2) + 1) + "4\r]r")
  expect charging(sitting) == "00:3.0 01:3.0 02:4.0 03:3.0 04:3.0 05:3.0 06:3.0"
}

test "a repeat skips 02:00 with the clocks, and takes 01:00's power for it the night after" {
  var sitting = after_typing("2027-03-26", from: 23, "3 3 4 5 3 3 3 3")
  _ = sitting.press("r")
  expect charging(sitting) == "23:3.0 00:3.0 01:4.0 03:3.0 04:3.0 05:3.0 06:3.0"

  _ = sitting.press("\r]r")
  expect charging(sitting) == "23:3.0 00:3.0 01:4.0 02:4.0 03:3.0 04:3.0 05:3.0 06:3.0"
}

test "r is among the keys on every page, and works from there" {
  var sitting = after_aimed_plan()
  expect sitting.press("\t".repeat(each(0..Page.all.size)))
    .ends_with("p plan  r as before  q print and quit")
  expect sitting.press("r").contains(repeats_the_14th) and sitting.app.page is :grid
}

test "a repeat that has gone stale is repeated afresh, or else refused" {
  var sitting = after_aimed_plan()
  need = each("10", "22")
  _ = sitting.press_at("15T21:30", need_of(need) + "r")
  before = sitting.app.household
  screen = sitting.press_at("15T22:30", "\r")
  expect sitting.app.household == before
  if need == "10" {
    expect screen.contains("Another hour has begun") and screen.contains(repeats_the_14th)
    expect sitting.press("\r").contains("The plan is in the grid.")
    expect charging(sitting) == aimed_charging.trim_prefix("22:2.1 ")
  } else {
    expect screen.contains("No plan: a repeat would leave the car 2.1 kWh short")
    expect sitting.app.proposal is none
  }
}

test "with no hour left to fill, r says so and states the shortfall" {
  var sitting = after_aimed_plan()
  screen = sitting.press_at("16T06:30", "r")
  expect screen.contains("No whole hour is left") and screen.contains("22.0 kWh short")
}

const all_keys = [
  up,
  down,
  left,
  right,
  home_key,
  end_key,
  delete,
  backspace,
  escape,
  shift_tab,
  "\t",
  "\r",
  " ",
  "[",
  "]",
  "p",
  "p\r",
  "r",
  "r\r",
  "-",
  "0\r",
  "3\r",
  "11\r",
  "99.9\r",
]

type KeyChoices = List<u8> where it.size <= 300

test "no keys break the program, or leave entries that can't be read back" (choices: KeyChoices) {
  var sitting = Sitting()
  for choice in choices { _ = sitting.press(all_keys[choice % all_keys.size]) }

  entered = sitting.app.household
  expect json.decode_saved<household.Household>(storage.file_text(entered)) == entered
}

test "whatever is pressed, only Delete removes a fee step, and the screen says what went" (
  seed: Int,
) {
  set_time_limit(120s)
  var rng = random.new(seed), sitting = aiming(rng.below(7))
  _ = sitting.press("\t\t\t" + down.repeat(rng.below(8)))

  // A plan is slow, so the keys that ask for one are left to the test above.
  keys = all_keys.filter(key => not key.starts_with("p")) + [delete, delete, backspace, down, "7"]
  for _ in 0..30 {
    before = copy sitting.app.household.tariff
    key = keys[rng.below(keys.size)]
    screen = sitting.press(key)
    after = sitting.app.household.tariff
    gone = before.steps.filter(step => after.steps.all(kept => kept.from != step.from))
    expect screen.count("Removed") == gone.size
    for position, step in before.steps {
      if not gone.has(step) { continue }
      expect key == delete
      expect screen.contains("Removed {before.step_name(position)}, which was {step.fee} kr.")
      expect screen.contains("The aim has been cleared") == (before.aim == step.from)
    }
  }
}

type Move = key(u8) | plan | enter | wait(u8)

type Moves = List<Move> where it.size <= 40

test "a plan on the screen always fits the entries, and is never accepted over a begun hour" (
  moves: Moves,
) {
  var sitting = Sitting()
  sitting.now = in_january("14T20:00")
  departure = in_january("15T07:00")
  keys = all_keys.filter(
    key => key is not "[" | "]" | "\t" and key != shift_tab and key is not "p\r" | "r\r"
  )
  for move in moves {
    before = copy sitting.app
    match move {
      :key(choice) => _ = sitting.press(keys[choice % keys.size])
      :plan => _ = sitting.press("p")
      :enter => _ = sitting.press("\r")
      :wait(minutes) => sitting.now = min(sitting.now + 1m * Int(minutes), departure - 1s)
    }

    night = sitting.app.night()
    if sitting.app.proposal is some(proposal) {
      expect plan_rules.keeps_the_rules(night, proposal.window, proposal.plan)
    }

    if before.proposal is not none {
      for position, hour in before.night().hours {
        if hour.start < sitting.now and night.is_plugged_in(hour) {
          expect night.hours[position] == hour
        }
      }
    }
  }
}
