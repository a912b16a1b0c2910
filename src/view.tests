// Whatever the keys and the size of the screen. The screen_ files have examples for each subject.
import json
import random
import ./household
import ./plan_rules
import ./sitting {
  Sitting, aiming, backspace, delete, down, end_key, escape, home_key, in_january, left, right,
  shift_tab, up,
}
import ./storage

const all_keys = [
  up,
  down,
  left,
  right,
  home_key,
  end_key,
  delete,
  backspace,
  escape,
  shift_tab,
  "\t",
  "\r",
  " ",
  "[",
  "]",
  "p",
  "p\r",
  "r",
  "r\r",
  "-",
  "0\r",
  "3\r",
  "11\r",
  "99.9\r",
]

type KeyChoices = List<u8> where it.size <= 300
type Move = key(u8) | plan | enter | wait(u8)
type Moves = List<Move> where it.size <= 40

test "a screen of any size can be drawn" (columns: u8, rows: u8) {
  var sitting = Sitting()
  sitting.session.resize((Int(columns), Int(rows)))
  for _ in Page.all { _ = sitting.press(end_key + "\t") }
}

test "no keys break the program, or leave entries that can't be read back" (choices: KeyChoices) {
  var sitting = Sitting()
  for choice in choices { _ = sitting.press(all_keys[choice % all_keys.size]) }

  entered = sitting.app.household
  expect json.decode_saved<household.Household>(storage.file_text(entered)) == entered
}

test "whatever is pressed, only Delete removes a fee step, and the screen says what went" (
  seed: Int,
) {
  set_time_limit(120s)
  var rng = random.new(seed), sitting = aiming(rng.below(7))
  _ = sitting.press("\t\t\t" + down.repeat(rng.below(8)))

  // A plan is slow, so the keys that ask for one are left to the test above.
  keys = all_keys.filter(key => not key.starts_with("p")) + [delete, delete, backspace, down, "7"]
  for _ in 0..30 {
    before = copy sitting.app.household.tariff
    key = keys[rng.below(keys.size)]
    screen = sitting.press(key)
    after = sitting.app.household.tariff
    gone = before.steps.filter(step => after.steps.all(kept => kept.from != step.from))
    expect screen.count("Removed") == gone.size
    for position, step in before.steps {
      if not gone.has(step) { continue }
      expect key == delete
      expect screen.contains("Removed {before.step_name(position)}, which was {step.fee} kr.")
      expect screen.contains("The aim has been cleared") == (before.aim == step.from)
    }
  }
}

test "a plan on the screen always fits the entries, and is never accepted over a begun hour" (
  moves: Moves,
) {
  var sitting = Sitting()
  sitting.now = in_january("14T20:00")
  departure = in_january("15T07:00")
  keys = all_keys.filter(
    key => key is not "[" | "]" | "\t" and key != shift_tab and key is not "p\r" | "r\r"
  )
  for move in moves {
    before = copy sitting.app
    match move {
      :key(choice) => _ = sitting.press(keys[choice % keys.size])
      :plan => _ = sitting.press("p")
      :enter => _ = sitting.press("\r")
      :wait(minutes) => sitting.now = min(sitting.now + 1m * Int(minutes), departure - 1s)
    }

    night = sitting.app.night()
    if sitting.app.proposal is some(proposal) {
      expect plan_rules.keeps_the_rules(night, proposal.window, proposal.plan)
    }

    if before.proposal is not none {
      for position, hour in before.night().hours {
        if hour.start < sitting.now and night.is_plugged_in(hour) {
          expect night.hours[position] == hour
        }
      }
    }
  }
}
