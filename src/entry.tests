// Types and pastes amounts as people and spreadsheets write them.
import random { Rng }
import ./drawn { one_of }
import ./example
import ./sitting { Sitting, backspace, down, home_key, left, pasted }
import ./units { Kroner, Kw, Ore }

test "each reader refuses what's outside its range, and says what that is" {
  expect prices("10000") fails Mistake {
    message: `"10000" isn't a price from -999 to 9999 øre, with two decimals at most.`,
  }

  expect power("100") fails Mistake {
    message: `"100" isn't from 0 to 99.9 kW, with one decimal at most.`,
  }

  expect rating("0") fails Mistake {
    message: `"0" isn't from 0.1 to 99.9 kW, with one decimal at most.`,
  }

  expect margin("10") fails Mistake {
    message: `"10" isn't from 0 to 9.9 kW, with one decimal at most.`,
  }

  expect charge("251") fails Mistake {
    message: `"251" isn't from 0 to 250 kWh, with one decimal at most.`,
  }

  expect peak("1000") fails Mistake {
    message: `"1000" isn't from 0 to 999.99 kW, with two decimals at most.`,
  }

  expect fee("-1") fails Mistake {
    message: `"-1" isn't from 0 to 99999 kr, with two decimals at most.`,
  }
}

test "only money is refused for a third decimal of 0" {
  expect peak("1.450") == 1.45 and power("1.400") == 1.4
  expect fee("1.450") fails Mistake { .. }
  expect prices("1.450") fails Mistake { .. }
}

test "only a single space can be one after the thousands" {
  expect prices("5 120") fails Mistake { .. }
  expect prices("5{each("  ", ";", " ; ", "\t", "\x0c")}120") == [5, 120]
}

data Spelling { thousands: Text, decimal_mark: Text }

const spellings: List<Spelling> = [
  Spelling { thousands: "", decimal_mark: "," },
  Spelling { thousands: "", decimal_mark: "." },
  Spelling { thousands: " ", decimal_mark: "," },
  Spelling { thousands: "\u{a0}", decimal_mark: "," },
  Spelling { thousands: ".", decimal_mark: "," },
  Spelling { thousands: ",", decimal_mark: "." },
]

fn Spelling.write(self, hundredths: Int) -> Text {
  sign = if hundredths < 0 { "-" } else { "" }
  whole = (hundredths.abs() / 100).with_commas().replace(",", @thousands)
  rest = hundredths.abs() % 100
  if rest == 0 { "{sign}{whole}" } else { "{sign}{whole}{@decimal_mark}{rest.zero_pad(2)}" }
}

// Returns hundredths, for an amount with up to four digits that's often round.
fn some_amount(edit rng: Rng) -> Int {
  amount = rng.below(one_of(edit rng, [1000, 10_000, 100_000, 999_900, 999_900]))
  amount - amount % one_of(edit rng, [1, 100, 1000, 1000])
}

test "a list of prices is entered just as it's meant, or not at all" (seed: Int) {
  var rng = random.new(seed)
  spelling = spellings[each(0..6)]
  meant = List
    .filled_by(rng.between(1, 4), _ => some_amount(edit rng))
    .map(amount => if amount < 99_900 and rng.chance(0.1) { -amount } else { amount })
  separator = [" ", ";", "\t", "\r", "\r\n"][rng.below(5)]
  list = meant.map(amount => spelling.write(amount)).join(separator)

  var sitting = Sitting(), expected = example.family()
  for offset, amount in meant {
    expected.prices[sitting.app.hour().start + 1h * offset] = Ore.units(amount)
  }

  // The paste may go in a line that's already open.
  is_open = rng.chance(0.3)
  _ = sitting.press("{if is_open { "0{backspace}" } else { "" }}{pasted(list)}\r")
  is_refused = sitting.app.draft is not none
  expect sitting.app.household == if is_refused { example.family() } else { expected }

  // Plain numbers are taken, unless just a space comes between one digit and three.
  is_in_doubt = separator == " " and any at in 1..meant.size {
    meant[at - 1] < 1000 and meant[at - 1] % 100 == 0 and 10_000 <= meant[at] < 100_000
  }

  if spelling.thousands.is_empty() and not is_in_doubt { expect not is_refused }
}

const cell_ends: List<Text> = ["\t", ";", "; ", "\n", "\r", "\r\n"]

// Returns the keys that put these cells on the typing line, in a mix of typing and pastes.
fn keys_for(cells: [Text], edit rng: Rng) -> Text {
  var keys = "", at = 0, is_in_cell = false
  while at < cells.size {
    // Only a number opens the line, and an empty cell is only there once it's been ended.
    if (at > 0 or not cells[at].is_blank()) and rng.chance(0.3) {
      keys.add(if is_in_cell { ";{cells[at]}" } else { cells[at] })
      is_in_cell = not cells[at].is_blank() and rng.chance(0.7)
      if not is_in_cell { keys.add(";") }
      at += 1
      continue
    }

    // Where the typing line's cursor is makes no difference to a paste.
    if at > 0 and rng.chance(0.3) {
      keys.add(if rng.chance(0.5) { left } else { home_key })
    }

    end = rng.between(at + 1, cells.size)
    cell_end = cell_ends[rng.below(cell_ends.size)]
    is_in_cell = not cells[end - 1].is_blank() and rng.chance(0.5)
    keys.add(pasted(cells[at..end].join(cell_end) + if is_in_cell { "" } else { cell_end }))
    at = end
  }

  keys
}

test "however a list is pasted and typed, each number gets its own hour, or a gap refuses it" (
  seed: Int,
) {
  set_time_limit(120s)
  var rng = random.new(seed), sitting = Sitting(), expected = example.family()
  var cells = List<Text>(), has_empty = false, has_gap = false
  row = each(0, 1, 2)
  share_of_empty = each(0.0, 0.3)
  for offset in 0..rng.between(1, 8) {
    if rng.chance(share_of_empty) {
      cells.push(" ".repeat(rng.below(3)))
      has_empty = true
      continue
    }

    has_gap = has_empty
    start = sitting.app.hour().start + 1h * offset
    price = one_of(edit rng, [rng.below(10), rng.between(-99, 999)])
    power = Kw.units(one_of(edit rng, [0, 20, rng.between(14, 74)]))
    cells.push(if row == 0 { "{price}" } else { power.text().without_trailing_zeros() })
    match row {
      0 => expected.prices[start] = Ore(price)
      1 => expected.usage[start].other = power
      else => expected.usage[start].car = power
    }
  }

  screen = sitting.press(down.repeat(row) + keys_for(cells, edit rng) + "\r")
  expect sitting.app.household == if has_gap { example.family() } else { expected }
  expect screen.contains("A cell is empty") == has_gap
  expect (sitting.app.draft is none) == (not has_gap and cells.any(cell => not cell.is_blank()))
}

test "a fee is entered just as it's meant, or not at all" (seed: Int) {
  var rng = random.new(seed)
  spelling = spellings[each(0..6)]
  meant = some_amount(edit rng)
  var sitting = Sitting()
  _ = sitting.press("\t\t\t{down.repeat(6)}{spelling.write(meant)}\r")
  if sitting.app.draft is none {
    expect sitting.app.household.tariff.steps[6].fee == Kroner.units(meant)
  } else {
    expect sitting.app.household == example.family() and not spelling.thousands.is_empty()
  }
}

// Returns the values on a page of fields, which are 8 columns wide after a title of 27.
fn values_on(screen: Str, count: Size) -> List<Text> {
  screen.lines()[1..=count]
    .map(line => Text(line.pad_end(35).char_list()[27..35].map(char => "{char}").join("").trim()))
}

test "an entry changes no other value, unless the screen says what that was" (seed: Int) {
  var rng = random.new(seed), sitting = Sitting.of(drawn.family(seed), (80, 80))
  _ = sitting.press("\t".repeat(each(1, 2, 3)))

  // A new step moves the lines below it, so that field is left alone.
  count = sitting.app.fields().count(field => field is not :new_step)
  chosen = rng.below(count)
  before = values_on(sitting.press(down.repeat(chosen)), count)
  screen = sitting.press("{rng.below(one_of(edit rng, [12, 100, 1000]))}\r")
  below = screen.lines()[count + 1..].join(" ")
  for at, value in values_on(screen, count) {
    if at != chosen and value != before[at] { expect below.contains(" {before[at]}") }
  }
}
