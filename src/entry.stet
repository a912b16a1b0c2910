// Turns what the user types into numbers, and says what's wrong with it.
import time
import ./home { Charger, Margin, Rating }
import ./units { Charge, Fee, Kroner, Kw, MeteredKw, Ore, Peak, Power, Price, read_number }

const digits = ascii_set("0123456789")

pub data Mistake { message: Text }

fn expected(what: Str, typed: Str) -> Mistake { Mistake { message: "\"{typed}\" isn't {what}." } }

// Returns the words of a list of numbers, unless it has none, or an empty cell before the last.
pub fn list_without_gaps(typed: Str) -> List<Text> { words_in(pieces_without_gaps(typed)) }

// Cuts a list at each space and each cell's end. A comma can't separate numbers, since it's the
// Norwegian decimal mark. An empty piece lies between two words, unless just one space does.
fn pieces_without_gaps(typed: Str) -> List<Text> {
  all_cells = cells(typed)
  last = all_cells.find_last_where(cell => not cell.is_blank())
    else fail Mistake { message: "Type a number, or press Esc." }

  // It could mean 0 or no change, and skipping it would move every later number.
  if all_cells[..last].any(cell => cell.is_blank()) {
    fail Mistake { message: "A cell is empty, so nothing was entered. Fill it in, or press Esc." }
  }

  all_cells[..=last].flat_map(cell => cell.split(' ').map(piece => Text(piece)) + [""])
}

// A piece is one word or none, unless a pasted form feed divides it.
fn words_in(pieces: [Text]) -> List<Text> {
  pieces.flat_map(piece => piece.words().map(word => Text(word)))
}

// Splits a row or a column into its cells, and keeps those that are empty.
fn cells(text: Str) -> List<Text> {
  text.replace("\r\n", "\n").split_in(ascii_set(";\t\r\n")).map(cell => Text(cell))
}

// Returns the typing line with a paste's cells at its end. Semicolons keep them apart from each
// other and from what's there, so that they can't be taken for parts of one number.
pub fn with_paste(line: Str, pasted: Str) -> Text {
  is_in_cell = cells(line).last() is some(cell) and not cell.is_blank()
  joint = if is_in_cell { "; " } else { "" }
  "{line}{joint}{cells(pasted).map(cell => Text(cell.trim_start())).join("; ")}"
}

pub fn prices(typed: Str) -> List<Price> {
  pieces = pieces_without_gaps(typed)

  // Norwegians put a space after the thousands, and a wrong guess would move every later price.
  for at in 1..pieces.size {
    if could_be_one_price(pieces[at - 1], pieces[at]) {
      fail Mistake {
        message: "\"{pieces[at - 1]} {pieces[at]}\" could be one price or two. Remove the space, or put ; there.",
      }
    }
  }

  words_in(pieces).map(word => price(word))
}

fn could_be_one_price(thousands: Str, rest: Str) -> Bool {
  thousands.bytes is ['1'..='9'] and rest.bytes.skip(0, digits) == 3
}

// A third digit after the mark is refused even if it's 0, since 1.450 may mean 1450.
fn read_money<D: Decimal>(typed: Str) -> D? {
  if typed.replace(",", ".").cut('.').1 is some(decimals) and decimals.size > 2 { return none }
  read_number<D>(typed)
}

// Reads a number with `read`, and keeps it if `in_range` does. `what` says what both allow.
fn amount<D: Decimal, T: Owned>(
  typed: Str,
  read: fn(Str) -> D?,
  in_range: fn(D) -> T?,
  what: Str,
) -> T {
  number = read(typed) else fail expected(what, typed)
  in_range(number) else fail expected(what, typed)
}

fn price(typed: Str) -> Price {
  amount(
    typed,
    read_money<Ore>,
    Price.of,
    "a price from -999 to 9999 øre, with two decimals at most",
  )
}

pub fn power(typed: Str) -> Power {
  amount(typed, read_number<Kw>, Power.of, "from 0 to 99.9 kW, with one decimal at most")
}

pub fn charging_power(typed: Str, charger: Charger) -> Power {
  wanted = power(typed)
  if charger.can_give(wanted) { return wanted }
  fail expected("0, or within the charger's {charger.lowest} to {charger.highest} kW", typed)
}

pub fn rating(typed: Str) -> Rating {
  amount(typed, read_number<Kw>, Rating.of, "from 0.1 to 99.9 kW, with one decimal at most")
}

pub fn margin(typed: Str) -> Margin {
  amount(typed, read_number<Kw>, Margin.of, "from 0 to 9.9 kW, with one decimal at most")
}

pub fn charge(typed: Str) -> Charge {
  amount(typed, read_number<Kw>, Charge.of, "from 0 to 250 kWh, with one decimal at most")
}

pub fn peak(typed: Str) -> Peak {
  amount(typed, read_number<MeteredKw>, Peak.of, "from 0 to 999.99 kW, with two decimals at most")
}

pub fn fee(typed: Str) -> Fee {
  amount(typed, read_money<Kroner>, Fee.of, "from 0 to 99999 kr, with two decimals at most")
}

pub fn clock_hour(typed: Str) -> time.Hour {
  if typed.trim_suffix(":00").to_int() is some(hour) and 0 <= hour <= 23 { return hour }
  fail expected("a whole hour from 0 to 23", typed)
}

expect clock_hour(each("7", "07:00")) == 7
expect clock_hour(each("24", "7:30")) fails Mistake { .. }
expect list_without_gaps(" 1,5;2\t3\r\n") == ["1,5", "2", "3"]
expect list_without_gaps(each("", " ; ;")) fails Mistake { message: "Type a number, or press Esc." }
expect price("-0,35") == -0.35
expect price(each("10000", "1.234", "kr", "99999999999999999999999")) fails Mistake { .. }
expect power(each("-0.1", "100", "1.25")) fails Mistake { .. }
