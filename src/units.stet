// The quantities that the family enters. All are exact, and their ranges are wider than any home
// needs.

// Power in kW, or energy in kWh. A load is steady for its hour, so the two are the same number.
pub type Kw = Decimal(1)
pub type Power = Kw where 0 <= it <= 99.9
pub type Load = Kw where 0 <= it <= 400  // The three appliances and the rest of the home together.
pub type Charge = Kw where 0 <= it <= 250

// A meter reports an hour's use with one more decimal than an appliance's label has.
pub type MeteredKw = Decimal(2)
pub type Peak = MeteredKw where 0 <= it <= 999.99

// A price is in øre for each kWh, and is sometimes below zero.
pub type Ore = Decimal(2)
pub type Price = Ore where -999 <= it <= 9999

pub type Kroner = Decimal(2)
pub type Fee = Kroner where 0 <= it <= 99_999

// Kroner, with enough places to hold any energy times any price.
pub type Cost = Decimal(5)

pub fn as_peak(load: Load) -> Peak { MeteredKw.units(load.units * 10) }

pub fn cost_of(energy: Kw, price: Price) -> Cost { Cost.units(energy.units * price.units) }

pub fn as_cost(amount: Kroner) -> Cost { Cost.units(amount.units * 1000) }

pub fn in_kroner(cost: Cost) -> Kroner {
  Kroner.from_decimal(cost, :half_up) else panic("dropping places can't overflow")
}

// Reads a number with a decimal point or, as Norwegians write it, a comma.
pub fn read_number<D: Decimal>(text: Str) -> D? { D.read(text.replace(",", ".")) }

expect in_kroner(cost_of(7.4, 85.43)) == 6.32
expect in_kroner(cost_of(2, -10)) == -0.20
expect as_cost(1.25) == cost_of(1, 125)
expect read_number<Ore>("85,43") == some(85.43)
expect read_number<Kw>("1.25") is none
