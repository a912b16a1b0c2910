type Few = Int where 0 <= it <= 6

test "the sliding window agrees with trying every split" (
  rows: List<(i8?, i8?)>,
  least: Few,
  spread: Few,
  unit_cost: i8,
  fixed_cost: i8,
) {
  offer = Offer { least, most: least + spread, unit_cost, fixed_cost }
  before: Costs = rows.map(row => row.0.map(cost => Int(cost)))
  later: Costs = rows.map(row => row.1.map(cost => Int(cost)))
  var costs = copy before
  lower_by(edit costs, offer, later)

  for total, cost in costs {
    var candidates: Costs = [before[total]]
    for amount in least..=min(offer.most, total) {
      candidates.push(later[total - amount].map(rest => rest + fixed_cost + amount * unit_cost))
    }

    expect cost == candidates.filter_map(candidate => candidate).min()
  }
}
