// Tables that give the lowest cost of each amount of charge.

// The position is an amount in tenths of a kWh. An item is none if there's no way to charge exactly
// that much.
pub type Costs = List<Int?>

// An hour in which the car takes any amount from `least` to `most`.
pub data Offer { least: Size, most: Size, unit_cost: Int, fixed_cost: Int } where least <= most

pub fn Offer.cost(self, amount: Int) -> Int { @fixed_cost + amount * @unit_cost }

// Lowers each of the costs to what it would be with part of the amount taken from the offer, and
// the rest from the later hours.
pub fn lower_by(edit costs: Costs, offer: Offer, later: [Int?]) {
  require later.size == costs.size

  // Each unit that's left for later saves `unit_cost`, whatever the total is. So the best amount to
  // leave is the minimum of a sliding window, which is kept at the front of this queue.
  var queue = Deque<Remainder>()
  for total in offer.least..costs.size {
    amount = total - offer.least
    if later[amount] is some(later_cost) {
      net_cost = later_cost - amount * offer.unit_cost
      while queue.last() is some(last) and last.net_cost >= net_cost { _ = queue.pop_back() }
      queue.push_back(Remainder { amount, net_cost })
    }

    if queue.first() is some(oldest) and total - oldest.amount > offer.most {
      _ = queue.pop_front()
    }

    best = queue.first() else continue
    cost = offer.cost(total) + best.net_cost
    costs[total] = min(costs[total] else cost, cost)
  }
}

data Remainder { amount: Int, net_cost: Int }
