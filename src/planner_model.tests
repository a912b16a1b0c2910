// Compares the planner with trying every schedule, in a tiny home whose night has four hours. The
// model counts in tenths of a kW and tenths of an øre, and calls none of the program's rules.
import ./helpers { at, quiet_night }
import ./home { Car, Charger, Home, Stay, Switched, Usage }
import ./night { Night }
import ./planner
import ./tariff { Step, Tariff }
import ./units { Kroner, Kw, MeteredKw, Ore }

type Few = Int where 0 <= it <= 2
type Several = Int where 0 <= it <= 9

data Slot { price: Several, other: Few, heater: Bool, dishwasher: Bool }

data World {
  slots: [Slot; 4],  // From 22:00 to 02:00.
  past: [Several; 3],
  is_month_end: Bool,
  fuse: Several,
  need: Several,
  step_cost: Several,
  lowest: Few,
  spread: Few,
  is_continuous: [Bool; 3],  // The car, the water heater and the dishwasher.
}

data Pick { car: Int, heater: Bool, dishwasher: Bool }

fn night_of(world: World) -> Night {
  var night = quiet_night(
    if world.is_month_end { "2027-01-31" } else { "2027-01-08" },
    world.past.map(tenths => MeteredKw.units(tenths * 10)),
  )
  night.hours = copy night.hours[at(22)..at(2)]
  for position, slot in world.slots {
    night.hours[position].price = Ore(slot.price * 10 - 20)
    night.hours[position].usage = Usage {
      other: Kw.units(slot.other),
      heater: slot.heater,
      dishwasher: slot.dishwasher,
    }
  }

  night.tariff = Tariff {
    steps: List.filled_by(4, step => Step {
      from: MeteredKw.units(step * 20),
      fee: Kroner.units(step * world.step_cost),
    }),
  }

  night.home = Home {
    fuse: Kw.units(world.fuse + 3),
    car: Car {
      charger: Charger {
        lowest: Kw.units(world.lowest + 1),
        highest: Kw.units(world.lowest + 1 + world.spread),
      },
      stay: Stay { arrival: 22, departure: 2 },
      need: Kw.units(world.need),
      is_continuous: world.is_continuous[0],
    },
    heater: Switched { power: 0.2, is_continuous: world.is_continuous[1] },
    dishwasher: Switched { power: 0.1, is_continuous: world.is_continuous[2] },
  }

  night
}

fn load(slot: Slot, pick: Pick) -> Int {
  slot.other + pick.car + (if pick.heater { 2 } else { 0 }) + (if pick.dishwasher { 1 } else { 0 })
}

fn picks_for(world: World, slot: Slot) -> List<Pick> {
  var picks = List<Pick>()
  for car in 0..=world.lowest + 1 + world.spread {
    for heater in [false, true] {
      for dishwasher in [false, true] { picks.push(Pick { car, heater, dishwasher }) }
    }
  }

  picks.filter(
    pick => (pick.car == 0 or pick.car > world.lowest)
      and load(slot, pick) <= world.fuse + 3
      and (pick.heater == slot.heater or not world.is_continuous[1])
      and (pick.dishwasher == slot.dishwasher or not world.is_continuous[2])
  )
}

fn is_allowed(world: World, picks: [Pick; 4]) -> Bool {
  starts = [0, 1, 2, 3].count(i => picks[i].car > 0 and (i == 0 or picks[i - 1].car == 0))
  picks.count(pick => pick.heater) == world.slots.count(slot => slot.heater)
    and picks.count(pick => pick.dishwasher) == world.slots.count(slot => slot.dishwasher)
    and picks.sum(pick => pick.car) <= world.need + world.lowest
    and (starts <= 1 or not world.is_continuous[0])
}

fn every_schedule(world: World) -> List<[Pick; 4]> {
  options = world.slots.map(slot => picks_for(world, slot))
  var found = List<[Pick; 4]>()
  for a in options[0] {
    for b in options[1] {
      for c in options[2] {
        for d in options[3] {
          if is_allowed(world, [a, b, c, d]) { found.push([a, b, c, d]) }
        }
      }
    }
  }

  found
}

// Returns the shortfall and the bill.
fn outcome(world: World, picks: [Pick; 4]) -> (Int, Int) {
  var loads = [0; 4], bill = 0
  for position, slot in world.slots {
    loads[position] = load(slot, picks[position])
    bill += loads[position] * (slot.price * 10 - 20)
  }

  morning = max(loads[2], loads[3])
  var january: [Int; 5] = [world.past[0], world.past[1], world.past[2], max(loads[0], loads[1]), 0]
  if world.is_month_end { bill += fee(world, morning) } else { january[4] = morning }
  january.sort()
  bill += fee(world, january[2..].sum() / 3)
  (max(world.need - picks.sum(pick => pick.car), 0), bill)
}

fn fee(world: World, average: Int) -> Int { min(average / 2, 3) * world.step_cost * 10 }

test "no schedule charges the car more fully than the plan, or as fully for less" (world: World) {
  set_time_limit(120s)
  schedules = every_schedule(world)
  plan = planner.propose(night_of(world), Moment.epoch()) catch _ {
    expect schedules.is_empty()
    return
  }

  picks = plan.map(usage => Pick {
    car: usage.car.units,
    heater: usage.heater,
    dishwasher: usage.dishwasher,
  })

  proposed = [picks[0], picks[1], picks[2], picks[3]]
  expect schedules.has(proposed)
  expect schedules.map(schedule => outcome(world, schedule)).min() == outcome(world, proposed)
}
