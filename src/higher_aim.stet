// Helps the family judge its aim, by what the next step up would save and cost.
import ./aim
import ./bill
import ./home { Usage }
import ./night { Night }
import ./planner
import ./units { Kroner, in_kroner }

// `saving` is in energy, if all of the month's `nights` that are left were like this one.
pub data Tradeoff { saving: Kroner, nights: Size, added_fee: Kroner }

// Compares a plan with the one for an aim that's a step above the morning's month's. Returns none
// if there's no aim, no higher step or no saving.
pub fn tradeoff(night: Night, now: Moment, plan: [Usage]) -> Tradeoff? {
  step = (try aim.aims(night)).morning.step
  higher = try night.tariff.steps.get(step + 1)
  other = planner.propose(night, now, aim.aiming_for(night, step + 1)) catch _ {
    panic("an aim never decides whether there's a plan")
  }

  morning = night.morning()
  nights = morning.year_month().last_day().day - morning.day + 1
  each_night =
    bill.energy_cost(night.with_schedule(plan)) - bill.energy_cost(night.with_schedule(other))
  saving = in_kroner(each_night * nights)
  if saving <= 0 { return none }
  Tradeoff { saving, nights, added_fee: higher.fee - night.tariff.steps[step].fee }
}

pub fn Tradeoff.sentence(self) -> Text {
  "One step higher would save {@saving} kr in {@nights.with_noun("such night")}, and cost {@added_fee} kr."
}
