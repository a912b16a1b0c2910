// Makes the plans that p and r put on the screen.
import ./aim
import ./calendar { Evening }
import ./higher_aim { Tradeoff }
import ./home { Usage }
import ./household { Household }
import ./night { Night }
import ./plan_rules { Window, open_hours }
import ./planner
import ./repeat

// What the user asks for.
pub type Request = best_plan | repeat

pub type Origin =
  | planned(Tradeoff?)  // With what one step higher would save, if that's anything.
  | repeated(Evening)   // With the night whose charging it copies.

// A plan that's on the screen, but hasn't been accepted.
pub data Proposal { plan: List<Usage>, window: Window, origin: Origin }

pub data NoPlan { reason: Text }

pub fn make(request: Request, household: Household, night: Night, now: Moment) -> Proposal {
  (plan, origin) = match request {
    :best_plan => planned(night, now)
    :repeat => repeated(household, night, now)
  }

  Proposal { plan, window: open_hours(night, now), origin }
}

fn planned(night: Night, now: Moment) -> (List<Usage>, Origin) {
  plan = planner.propose(night, now, aim.aims(night)) catch refusal {
    fail NoPlan { reason: refusal.reason() }
  }

  tradeoff = higher_aim.tradeoff(night, now, plan)
  (plan, :planned(tradeoff))
}

fn repeated(household: Household, night: Night, now: Moment) -> (List<Usage>, Origin) {
  earlier = household.last_charged_before(night)
    else fail NoPlan { reason: "no earlier night has any charging" }
  plan = repeat.propose(night, earlier, now) catch refusal {
    fail NoPlan { reason: refusal.reason() }
  }

  (plan, :repeated(earlier.evening))
}

// Returns the request that makes a fresh one of the same kind.
pub table request_for(origin: Origin) -> Request {
  :planned(_)  => :best_plan
  :repeated(_) => :repeat
}
