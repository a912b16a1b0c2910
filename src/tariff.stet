// The steps of the monthly fee, and the one that the family aims for.
import ./units { Fee, Peak }

// A step applies from an average of `from` kW, up to but not including the next step's.
pub data Step { from: Peak, fee: Fee }

// The planner relies on a higher step never being cheaper. The aim is known by where its step
// starts, so that it stays there when other steps come and go.
pub data Tariff { steps: List<Step>, aim: Peak? = none }
  where is_ladder(steps), "the steps must rise from 0 kW, and their fees can't fall",
    aim is none or steps.any(step => aim == step.from), "the aim must be where a step starts"

fn is_ladder(steps: [Step]) -> Bool {
  steps.size > 0 and steps[0].from == 0 and every i in 0..steps.size {
    every j in 0..i {
      steps[j].from < steps[i].from and steps[j].fee <= steps[i].fee
    }
  }
}

// Most grid companies use these steps, and each has fees of its own.
pub fn Tariff.typical() -> Tariff {
  Tariff {
    steps: [
      Step { from: 0, fee: 130 },
      Step { from: 2, fee: 210 },
      Step { from: 5, fee: 350 },
      Step { from: 10, fee: 490 },
      Step { from: 15, fee: 630 },
      Step { from: 20, fee: 770 },
      Step { from: 25, fee: 1450 },
    ],
  }
}

// Whether the average of the peaks, with no rounding, is at least `level`.
spec fn reaches(peaks: [Peak], level: Peak) -> Bool {
  peaks.sum(peak => peak.units) >= level.units * peaks.size
}

// Returns the position of the step that the average of these peaks is in.
pub fn Tariff.step_for(self, peaks: [Peak]) -> Size {
  require 1 <= peaks.size <= 3

  claim result < @steps.size and reaches(peaks, @steps[result].from)
  claim every higher in result + 1..@steps.size { not reaches(peaks, @steps[higher].from) }

  total = peaks.sum(peak => peak.units)
  @steps.find_last_where(step => step.from.units * peaks.size <= total)
    else panic("the first step begins at zero")
}

// This compares any two sets of peaks by their totals. The claims in peak_fee only compare readings
// that are no higher on each day, so they don't cover 9 and 1 kW against 5 and 6.
pub proof fn using_less_never_costs_more(tariff: Tariff, less: [Peak], more: [Peak]) {
  require 1 <= less.size <= 3 and less.size == more.size
  require less.sum(peak => peak.units) <= more.sum(peak => peak.units)

  claim tariff.steps[tariff.step_for(less)].fee <= tariff.steps[tariff.step_for(more)].fee
}

// Returns a name such as "5–10 kW".
pub fn Tariff.step_name(self, position: Size) -> Text {
  from = @steps[position].from.text().without_trailing_zeros()
  next = @steps.get(position + 1) else return "{from} kW and up"
  "{from}–{next.from.text().without_trailing_zeros()} kW"
}

pub fn Tariff.aimed_step(self) -> Size? { @steps.find_where(step => @aim == step.from) }

// Makes a step the aim, or clears the aim if it's that step already.
pub fn Tariff.with_aim_toggled(take self, position: Size) -> Tariff {
  Tariff { ..self, aim: if @aimed_step() == position { none } else { @steps[position].from } }
}

// Adds a step, or replaces the one that begins at the same level. Any other step's fee that would
// be out of order follows it, so a new price list can be typed in any order.
pub fn Tariff.with_step(self, new: Step) -> Tariff {
  below = @steps
    .filter(step => step.from < new.from)
    .map(step => Step { ..step, fee: min(step.fee, new.fee) })
  above = @steps
    .filter(step => step.from > new.from)
    .map(step => Step { ..step, fee: max(step.fee, new.fee) })
  Tariff { steps: below + [new] + above, aim: @aim }
}

pub fn Tariff.without_step(self, position: Size) -> Tariff {
  require 0 < position < @steps.size

  Tariff {
    steps: @steps[..position] + @steps[position + 1..],
    aim: if @aimed_step() == position { none } else { @aim },
  }
}
