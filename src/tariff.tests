fn step_of(peaks: [Peak]) -> Text {
  tariff = Tariff.typical()
  tariff.step_name(tariff.step_for(peaks))
}

test "an average right on a line is in the higher step, and isn't rounded up to it" {
  expect step_of([6, 5, 4]) == "5–10 kW"
  expect step_of([6, 5, 3.99]) == "2–5 kW"
}

test "fewer than three peaks are averaged as they are" {
  expect step_of([7]) == "5–10 kW"
  expect step_of([7, 1]) == "2–5 kW"
}

test "every average has a step" {
  expect step_of([0]) == "0–2 kW"
  expect step_of([999.99, 999.99, 999.99]) == "25 kW and up"
}

test "any step can be set" (steps: List<Step>) {
  var tariff = Tariff.typical()
  for step in steps {
    tariff = tariff.with_step(step)
    expect tariff.steps.has(step)
  }
}

test "only the fees that would be out of order follow a new one" {
  raised = Tariff.typical().with_step(Step { from: 2, fee: 400 })
  expect raised.steps.map(step => step.fee) == [130, 400, 400, 490, 630, 770, 1450]
}
