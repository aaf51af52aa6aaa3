test "a change that's alone moves by equal ratios, however large it is" {
  (factor, progress) = (each(1e-300, 1e-9, 0.8, 1.0, 6.0, 1e300), each(0.0, 0.1, 0.5, 0.99, 1.0))
  var pace = Pace.new()
  pace.allow_for(7.0, 7.0 * factor)
  level = pace.portion_at(progress).level(7.0, 7.0 * factor)
  expect (level / (7.0 * factor.pow(progress))).is_near(1.0, 1e-12)
}

test "changes that go together have the same share applied" {
  var pace = Pace.new()
  pace.allow_for(1.0, 100.0)
  pace.allow_for(1.0, 0.01)

  // Halfway, the two are 100 times apart.
  portion = pace.portion_at(0.5)
  expect (portion.level(1.0, 100.0) / portion.level(1.0, 0.01)).is_near(100.0, 1e-10)
  expect portion.level(-3.0, 5.0).is_near(-3.0 + 8.0 * portion.applied, 1e-14)
}

test "in its fewest steps, the middle of each has about half of that step's share applied" {
  var pace = Pace.new()
  pace.allow_for(1.0, each(1.5, 20.0, 1e12))
  pace.allow_for(1.0, each(1.0, 0.1, 1e-3))
  steps = pace.fewest_steps()
  for step in 0..steps {
    applied = [0.0, 0.5, 1.0].map(part => pace.portion_at((F64(step) + part) / F64(steps)).applied)
    expect ((applied[1] - applied[0]) / (applied[2] - applied[0])).is_near(0.5, 0.125)
  }
}
