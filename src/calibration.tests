import ./made_up
import ./samples

fn refusal_of(model: Model) -> Text {
  _ = certify(model) catch refusal { return refusal.message }
  "accepted"
}

test "the example is reproduced, and fixes the right number of quantities by default" {
  fiji = calibrate(samples.fiji())
  expect fiji.model.quantities.all.count(each => each.is_fixed_by_default) == fiji.needed_fixed()
}

test "a model that's slightly off in one payment is refused" {
  var model = Model.new(samples.fiji())
  edit flow = model.economy.actors[10].flows[0]
  flow.amount = each(250.000_000_01, F64.nan())
  expect refusal_of(model)
    .starts_with("the model doesn't reproduce the table, since it has Land pay Rural ")
}

test "a model whose base year isn't an equilibrium is refused" {
  var model = Model.new(samples.fiji())
  model.economy.actors[7].earned += 1e-6
  expect refusal_of(model).ends_with("its markets don't clear in the base year")
}

test "moving any one quantity from its base breaks an equation" {
  fiji = calibrate(samples.fiji())
  for at, quantity in fiji.model.quantities.all {
    var levels = fiji.model.quantities.base_levels()
    levels[at] += max(quantity.base.abs(), 1.0) * 0.001
    expect not is_equilibrium(fiji.model, fiji.equations, levels, 1e-9)
  }
}

test "so does moving any price or amount by one part in ten million" {
  factor = 1.0 + each(1e-7, -1e-7)
  fiji = calibrate(samples.fiji())
  for at, quantity in fiji.model.quantities.all {
    if quantity.key.measure.form != :positive { continue }
    var levels = fiji.model.quantities.base_levels()
    levels[at] *= factor
    expect not is_equilibrium(fiji.model, fiji.equations, levels, 1e-9)
  }
}

test "an exporter needs the elasticity of foreign demand" {
  expect calibrate(
    samples.economy_of(
      ",A,B,W\nA,,,5\nB,5,,\nW,,5,\n",
      "account,kind\nA,industry\nB,household\nW,world\n",
    )
  ) fails Refusal { line: some(2), .. }
}

test "an economy of any shape is reproduced, in any unit of money" (seed: u32) {
  made = made_up.sketch(seed)
  for scale in [1, 999_999_999_999] {
    model = calibrate(made.economy(scale)).model
    cells = model.ledger(model.quantities.base_levels()).cells
    for payee, row in made.cells {
      for payer, cell in row {
        expect cells[payee][payer].is_near(F64(cell * scale), F64(cell * scale).abs() * 1e-12)
      }
    }
  }
}

// H earns 1,000,000 and pays all but 10 in tax. It saves 7 of those.
test "a household that keeps very little after tax is reproduced" {
  expect calibrate(
    samples.economy_of(
      ",A,H,G,S\nA,,3,999990,7\nH,1000000,,,\nG,,999990,,\nS,,7,,\n",
      "account,kind\nA,industry\nH,household\nG,government\nS,savings\n",
    )
  ) succeeds
}

test "an economy is reproduced, however far apart the sizes of its payments are" (seed: u32) {
  for digits in [3, 6, 9, 12] {
    expect calibrate(made_up.lopsided(seed, (10).pow(digits)).economy()) succeeds
  }
}

// H's duty pays for a subsidy on J's imports, and leaves the government `left` of it.
test "a tax is reproduced if subsidies cancel it, or take a rate nearly to -100%" (amount: u16) {
  (unit, left) = (each(1, 1_000_003, 99_999_999_999_973), each(0, 1))
  imports = (Int(amount) % 9000 + 2) * unit
  subsidy = each(imports / 3, imports - max(unit / 1_000_000, 1))
  expect calibrate(
    samples.economy_of(
      """
        ,A,H,J,G,W,D
        A,,7,11,,{2 * imports},
        H,{imports + subsidy + 6},,,{1 + left},,
        J,{imports - subsidy + 12},,,,,
        G,,,1,,,{left}
        W,,{imports},{imports},,,
        D,,{subsidy + left},{-subsidy},,,
        """,
      """
        account,kind,between_factors,local_or_imported,export_demand
        A,industry,1,,2
        H,household,,0.7,
        J,household,,3,
        G,government,,,
        W,world,,,
        D,duty,,,
        """,
    )
  ) succeeds
}
