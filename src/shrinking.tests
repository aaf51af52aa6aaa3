// Shocks that shrink or end all the payments of a government and a world that only pass money on.
import ./calibration { Calibrated }
import ./experiment { Experiment }
import ./made_up
import ./no_answer { NoAnswer }
import ./quantities { Quantity }
import ./samples
import ./solving { experiment_on, outcome, outcome_of }

// This is the world's payment to the government.
fn is_aid(fitted: Calibrated, quantity: Quantity) -> Bool {
  quantity.key.measure == :inflow
    and quantity.key.account == fitted.model.economy.find_kind(:government)
}

fn is_governments(fitted: Calibrated, quantity: Quantity) -> Bool {
  quantity.key.measure is :tax_rate | :transfers | :saving or is_aid(fitted, quantity)
}

// What's freed to balance the government's budget.
type Slack = payment | jobs

// Multiplies the fixed payments of the two accounts by `factor`. The world has one that's free.
fn shrunk(seed: u32, factor: F64, slack: Slack = :payment) -> Experiment {
  var rng = made_up.rng_for(seed, :shock)
  unmoved = experiment_on(made_up.passing_on(seed).economy(), "")
  fitted = unmoved.fitted
  all = fitted.model.quantities.all
  everything = List.filled_by(all.size, at => at)
  of_world = made_up.pick(edit rng, everything.filter(at => all[at].key.measure == :inflow))
  of_government = made_up.pick(edit rng, everything.filter(at => match slack {
    :payment => is_governments(fitted, all[at]) and at != of_world
    :jobs => all[at].key.measure == :jobs
  }))

  var targets = copy unmoved.targets
  for at, quantity in all {
    if at == of_world or at == of_government {
      targets[at] = none
    } else if quantity.key.measure == :inflow or is_governments(fitted, quantity) {
      targets[at] = quantity.base * factor
    } else if quantity.key.measure == :consumer_prices {
      targets[at] = 1.0
    } else if quantity.key.measure == :productivity {
      targets[at] = made_up.pick(edit rng, [0.9, 1.0, 1.2])
    }
  }

  Experiment.new(fitted, targets)
}

fn size_of(cells: [List<F64>], account: Int) -> F64 {
  max(cells[account].sum(amount => amount.abs()), cells.sum(row => row[account].abs()))
}

fn expect_balanced(cells: [List<F64>]) {
  for at, row in cells {
    expect row.sum().is_near(cells.sum(each => each[at]), size_of(cells, at) * 1e-9)
  }
}

fn expect_one_balanced_answer(experiment: Experiment) {
  (quick, slow) = (outcome_of(experiment, 1).cells(), outcome_of(experiment, 10).cells())
  expect_balanced(quick)
  expect_balanced(slow)
  for at, row in quick {
    for payer, amount in row {
      size = min(size_of(quick, at), size_of(quick, payer))
      expect amount.is_near(slow[at][payer], size * 1e-9)
    }
  }
}

test "however far they shrink, there's an answer, and each account balances at its own size" (
  seed: u32,
) {
  for factor in [1e-3, 1e-5, 1e-7, 1e-12, 1e-30, 0.0] {
    expect_one_balanced_answer(shrunk(seed, factor))
  }
}

test "the same holds if jobs have to balance the budget, within the solver's limits" (seed: u32) {
  for factor in [1e-3, 1e-5] { expect_one_balanced_answer(shrunk(seed, factor, :jobs)) }
}

test "beyond those limits there may be no answer, but never one that doesn't balance" (seed: u32) {
  for factor in [1e-8, 1e-11, 1e-14] {
    cells = outcome_of(shrunk(seed, factor, :jobs), 3).cells() catch NoAnswer(_) { continue }
    expect_balanced(cells)
  }
}

test "when they end, nothing at all is left of them" (seed: u32) {
  experiment = shrunk(seed, 0.0)
  for steps in [1, 10] {
    cells = outcome_of(experiment, steps).cells()
    for at in made_up.passing_on(seed).of_kind([:government, :world]) {
      expect size_of(cells, at) == 0.0
    }
  }
}

test "the answer when they end is the one that's reached as they shrink, whatever is free" (
  seed: u32,
) {
  for slack in Slack.all {
    expect_one_balanced_answer(shrunk(seed, 0.0, slack))
    ended = outcome_of(shrunk(seed, 0.0, slack), 1).cells()
    nearly = outcome_of(shrunk(seed, 1e-6, slack), 1).cells()
    total = ended.sum(row => row.sum())
    for at, row in ended {
      for payer, amount in row { expect amount.is_near(nearly[at][payer], total * 1e-7) }
    }
  }
}

// H's tax all comes back as a transfer, so without either it buys as much as before.
test "an account that ends with two free payments doesn't pay one's rounding out of the other" (
  amount: u8,
) {
  tax = Int(amount) + 1
  economy = samples.economy_of(
    ",A,H,S,G\nA,,900,307,\nH,1207,,,{tax}\nS,,307,,\nG,,{tax},,\n",
    "account,kind\nA,industry\nH,household\nS,savings\nG,government\n",
  )

  text = "set tax_rate(H) to 0%\nfree transfers(H)\nfix purchases(H)"
  for steps in [1, 10] {
    expect size_of(outcome(economy, text, steps).cells(), 3) == 0.0
  }
}

// The government lives on duty and VAT, and hands it all out.
const tax_funded_table = """
  ,A,H,J,G,W,D,V
  A,,500,100,,600,,
  H,800,,,150,,,
  J,290,,,100,,,
  G,,,,,,130,120
  W,100,300,200,,,,
  D,10,60,60,,,,
  V,,90,30,,,,
  """

fn tax_funded(text: Str) -> Experiment {
  accounts_text = """
    account,kind,between_factors,local_or_imported,export_demand
    A,industry,0.8,,3
    H,household,,2,
    J,household,,0.5,
    G,government,,,
    W,world,,,
    D,duty,,,
    V,vat,,,
    """
  experiment_on(samples.economy_of(tax_funded_table, accounts_text), text)
}

// Each shrinks the government and both taxes by `factor`, with something else left to follow.
fn tax_cuts(factor: F64) -> List<Text> {
  (duty, vat) = ("set duty_scale to {factor}", "set vat_scale to {factor}")
  rates = "set vat_rate(H) to {factor * 90.0 / 8.6}%\nset vat_rate(J) to {factor * 30.0 / 3.6}%"
  transfers = "set transfers(H) to {150.0 * factor}\nset transfers(J) to {100.0 * factor}"
  [
    "{duty}\n{vat}\nset transfers(J) to {100.0 * factor}",
    "{duty}\n{transfers}\nfree vat_scale",
    "{vat}\n{transfers}\nfree duty_scale",
    "{duty}\n{transfers}\nset vat_rate(J) to {5.0 * factor}%\nfree vat_rate(H)",
    "{duty}\n{transfers}\n{rates}\nfree vat_scale",
    "{duty}\n{vat}\n{transfers}\nfree vat_rate(H)",
    "{duty}\n{vat}\n{transfers}\nfree jobs(H)",
  ]
}

test "a government can shrink or end along with its duty and VAT, whichever is free" {
  factor = each(1e-3, 1e-5, 1e-7, 1e-12, 1e-30, 0.0)
  text = tax_cuts(factor)[each(0..7)]
  experiment = tax_funded("{text}\nchange demand(A) by -20%")
  expect_one_balanced_answer(experiment)
  cells = outcome_of(experiment, 10).cells()
  for at in [3, 5, 6] { expect (size_of(cells, at) == 0.0) == (factor == 0.0) }
}

test "what a budget of duty and VAT was settling is left where it was heading" {
  for at, text in tax_cuts(0.0) {
    nearly = outcome_of(tax_funded(tax_cuts(1e-5)[at]), 10).levels
    all = tax_funded(text).fitted.model.quantities.all
    for steps in [1, 10] {
      for position, level in outcome_of(tax_funded(text), steps).levels {
        expect level.is_near(nearly[position], 1e-4 * max(level.abs(), all[position].scale))
      }
    }
  }
}

test "a government can end while one buyer's VAT pays for another's subsidy" {
  text = "set duty_scale to 0\nset transfers(*) to 0\nset vat_rate(J) to -10%\nfree vat_rate(H)"
  for steps in [1, 10] {
    cells = outcome_of(tax_funded(text), steps).cells()
    expect_balanced(cells)
    expect size_of(cells, 3) == 0.0 and cells[6][1] > 20.0
  }
}

// This government spends all of its VAT on goods.
fn spender(text: Str) -> Experiment {
  economy = samples.economy_of(
    ",A,H,G,V\nA,,900,100,\nH,1000,,,\nG,,,,110\nV,,100,10,\n",
    "account,kind\nA,industry\nH,household\nG,government\nV,vat\n",
  )
  experiment_on(economy, text)
}

test "a free tax shrinks as far as the purchases that it pays for" {
  amount = each(1e-3, 1e-7, 1e-12, 1e-30)
  lever = each("vat_scale", "vat_rate(H)")
  expect_one_balanced_answer(spender("set purchases(G) to {amount}\nfree {lever}"))
}

test "purchases shrink as far as the tax that pays for them, but can't end with it" {
  for factor in [1e-3, 1e-7, 1e-12, 1e-30] {
    expect_one_balanced_answer(spender("set vat_scale to {factor}"))
    expect_one_balanced_answer(spender("set vat_rate(H) to {factor}%"))
  }

  expect outcome_of(spender("set vat_scale to 0"), 10) fails :stuck(_)
}
