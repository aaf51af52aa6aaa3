// Laws that any answer has to obey, tried on made-up economies.
import ./made_up
import ./samples
import ./solving { Outcome, outcome }

const shock = """
  change demand(T) by -20%
  change productivity(A) by -5%
  change tax_rate(B) by 3 points
  change import_price(*) by 4%

  """

fn shocked(seed: u32, text: Str, steps: Int = 2, scale: Int = 1) -> Outcome {
  outcome(made_up.regular(seed).economy(scale), text, steps)
}

fn expect_payments(found: Outcome, reference: Outcome, factor: F64) {
  cells = found.cells()
  for payee, row in reference.cells() {
    for payer, amount in row { expect (cells[payee][payer] / factor).is_near(amount, 1e-8) }
  }
}

test "every account balances, and every market clears" (seed: u32) {
  after = shocked(seed, shock)
  cells = after.cells()
  for at, row in cells { expect row.sum().is_near(cells.sum(each => each[at]), 1e-8) }
  for at, name in ["A", "B", "T"] {
    expect (cells[at].sum() / after.level("price({name})")).is_near(
      after.level("output({name})"),
      1e-8,
    )
  }

  // The world's payments to labour aren't wages paid here.
  expect (cells[3][..9].sum() / after.level("wage(L)")).is_near(after.level("jobs(L)"), 1e-8)
  expect (cells[4].sum() / after.level("rent(K)")).is_near(after.level("stock(K)"), 1e-8)
}

test "the number of steps makes no difference" (seed: u32) {
  expect_payments(shocked(seed, shock, 1), shocked(seed, shock, 9), 1.0)
}

test "the table's unit of money makes no difference" (seed: u32) {
  expect_payments(shocked(seed, shock, scale: 1_000_000_000_000), shocked(seed, shock), 1e12)
}

test "nor does the unit matter to a government that receives nothing, and borrows all it spends" {
  unit = each(1, 1_000_000_000_000)
  economy = samples.economy_of(
    """
      ,A,H,G,S
      A,,{70 * unit},{10 * unit},{20 * unit}
      H,{100 * unit},,,
      G,,,,
      S,,{30 * unit},{-10 * unit},
      """,
    "account,kind\nA,industry\nH,household\nG,government\nS,savings\n",
  )

  after = outcome(economy, "change purchases(G) by 10%", 2)
  expect (after.level("saving(G)") / F64(unit)).is_near(-11.0, 1e-12)
  expect (after.level("purchases(S)") / F64(unit)).is_near(19.0, 1e-12)
}

test "a devaluation raises every price alike, and changes nothing real" (seed: u32) {
  before = shocked(seed, shock)
  after = shocked(seed, "{shock}set exchange_rate to 3")
  expect_payments(after, before, 3.0)
  for at, quantity in after.model().quantities.all {
    factor = if quantity.key.measure.is_nominal { 3.0 } else { 1.0 }
    expect after.levels[at].is_near(before.levels[at] * factor, 1e-8)
  }
}

test "with twice as much of everything, every payment doubles" (seed: u32) {
  doubled = ["jobs", "stock", "demand", "inflow", "transfers"].map(
    measure => "change {measure}(*) by 100%\n"
  )
  after = shocked(seed, "{doubled.join("")}change purchases(G) by 100%")
  expect_payments(after, shocked(seed, ""), 2.0)
}

test "fixing a result and freeing its cause gives the same answer" (seed: u32) {
  first = shocked(seed, "change demand(T) by -20%")
  second = outcome(
    made_up.regular(seed).economy(),
    "set exports(T) to {first.level("exports(T)")}\nfree demand(T)",
  )
  expect_payments(second, first, 1.0)
}
