import ./samples
import ./solving { Outcome, outcome }

fn volumes_of(found: Outcome) -> Volumes { Volumes.new(found.model(), found.levels) }

test "the base year's volumes are sums from the table, even if money has lost half its value" {
  found = outcome(samples.fiji(), each("", "set exchange_rate to 2"), 2)
  volumes = volumes_of(found)

  // GDP from incomes: wages, rents and the industries' taxes.
  expect volumes.gdp().is_near(2330.0 + 2850.0 + 3260.0 + 280.0 + 1080.0, 1e-8)
  expect volumes.investment().is_near(2220.0, 1e-8)
  expect volumes.total_imports().is_near(5770.0, 1e-8)
  expect volumes.trade_balance(16).is_near(4860.0 - 5770.0, 1e-8)
  expect volumes.jobs_at(0).is_near(235e3 * 520.0 / 2330.0 + 105e3 * 50.0 / 2850.0, 1e-6)
  expect volumes.purchasing_power(11).is_near(1960.0, 1e-8)
}

test "after a shock, jobs add up and purchasing power follows what's bought" {
  found =
    outcome(samples.fiji(), "change demand(Tourism) by -20%\nchange import_price(*) by 10%", 2)
  volumes = volumes_of(found)
  expect volumes.sum_over_accounts(at => volumes.jobs_at(at)).is_near(340e3, 1e-6)
  growth = volumes.level(:purchases, 11) / 1720.0
  expect growth < 0.99 and volumes.purchasing_power(11).is_near(1960.0 * growth, 1e-8)
}

// H works for A and B, buys from A and saves 2. S buys 3 from B, and sells 1 of A's from stocks.
test "a sale from stocks is a fixed amount, which is sold at the price of the day" {
  economy = samples.economy_of(
    ",A,B,H,S\nA,,,8,-1\nB,,,,3\nH,7,3,,\nS,,,2,\n",
    "account,kind\nA,industry\nB,industry\nH,household\nS,savings\n",
  )
  text = "change productivity(A) by 100%\nfix wage(H)\nfree consumer_prices"
  found = outcome(economy, text, 2)
  volumes = volumes_of(found)

  // A's price halves. So H's 8 buys 16, and the stocks add only 0.5 to what S can spend.
  expect volumes.ledger.cells[0][3].is_near(-0.5, 1e-12)
  expect volumes.level(:output, 0).is_near(16.0 - 1.0, 1e-12)
  expect volumes.level(:output, 1).is_near(2.5, 1e-12)
  expect volumes.investment().is_near(2.5 - 1.0, 1e-12)
  expect volumes.gdp().is_near(15.0 + 2.5, 1e-12)
}
