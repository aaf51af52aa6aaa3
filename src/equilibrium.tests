import ./accounts { Choice }
import ./economy { Economy }
import ./samples
import ./solving { Outcome, outcome }

fn has_level(found: Outcome, name: Str, expected: F64) -> Bool {
  found.level(name).is_near(expected, 1e-11 * max(expected.abs(), 1.0))
}

test "with no shock, nothing moves" {
  found = outcome(samples.fiji(), "")
  for quantity in found.model().quantities.all {
    expect has_level(found, quantity.name, quantity.base)
  }
}

// With every elasticity at 1, each share of spending stays the same, so this can be done by hand.
test "a closed economy of two industries agrees with the textbook" {
  found = outcome(
    samples.economy_of(
      ",A,B,L,K,H\nA,,,,,40\nB,,,,,60\nL,30,15,,,\nK,10,45,,,\nH,,,45,55,\n",
      "account,kind,between_factors,between_goods\nA,industry,1,\nB,industry,1,\nL,labour,,\nK,capital,,\nH,household,,1\n",
    ),
    "change jobs(L) by 100%\nfix rent(K)\nfree consumer_prices",
  )

  expect has_level(found, "wage(L)", 0.5)
  expect has_level(found, "output(A)", 40.0 * (2.0).pow(0.75))
  expect has_level(found, "output(B)", 60.0 * (2.0).pow(0.25))
  expect has_level(found, "purchases(H)", 100.0 * (2.0).pow(0.45))
}

// The islanders only work in tourism, and spend it all on imports.
fn resort(demand_elasticity: F64) -> Economy {
  samples.economy_of(
    ",T,H,W\nT,,,100\nH,100,,\nW,,100,\n",
    "account,kind,export_demand\nT,industry,{demand_elasticity}\nH,household,\nW,world,\n",
  )
}

test "when fewer want to come, wages fall until as many come as before" {
  found = outcome(resort(2.0), "change demand(T) by -20%")
  expect has_level(found, "exports(T)", 100.0)
  expect has_level(found, "wage(H)", (0.8).sqrt())
  expect has_level(found, "purchases(H)", 100.0 * (0.8).sqrt())
}

test "if wages can't fall, jobs do" {
  found = outcome(resort(2.0), "change demand(T) by -20%\nfix wage(H)\nfree jobs(H)")
  expect has_level(found, "jobs(H)", 80.0) and has_level(found, "purchases(H)", 80.0)
}

test "the right count of the wrong quantities is rejected, even with no shock" {
  expect outcome(resort(0.0), "") fails :undetermined(_)
  expect outcome(
    samples.fiji(),
    "fix output(Tourism)\nfix exports(Tourism)\nfree jobs(*)",
  ) fails :undetermined(_)
}

test "a shock that no prices can absorb says how far it got" {
  // The islanders earn 100, so halfway to sending 200 abroad, they have nothing to live on.
  // Dearer imports make their purchases fall further than their income does.
  _ = outcome(
    resort(2.0),
    "set inflow(H) to -200\nchange import_price(H) by 10%",
  ) catch NoAnswer(failure) {
    expect failure is :stuck(stuck)
      and stuck.applied.is_near(0.5, 0.001)
      and stuck.farthest.name == "purchases(H)"
    return
  }

  expect false
}

test "tourism can all but vanish, or boom" {
  percent = each(-99.99, 400.0)
  found = outcome(samples.fiji(), "change demand(Tourism) by {percent}%", 1)
  expect has_level(found, "demand(Tourism)", 3000.0 * (1.0 + percent / 100.0))
}

test "with a huge elasticity of demand, an exporter takes the world's price" {
  found = outcome(resort(each(1e6, 1e12)), "change jobs(H) by 50%")
  expect has_level(found, "exports(T)", 150.0)
  expect found.level("price(T)").is_near(1.0, 1e-6)
}

test "a target near zero isn't mistaken for a bad choice of what to fix" {
  expect outcome(samples.fiji(), "set demand(Transport) to 1e-322") fails :stuck(_)
}

test "a buyer with a huge elasticity gives up imports that have got dearer" {
  economy = samples.economy_of(
    ",A,H,J,W\nA,,50,,100\nH,100,,,\nJ,50,,,\nW,,50,50,\n",
    "account,kind,between_factors,local_or_imported,export_demand\nA,industry,1,,2\nH,household,,9999,\nJ,household,,,\nW,world,,,\n",
  )

  // H then buys only A, and its wage is A's price. J's third of the work pays for all the imports.
  found = outcome(economy, "change import_price(H) by 100%")
  expect has_level(found, "exports(A)", 50.0) and has_level(found, "price(A)", (2.0).sqrt())
  expect has_level(found, "purchases(H)", 100.0 * (0.5).pow(1.0 / 9998.0))
}

test "how far it got is a share of the shock as it was written" {
  // Investment runs out when the government buys about 80% more.
  expect outcome(samples.fiji(), "change purchases(Government) by 79%") succeeds
  expect outcome(samples.fiji(), "change purchases(Government) by 81%") fails :stuck(_)
  _ = outcome(samples.fiji(), "change purchases(Government) by 500%") catch NoAnswer(failure) {
    expect failure is :stuck(stuck) and 79.0 < stuck.applied * 500.0 < 81.0
    return
  }

  expect false
}

test "an island that sends money abroad can grow tenfold" {
  economy = samples.economy_of(
    ",T,H,W\nT,,,100\nH,100,,-60\nW,,40,\n",
    "account,kind,export_demand\nT,industry,2\nH,household,\nW,world,\n",
  )

  text = "change jobs(H) by 900%\nchange demand(T) by 900%\nchange inflow(H) by 900%"
  expect has_level(outcome(economy, text), "purchases(H)", 400.0)
}

// A run's time goes by its steps.
test "whichever elasticities are high, an ordinary shock takes only a few more steps" {
  choices: List<List<Choice>> = Choice.all.map(choice => [choice]) + [copy Choice.all]
  (elasticity, most_steps) = each((100.0, 50), (1000.0, 150))
  accounts_text = samples.with_elasticity(samples.fiji_accounts, each(choices), elasticity)
  economy = samples.economy_of(samples.fiji_table, accounts_text)
  for change in [
    "import_price(*) by 10%",
    "demand(*) by -20%",
    "productivity(Farming) by -10%",
    "productivity(Hotels) by 10%",
    "jobs(Skilled) by 10%",
    "purchases(Government) by 10%",
  ] {
    expect outcome(economy, "change {change}", 10).steps <= most_steps
  }
}
