// Checks the program's answers, and the figures in its report, against the plain model.
import ./calibration { calibrate }
import ./economy { Economy }
import ./made_up { Member, Shock, Sketch }
import ./model { Model }
import ./no_answer { NoAnswer }
import ./plain_model { Plain }
import ./plain_report
import ./refusal { Refusal }
import ./report { Figure, Section }
import ./samples
import ./scenario
import ./solving { outcome_of }

// This is README.md's "one part in a billion".
fn expect_near(found: F64, wanted: F64, size: F64) { expect found.is_near(wanted, size * 1e-9) }

fn expect_equal(found: F64, wanted: F64) { expect_near(found, wanted, wanted.abs()) }

fn plain_at(made: Sketch, model: Model, levels: [F64]) -> Plain {
  named = List.filled_by(levels.size, at => (model.quantities.all[at].name, levels[at]))
  Plain { sketch: made, levels: Map.of_pairs(named) }
}

// Subsidies may cancel a tax, so its total is only as exact as these.
fn gross_receipts(plain: Plain, at: Int) -> F64 {
  plain.everyone().sum(payer => plain.payment(payer, at).abs())
}

fn expect_payments(plain: Plain, cells: [List<F64>]) {
  for payee, row in cells {
    for payer, amount in row {
      if plain.kind(payer) is :duty | :vat and plain.kind(payee) == :government {
        expect_near(amount, plain.payment(payer, payee), gross_receipts(plain, payer))
      } else {
        expect_equal(amount, plain.payment(payer, payee))
      }
    }
  }
}

fn expect_balances(plain: Plain) {
  for at in plain.everyone() {
    receipts = plain.everyone().map(other => plain.payment(other, at))
    payments = plain.everyone().map(other => plain.payment(at, other))
    size = max(receipts.sum(amount => amount.abs()), payments.sum(amount => amount.abs()))
    expect_near(receipts.sum(), payments.sum(), size)
    if plain.kind(at) is :labour | :capital | :household {
      expect_near(receipts.sum(), plain.level("income", at), size)
    }
  }
}

fn expect_markets_clear(plain: Plain) {
  bought = plain.everyone().map(buyer => plain.bought(buyer))
  for at in plain.everyone() {
    wanted = bought.sum(each => each.get(at) else 0.0)
    if plain.kind(at) == :industry {
      exports = if plain.base_from(:world, at) > 0.0 { plain.level("exports", at) } else { 0.0 }
      from_stocks = max(-plain.base_from(:savings, at), 0.0)
      expect_equal(wanted + exports, plain.level("output", at) + from_stocks)
    } else if plain.kind(at) == :capital {
      expect_equal(wanted, plain.level("stock", at))
    } else if plain.base_earnings(at) > 0.0 {
      expect_equal(wanted, plain.level("jobs", at) * plain.unit_of_hire(at))
      real_wage = plain.level("wage", at) / plain.whole("consumer_prices")
      expect_equal(plain.level("real_wage", at), real_wage)
    }
  }
}

fn expect_prices(plain: Plain) {
  baskets = plain.sketch.of_kind([:household]).map(at => plain.basket(at))
  average = baskets.sum(each => each.base * each.price) / baskets.sum(each => each.base)
  expect_equal(plain.whole("consumer_prices"), average)

  for at in plain.sketch.of_kind([:industry]) {
    if plain.base_from(:world, at) == 0.0 { continue }
    abroad = plain.level("price", at) / plain.whole("exchange_rate")
    wanted = plain.level("demand", at) / abroad.pow(plain.elasticity(at, :export_demand))
    expect_equal(plain.level("exports", at), wanted)
  }
}

fn figures_of(sections: [Section]) -> List<(Text, Figure)> {
  var figures = List<(Text, Figure)>()
  for section in sections {
    for row in section.rows {
      for at, figure in row.figures {
        figures.push(("{section.title}/{row.name}/{section.measures[at]}", figure))
      }
    }
  }

  figures
}

fn expect_figures(sections: [Section], before: Plain, after: Plain) {
  found = figures_of(sections.filter(section => section.title != "Scenario"))
  (earlier, later) = (plain_report.entries(before), plain_report.entries(after))
  expect found.map(((name, _)) => name) == earlier.map(entry => entry.name)

  for at, (name, figure) in found {
    expect figure.unit == earlier[at].unit
    for (level, entries) in [(figure.before, earlier), (figure.after, later)] {
      // These are differences, which may be far smaller than their terms.
      is_net = ["GDP", "Investment", "Trade balance", "Revenue"].any(word => name.contains(word))
      size = if is_net { entries.sum(entry => entry.level.abs()) } else { entries[at].level.abs() }
      expect_near(level, entries[at].level, size)
    }
  }
}

fn expect_scenario_section(sections: [Section], text: Str, before: Plain, after: Plain) {
  var wanted = List<(Text, F64, F64)>()
  for name, base in before.levels {
    lines = [("change {name} by", "moved"), ("fix {name}\n", "fixed"), ("free {name}\n", "freed")]
    line = lines.first_where(((words, _)) => text.contains(words)) else continue
    wanted.push(("Scenario/{name}, {line.1}/level", base, after.whole(name)))
  }

  found = figures_of(sections.filter(section => section.title == "Scenario"))
  expect found.map(((name, figure)) => (name, figure.before, figure.after)) == wanted
}

// Returns false if the program has no answer to check.
fn audit(made: Sketch, shock: Shock) -> Bool {
  fitted = calibrate(made.economy())
  if shock.charges_too_little() {
    expect scenario.read(shock.text, fitted) fails Refusal { .. }
    return false
  }

  found = outcome_of(scenario.read(shock.text, fitted), 2) catch NoAnswer(_) { return false }
  model = found.model()

  before = plain_at(made, model, model.quantities.base_levels())
  expect_payments(before, made.cells.map(row => row.map(cell => F64(cell))))

  after = plain_at(made, model, found.levels)
  expect_payments(after, found.cells())
  for plain in [before, after] {
    expect_balances(plain)
    expect_markets_clear(plain)
    expect_prices(plain)
    for at in plain.everyone() {
      expect plain.rate_charged(:duty, at) > -1.0 and plain.rate_charged(:vat, at) > -1.0
    }
  }

  for name, target in shock.targets { expect after.whole(name) == target }

  sections = found.sections()
  expect_figures(sections, before, after)
  expect_scenario_section(sections, shock.text, before, after)
  true
}

test "an answer has the whole shock, and the plain model agrees with it and its report" (
  seed: u32,
) {
  made = made_up.sketch(seed)
  for percents in [made_up.mild, made_up.severe] {
    _ = audit(made, made_up.shock(seed, made.economy(), percents))
  }
}

test "most mild shocks have an answer to check" {
  answered = List.filled_by(100, seed => u32(seed)).count(seed => {
    made = made_up.sketch(seed)
    audit(made, made_up.shock(seed, made.economy(), made_up.mild))
  })

  expect answered >= 80
}

test "the plain model agrees about duty and VAT too" (seed: u32) {
  made = made_up.sketch(seed).taxed(seed)
  for percents in [made_up.mild, made_up.severe] {
    _ = audit(made, made_up.shock(seed, made.economy(), percents))
  }
}

test "it agrees where income tax is solved for, and comes to 99.999997%" {
  seed: u32 = 766003533
  made = made_up.sketch(seed).taxed(seed)
  expect audit(made, made_up.shock(seed, made.economy(), made_up.severe))
}

test "most mild shocks to a taxed economy have an answer to check" {
  seeds = List
    .filled_by(100, seed => u32(seed))
    .filter(seed => not made_up.sketch(seed).of_kind([:government]).is_empty())
  answered = seeds.count(seed => {
    made = made_up.sketch(seed).taxed(seed)
    audit(made, made_up.shock(seed, made.economy(), made_up.mild))
  })

  // Some free a tax that nobody is charged, which settles nothing.
  expect seeds.size >= 60 and answered >= 42
}

fn sketch_of(economy: Economy) -> Sketch {
  members = economy.actors.map(actor => Member {
    name: actor.account.name,
    kind: actor.account.kind,
    elasticities: actor.account.elasticities,
    workers: actor.account.workers,
  })

  Sketch { members, cells: economy.payments.cells }
}

test "the plain model agrees with the example's answers too" {
  fiji = samples.fiji()
  expect audit(sketch_of(fiji), made_up.shock(u32(each(0..8)), fiji, made_up.mild))
}
