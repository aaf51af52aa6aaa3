// The conditions of an equilibrium.
import ./model { Ledger, Model }
import ./newton { Gap }

pub type Equation =
  | balance(Size)        // An account pays what it receives. So an industry makes no excess profit.
  | goods_market(Size)   // An industry makes what's bought.
  | factor_market(Size)  // The labour or capital on offer is all hired.
  | export_demand(Size, elasticity: F64)
  | real_wage(Size)
  | income(Size)
  | consumer_prices

// Any one balance follows from the rest, since each payment is also a receipt (Walras's law).
pub fn equations_of(model: Model) -> List<Equation> {
  var equations: List<Equation> = [:consumer_prices]
  for at, actor in model.economy.actors {
    equations.push(:balance(at))
    if actor.account.kind == :industry { equations.push(:goods_market(at)) }
    if actor.account.kind == :household { equations.push(:income(at)) }
    if actor.earned > 0.0 { equations.push(:factor_market(at)) }
    if actor.sells_work() { equations.push(:real_wage(at)) }
    if model.quantities.find(:exports, at) is not none {
      equations.push(:export_demand(at, actor.account.elasticity(:export_demand)))
    }
  }

  equations
}

pub fn gaps(model: Model, equations: [Equation], levels: [F64]) -> List<Gap> {
  ledger = model.ledger(levels)
  equations.map(equation => match equation {
    :balance(at) => balance_gap(ledger, at, least_size(model, levels, at))
    :goods_market(at) => receipts_gap(ledger, at, model.turnover(levels, at))
    :factor_market(at) => between(ledger.sales[at], value_on_offer(model, levels, at))
    :export_demand(at, elasticity) => {
      foreign_price = model.level(levels, :price, at) / model.level(levels, :exchange_rate)
      log_ratio = model.level(levels, :exports, at).ln() - model.level(levels, :demand, at).ln()

      // In logarithms this is a straight line, so even a huge elasticity is easy to solve.
      Gap { difference: log_ratio + elasticity * foreign_price.ln(), size: 1.0 + elasticity }
    }
    :real_wage(at) => between(
      model.level(levels, :real_wage, at),
      model.level(levels, :wage, at) / model.level(levels, :consumer_prices),
    )
    :income(at) => receipts_gap(ledger, at, model.level(levels, :income, at))
    :consumer_prices => between(model.level(levels, :consumer_prices), price_index(model, ledger))
  })
}

fn between(left: F64, right: F64) -> Gap {
  Gap { difference: left - right, size: max(left.abs(), right.abs()) }
}

// Some payments are negative, so a total can be far smaller than the terms that were rounded.
fn receipts_gap(ledger: Ledger, account: Size, expected: F64) -> Gap {
  receipts = ledger.cells[account]
  Gap {
    difference: receipts.sum() - expected,
    size: max(receipts.sum(amount => amount.abs()), expected.abs()),
  }
}

fn balance_gap(ledger: Ledger, account: Size, least: F64) -> Gap {
  gap = receipts_gap(ledger, account, ledger.cells.sum(row => row[account]))
  Gap { ..gap, size: max(max(gap.size, ledger.cells.sum(row => row[account].abs())), least) }
}

// A scenario can take every payment of a government that buys nothing to zero. What's left is then
// only rounding, which can't be measured against itself.
fn least_size(model: Model, levels: [F64], account: Size) -> F64 {
  actor = model.economy.actors[account]
  if actor.account.kind != :government or actor.basket is not none { return 0.0 }
  actor.gross * model.level(levels, :consumer_prices) * 1e-4
}

fn value_on_offer(model: Model, levels: [F64], factor: Size) -> F64 {
  actor = model.economy.actors[factor]
  if actor.sells_work() {
    actor.earned * model.level(levels, :wage, factor) * model.growth(levels, :jobs, factor)
  } else {
    model.level(levels, :rent, factor) * model.level(levels, :stock, factor)
  }
}

// The households' costs of living, weighted by what each spent in the base year.
fn price_index(model: Model, ledger: Ledger) -> F64 {
  var now = 0.0, before = 0.0
  for at, actor in model.economy.actors {
    if actor.account.kind == :household and actor.basket is some(basket) {
      now += basket.base.total() * ledger.basket_prices[at]
      before += basket.base.total()
    }
  }

  now / before
}
