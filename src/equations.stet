// The conditions of an equilibrium.
import ./clearing {
  balances, breaks_even, gross_paid_by, is_fully_hired, paid_by, sells_its_output, size_of,
}
import ./model { Ledger, Model }
import ./newton { Gap }

pub type Equation =
  | balance(Size)        // An account pays what it receives.
  | no_profit(Size)      // An industry's price is its cost plus tax.
  | goods_market(Size)   // An industry makes what's bought.
  | factor_market(Size)  // The labour or capital on offer is all hired.
  | export_demand(Size, elasticity: F64)
  | real_wage(Size)
  | income(Size)
  | consumer_prices

// An industry's balance and its market imply that it makes no profit, but only in proportion to its
// output. Where stocks supply nearly all of its good, they'd pass at any price.
pub fn Equation.is_implied(self) -> Bool { self is :no_profit(_) }

// No market is left out, and no account but a tax's, which balances at any prices.
pub spec fn is_complete(equations: [Equation], model: Model) -> Bool {
  every at, actor in model.economy.actors {
    (equations.has(:balance(at)) or actor.account.kind.is_tax())
      and (if actor.account.kind == :industry {
        equations.has(:goods_market(at)) and equations.has(:no_profit(at))
      })
      and (if actor.earned > 0.0 { equations.has(:factor_market(at)) })
  }
}

// Any one balance follows from the rest, since each payment is also a receipt (Walras's law).
pub fn equations_of(model: Model) -> List<Equation> {
  claim if succeeds { is_complete(result, model) }

  var equations: List<Equation> = [:consumer_prices]
  for at, actor in model.economy.actors {
    if not actor.account.kind.is_tax() { equations.push(:balance(at)) }
    if actor.account.kind == :industry { equations.push(:goods_market(at)) }
    if actor.account.kind == :industry { equations.push(:no_profit(at)) }
    if actor.account.kind == :household { equations.push(:income(at)) }
    if actor.earned > 0.0 { equations.push(:factor_market(at)) }
    if actor.sells_work() { equations.push(:real_wage(at)) }
    if model.quantities.find(:exports, at) is not none {
      equations.push(:export_demand(at, actor.account.elasticity(:export_demand)))
    }
  }

  equations
}

// The part of an answer's promise that rests on this equation.
pub spec fn is_kept(equation: Equation, model: Model, levels: [F64], ledger: Ledger) -> Bool {
  match equation {
    :balance(at) => balances(ledger, at)
    :no_profit(at) => breaks_even(model, levels, ledger, at)
    :goods_market(at) => sells_its_output(model, levels, ledger, at)
    :factor_market(at) => if model.economy.actors[at].earned > 0.0 {
      is_fully_hired(model, levels, ledger, at)
    }
    :export_demand(_, _) | :real_wage(_) | :income(_) | :consumer_prices => true
  }
}

spec fn is_small(gap: Gap) -> Bool { (gap.difference / gap.size).abs() <= 1e-9 }

pub fn gaps(model: Model, equations: [Equation], levels: [F64]) -> List<Gap> {
  claim result.size == equations.size
  claim every at, equation in equations {
    if is_small(result[at]) { is_kept(equation, model, levels, model.ledger(levels)) }
  }

  ledger = model.ledger(levels)
  equations.map(equation => gap_in(equation, model, levels, ledger))
}

fn gap_in(equation: Equation, model: Model, levels: [F64], ledger: Ledger) -> Gap {
  claim if is_small(result) { is_kept(equation, model, levels, ledger) }

  match equation {
    :balance(at) => balance_gap(ledger, at)
    :no_profit(at) => profit_gap(model, levels, ledger, at)
    :goods_market(at) => goods_gap(model, levels, ledger, at)
    :factor_market(at) => factor_gap(model, levels, ledger, at)
    :export_demand(at, elasticity) => {
      foreign_price = model.level(levels, :price, at) / model.level(levels, :exchange_rate)
      log_ratio = model.level(levels, :exports, at).ln() - model.level(levels, :demand, at).ln()

      // In logarithms this is a straight line, so even a huge elasticity is easy to solve.
      Gap { difference: log_ratio + elasticity * foreign_price.ln(), size: 1.0 + elasticity }
    }
    :real_wage(at) => between(
      model.level(levels, :real_wage, at),
      model.level(levels, :wage, at) / model.level(levels, :consumer_prices),
    )
    :income(at) => receipts_gap(ledger, at, model.level(levels, :income, at))
    :consumer_prices => between(model.level(levels, :consumer_prices), price_index(model, ledger))
  }
}

fn between(left: F64, right: F64) -> Gap {
  Gap { difference: left - right, size: max(left.abs(), right.abs()) }
}

// Some payments are negative, so a total can be far smaller than the terms that were rounded.
fn receipts_gap(ledger: Ledger, account: Size, expected: F64) -> Gap {
  receipts = ledger.cells[account]
  Gap {
    difference: receipts.sum() - expected,
    size: max(receipts.sum(amount => amount.abs()), expected.abs()),
  }
}

fn payments_gap(ledger: Ledger, account: Size, expected: F64) -> Gap {
  claim identical(result.difference, expected - paid_by(ledger, account))
  claim identical(result.size, max(expected.abs(), gross_paid_by(ledger, account)))

  Gap {
    difference: expected - ledger.cells.sum(row => row[account]),
    size: max(expected.abs(), ledger.cells.sum(row => row[account].abs())),
  }
}

fn goods_gap(model: Model, levels: [F64], ledger: Ledger, industry: Size) -> Gap {
  claim if is_small(result) { sells_its_output(model, levels, ledger, industry) }

  receipts_gap(ledger, industry, model.turnover(levels, industry))
}

fn profit_gap(model: Model, levels: [F64], ledger: Ledger, industry: Size) -> Gap {
  claim if is_small(result) { breaks_even(model, levels, ledger, industry) }

  payments_gap(ledger, industry, model.turnover(levels, industry))
}

fn factor_gap(model: Model, levels: [F64], ledger: Ledger, factor: Size) -> Gap {
  claim if is_small(result) and model.economy.actors[factor].earned > 0.0 {
    is_fully_hired(model, levels, ledger, factor)
  }

  between(ledger.sales[factor], value_on_offer(model, levels, factor))
}

pub fn balance_gap(ledger: Ledger, account: Size) -> Gap {
  claim if is_small(result) { balances(ledger, account) }

  // An account with no payments at all balances, though zero over zero isn't a number.
  gap = account_gap(ledger, account)
  if gap.difference == 0.0 and gap.size == 0.0 {
    Gap { ..gap, size: F64.smallest_normal() }
  } else {
    gap
  }
}

pub fn account_gap(ledger: Ledger, account: Size) -> Gap {
  claim identical(result.difference, ledger.cells[account].sum() - paid_by(ledger, account))
  claim identical(result.size, size_of(ledger, account))

  gap = receipts_gap(ledger, account, ledger.cells.sum(row => row[account]))
  Gap { ..gap, size: max(gap.size, ledger.cells.sum(row => row[account].abs())) }
}

fn value_on_offer(model: Model, levels: [F64], factor: Size) -> F64 {
  actor = model.economy.actors[factor]
  if actor.sells_work() {
    actor.earned * model.level(levels, :wage, factor) * model.growth(levels, :jobs, factor)
  } else {
    model.level(levels, :rent, factor) * model.level(levels, :stock, factor)
  }
}

// The households' costs of living, weighted by what each spent in the base year.
fn price_index(model: Model, ledger: Ledger) -> F64 {
  var now = 0.0, before = 0.0
  for at, actor in model.economy.actors {
    if actor.account.kind == :household and actor.basket is some(basket) {
      now += basket.base.total() * ledger.basket_prices[at]
      before += basket.base.total()
    }
  }

  now / before
}
