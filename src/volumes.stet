// Measures an equilibrium in real terms, which is at the base year's prices.
import ./accounts { Kind }
import ./model { Ledger, Model }
import ./quantities { Measure }

pub type Volumes { model: read Model, levels: [F64], ledger: Ledger }

pub fn Volumes.new(model: Model, levels: [F64]) -> Volumes {
  Volumes { model, levels, ledger: model.ledger(levels) }
}

pub fn Volumes.level(self, measure: Measure, account: Size? = none) -> F64 {
  @model.level(@levels, measure, account)
}

// Adds up a measure over the accounts that have it.
pub fn Volumes.total(self, measure: Measure) -> F64 {
  @sum_over_accounts(at => @model.find_level(@levels, measure, at) else 0.0)
}

fn Volumes.sum_over_accounts(self, amount: fn(Size) -> F64) -> F64 {
  var total = 0.0
  for at in 0..@model.economy.actors.size { total += amount(at) }
  total
}

// How much of a local good or a factor the buyer pays for.
fn Volumes.bought(self, buyer: Size, seller: Size) -> F64 {
  price = @model.selling_price(@levels, seller) else panic("a seller has a price")
  @ledger.cells[seller][buyer] / price
}

pub fn Volumes.imports(self, buyer: Size) -> F64 {
  world = @model.economy.find_kind(:world) else return 0.0
  price = @model.local_import_price(@levels, buyer) else return 0.0
  @ledger.cells[world][buyer] / price
}

pub fn Volumes.total_imports(self) -> F64 { @sum_over_accounts(at => @imports(at)) }

// Payments are only known to one part in a trillion, so a smaller difference is none at all. Left
// as it was, it would be taken for a level, and a change from it shown as a huge percentage.
fn net(gains: F64, losses: F64) -> F64 {
  if gains.is_near(losses, (gains + losses) * 1e-12) { 0.0 } else { gains - losses }
}

// All that the accounts of one kind buy, with duty and VAT at the base year's rates.
pub fn Volumes.spending(self, kind: Kind) -> F64 {
  @sum_over_accounts(buyer => {
    actor = @model.economy.actors[buyer]
    if actor.account.kind != kind { return 0.0 }
    basket = actor.basket else return 0.0
    local = basket.base.local_goods.sum(each => @bought(buyer, each.seller))
    imports = @imports(buyer) * (1.0 + basket.base.rate(:duty))
    vat = (local + imports) * basket.base.rate(:vat)
    basket.base.factors.sum(each => @bought(buyer, each.seller)) + local + imports + vat
  })
}

fn Volumes.sold_from_stocks(self) -> F64 {
  @model.economy.actors.sum(actor => -actor.paid(:from_stocks))
}

pub fn Volumes.investment(self) -> F64 { net(@spending(:savings), @sold_from_stocks()) }

pub fn Volumes.gdp(self) -> F64 {
  net(
    @spending(:household) + @spending(:government) + @spending(:savings) + @total(:exports),
    @sold_from_stocks() + @total_imports(),
  )
}

// Exports less imports, in foreign money at the prices of the day.
pub fn Volumes.trade_balance(self, world: Size) -> F64 {
  exports = @model.economy.actors[world].flows.sum(flow => {
    if flow.rule == :export { @ledger.cells[flow.payee][world] } else { 0.0 }
  })

  net(exports, @ledger.sales[world]) / @level(:exchange_rate)
}

// Each kind of labour is shared among its employers in proportion to what they pay it.
pub fn Volumes.jobs_at(self, employer: Size) -> F64 {
  basket = @model.economy.actors[employer].basket else return 0.0
  basket.base.factors.sum(each => {
    jobs = @model.find_level(@levels, :jobs, each.seller) else return 0.0
    jobs * (@ledger.cells[each.seller][employer] / @ledger.sales[each.seller])
  })
}

pub fn Volumes.after_tax(self, household: Size) -> F64 { @model.after_tax(@levels, household) }

pub fn Volumes.living_cost(self, household: Size) -> F64 { @ledger.basket_prices[household] }

// What a household's income after tax would be at the base year's prices, for it to be as well off.
pub fn Volumes.purchasing_power(self, household: Size) -> F64 {
  @after_tax(household) / @living_cost(household)
}

// A tax account's receipts, which are all that it pays, over consumer prices.
pub fn Volumes.revenue(self, account: Size) -> F64 {
  @ledger.cells.sum(row => row[account]) / @level(:consumer_prices)
}
