// Who would pay whom, at any levels of the quantities.
import ./accounts { Tax }
import ./basket { Rates }
import ./economy { Economy, Flow }
import ./quantities { Charge, Measure, Quantities, rate_of, scale_of }

pub data Model { economy: Economy, quantities: Quantities }

// The payments at some levels. They balance only in equilibrium.
pub data Ledger {
  cells: List<List<F64>>,    // By payee and then payer, as in the table.
  sales: List<F64>,          // The part of each account's receipts that's from buyers' baskets.
  basket_prices: List<F64>,  // This is 1 for an account that buys nothing.
}

pub fn Model.new(economy: Economy) -> Model {
  Model { economy, quantities: Quantities.new(economy) }
}

pub fn Model.find_level(self, levels: [F64], measure: Measure, account: Size?) -> F64? {
  levels[try @quantities.find(measure, account)]
}

pub fn Model.level(self, levels: [F64], measure: Measure, account: Size? = none) -> F64 {
  @find_level(levels, measure, account) else panic("the model has each quantity that it uses")
}

// The level as a multiple of the base year's.
pub fn Model.growth(self, levels: [F64], measure: Measure, account: Size) -> F64 {
  at = @quantities.find(measure, account) else panic("the model has each quantity that it uses")
  levels[at] / @quantities.all[at].base
}

// The price of the good, the work or the capital that an account sells, if it sells any.
pub fn Model.selling_price(self, levels: [F64], seller: Size) -> F64? {
  @find_level(levels, :price, seller)
    else @find_level(levels, :wage, seller)
    else @find_level(levels, :rent, seller)
}

// What a buyer's imports cost in local money, if it imports.
pub fn Model.local_import_price(self, levels: [F64], buyer: Size) -> F64? {
  foreign_price = try @find_level(levels, :import_price, buyer)
  foreign_price * @level(levels, :exchange_rate)
}

pub fn Model.turnover(self, levels: [F64], industry: Size) -> F64 {
  @level(levels, :price, industry) * @level(levels, :output, industry)
}

// The whole income is left if there's no government, and so no tax rate.
pub fn Model.after_tax(self, levels: [F64], household: Size) -> F64 {
  tax_rate = @find_level(levels, :tax_rate, household) else 0.0
  @level(levels, :income, household) * (1.0 - tax_rate)
}

// It's zero if there's no such tax, or the buyer has nothing to charge it on.
pub fn Model.rate_charged(self, levels: [F64], tax: Tax, buyer: Size) -> F64 {
  if @quantities.charges.is_empty() { return 0.0 }  // This only saves time.
  rate = @find_level(levels, rate_of(tax), buyer) else return 0.0
  rate * @level(levels, scale_of(tax))
}

// What a buyer pays in this ledger for the things that a tax is charged on.
pub fn Model.taxable(self, ledger: Ledger, charge: Charge) -> F64 {
  basket = @economy.actors[charge.buyer].basket else panic("only a buyer is charged")
  basket.base.taxable_at(charge.tax, purchase => ledger.cells[purchase.seller][charge.buyer])
}

pub fn Model.ledger(self, levels: [F64]) -> Ledger {
  claim result.cells.size == @economy.actors.size and result.sales.size == @economy.actors.size
  claim every row in result.cells { row.size == @economy.actors.size }

  size = @economy.actors.size
  var ledger = Ledger {
    cells: List.filled(size, List.filled(size, 0.0)),
    sales: List.filled(size, 0.0),
    basket_prices: List.filled(size, 1.0),
  }

  // No basket looks at the price of something that isn't sold, or that it doesn't import.
  log_prices = List.filled_by(size, seller => (@selling_price(levels, seller) else 1.0).ln())
  for payer, actor in @economy.actors {
    for flow in actor.flows {
      ledger.cells[flow.payee][payer] = @flow_amount(levels, payer, flow)
    }

    basket = actor.basket else continue
    quantity = basket.base.total() * @basket_growth(levels, payer)
    log_import_price = (@local_import_price(levels, payer) else 1.0).ln()
    rates = Rates {
      duty: @rate_charged(levels, :duty, payer),
      vat: @rate_charged(levels, :vat, payer),
    }

    price = basket.buy(quantity, log_prices, log_import_price, rates, (seller, amount) => {
      ledger.cells[seller][payer] = amount
      ledger.sales[seller] += amount
    })

    ledger.basket_prices[payer] = price
  }

  for tax in Tax.all {
    account = @economy.find_kind(tax.kind) else continue
    government = @economy.find_kind(:government) else panic("a tax needs a government")
    ledger.cells[government][account] = @revenue(account, ledger.cells[account])
  }

  ledger
}

// What a tax account passes on. Where subsidies cancel most of the tax, the rounding of each may be
// much of their total, or all of it. So a total that only that keeps from the table's, or from
// zero, is taken for it.
fn Model.revenue(self, account: Size, receipts: [F64]) -> F64 {
  (total, gross) = (receipts.sum(), receipts.sum(amount => amount.abs()))
  if total.abs() < gross / 2.0 {
    for exact in [@economy.actors[account].total, 0.0] {
      if total.is_near(exact, gross * 1e-14) { return exact }
    }
  }

  total
}

fn Model.basket_growth(self, levels: [F64], buyer: Size) -> F64 {
  if @economy.actors[buyer].account.kind == :industry {
    @growth(levels, :output, buyer) / @level(levels, :productivity, buyer)
  } else {
    @growth(levels, :purchases, buyer)
  }
}

// The position of the quantity that a scenario changes this payment by. The payment is in
// proportion to it.
pub fn Model.find_lever(self, payer: Size, flow: Flow) -> Size? {
  match flow.rule {
    :export | :from_stocks | :payout | :gift => none
    :sales_tax | :income_tax => @quantities.find(:tax_rate, payer)
    :household_saving => @quantities.find(:saving_rate, payer)
    :government_saving => @quantities.find(:saving, payer)
    :transfer => @quantities.find(:transfers, flow.payee)
    :inflow => @quantities.find(:inflow, flow.payee)
  }
}

fn Model.flow_amount(self, levels: [F64], payer: Size, flow: Flow) -> F64 {
  match flow.rule {
    :export => @level(levels, :exports, flow.payee) * @level(levels, :price, flow.payee)
    :from_stocks => flow.amount * @level(levels, :price, flow.payee)
    :payout => flow.amount * @growth(levels, :income, payer)
    :gift => flow.amount * (@after_tax(levels, payer) / @economy.actors[payer].after_tax())
    :sales_tax => @level(levels, :tax_rate, payer) * @turnover(levels, payer)
    :income_tax => @level(levels, :tax_rate, payer) * @level(levels, :income, payer)
    :household_saving => @level(levels, :saving_rate, payer) * @after_tax(levels, payer)
    :government_saving => @level(levels, :saving, payer) * @level(levels, :consumer_prices)
    :transfer => @level(levels, :transfers, flow.payee) * @level(levels, :consumer_prices)
    :inflow => @level(levels, :inflow, flow.payee) * @level(levels, :exchange_rate)
  }
}
