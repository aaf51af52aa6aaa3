// Everything that one account buys, as a nest of choices:
//
//     basket, in fixed proportions
//       factors, by between_factors: each kind of labour and capital
//       goods with their VAT, by local_or_imported
//         local goods, by between_goods: each industry's good
//         imports with their duty
import ./accounts { Account, Choice, Tax }
import ./mix { Mix, Quote }

// A payment in the base year, to the account at position `seller` in the table.
pub data Purchase { seller: Size, amount: F64 }

// Each tax as a share of what it's charged on.
pub data Rates { duty: F64 = 0.0, vat: F64 = 0.0 }

// A tax is here if the buyer could be charged it, even if it paid none.
pub data Purchases {
  factors: List<Purchase> = [],
  local_goods: List<Purchase> = [],
  imports: Purchase? = none,
  duty: Purchase? = none,
  vat: Purchase? = none,
}

pub type Basket {
  pub readonly base: Purchases,
  whole: Mix,
  factors: Mix,
  goods: Mix,
  local_goods: Mix,
  duty: Wedge,
  vat: Wedge,
}

pub fn total_of(purchases: [Purchase]) -> F64 { purchases.sum(purchase => purchase.amount) }

pub fn Purchases.total(self) -> F64 {
  total_of(@factors) + total_of(@local_goods) + @imports_with_duty() + @paid(:vat)
}

fn Purchases.imports_with_duty(self) -> F64 { @taxable(:duty) + @paid(:duty) }

pub fn Purchases.paid(self, tax: Tax) -> F64 {
  match tax {
    :duty => @duty?.amount else 0.0
    :vat => @vat?.amount else 0.0
  }
}

// What the tax is charged on.
pub fn Purchases.taxable(self, tax: Tax) -> F64 { @taxable_at(tax, purchase => purchase.amount) }

// The same, with other amounts paid to the same accounts.
pub fn Purchases.taxable_at(self, tax: Tax, amount_of: fn(Purchase) -> F64) -> F64 {
  imports = @imports.map(amount_of) else 0.0
  match tax {
    :duty => imports
    :vat => @local_goods.sum(amount_of) + imports + (@duty.map(amount_of) else 0.0)
  }
}

pub fn Purchases.rate(self, tax: Tax) -> F64 {
  if @paid(tax) == 0.0 { 0.0 } else { @paid(tax) / @taxable(tax) }
}

// A tax in the base year: its rate, and the share of spending with it that it was charged on. The
// share isn't worked out from the rate, which has too few digits for that near -100%.
type Wedge { rate: F64 = 0.0, taxable_share: F64 = 1.0 }

fn Wedge.new(base: Purchases, tax: Tax) -> Wedge {
  if base.paid(tax) == 0.0 { return Wedge {} }
  taxable = base.taxable(tax)
  Wedge { rate: base.rate(tax), taxable_share: taxable / (taxable + base.paid(tax)) }
}

// How many times dearer things are at this rate than at the base year's.
fn Wedge.growth(self, rate: F64) -> F64 { (1.0 + rate) / (1.0 + @rate) }

// What the tax is charged on, if this much is spent with it.
fn Wedge.taxable(self, spent: F64, rate: F64) -> F64 { spent * @taxable_share / @growth(rate) }

pub fn Basket.new(buyer: Account, base: Purchases) -> Basket {
  local = total_of(base.local_goods)
  imported = base.imports_with_duty()
  Basket {
    base,
    whole: Mix.new([total_of(base.factors), local + imported + base.paid(:vat)], 0.0),
    factors: fit(buyer, :between_factors, base.factors.map(each => each.amount)),
    goods: fit(buyer, :local_or_imported, [local, imported]),
    local_goods: fit(buyer, :between_goods, base.local_goods.map(each => each.amount)),
    duty: Wedge(base, :duty),
    vat: Wedge(base, :vat),
  }
}

// An elasticity is only asked for where there's a choice. Elsewhere any would give the same answer.
fn fit(buyer: Account, choice: Choice, spending: [F64]) -> Mix {
  has_choice = spending.count(amount => amount > 0.0) > 1
  Mix.new(spending, if has_choice { buyer.elasticity(choice) } else { 1.0 })
}

// Buys `quantity` baskets as cheaply as it can, and returns the price of one. It passes each seller
// or tax account, and what that's paid, to `pay`. `log_prices` has an item for each account. The
// prices given leave out duty and VAT.
pub fn Basket.buy(
  self,
  quantity: F64,
  log_prices: [F64],
  log_import_price: F64,
  rates: Rates,
  pay: fn(Size, F64),
) -> F64 {
  factors = @factors.quote(@base.factors.map(each => log_prices[each.seller]))
  local_goods = @local_goods.quote(@base.local_goods.map(each => log_prices[each.seller]))
  goods = @goods.quote([local_goods.log_price, log_import_price + @duty.growth(rates.duty).ln()])
  whole = @whole.quote([factors.log_price, goods.log_price + @vat.growth(rates.vat).ln()])

  price = whole.log_price.exp()
  on_factors = price * quantity * whole.shares[0]
  on_goods = @vat.taxable(price * quantity * whole.shares[1], rates.vat)
  on_imports = @duty.taxable(on_goods * goods.shares[1], rates.duty)
  share_out(on_factors, factors, @base.factors, pay)
  share_out(on_goods * goods.shares[0], local_goods, @base.local_goods, pay)
  if @base.imports is some(imports) { pay(imports.seller, on_imports) }
  if @base.duty is some(duty) { pay(duty.seller, rates.duty * on_imports) }
  if @base.vat is some(vat) { pay(vat.seller, rates.vat * on_goods) }
  price
}

fn share_out(amount: F64, quote: Quote, purchases: [Purchase], pay: fn(Size, F64)) {
  for part, purchase in purchases { pay(purchase.seller, amount * quote.shares[part]) }
}
