// Everything that one account buys, as a nest of choices:
//
//     basket, in fixed proportions
//       factors, by between_factors: each kind of labour and capital
//       goods, by local_or_imported
//         local goods, by between_goods: each industry's good
//         imports
import ./accounts { Account, Choice }
import ./mix { Mix, Quote }

// A payment in the base year, to the account at position `seller` in the table.
pub data Purchase { seller: Size, amount: F64 }

pub data Purchases {
  factors: List<Purchase> = [],
  local_goods: List<Purchase> = [],
  imports: Purchase? = none,
}

pub type Basket {
  pub readonly base: Purchases,
  whole: Mix,
  factors: Mix,
  goods: Mix,
  local_goods: Mix,
}

pub fn total_of(purchases: [Purchase]) -> F64 { purchases.sum(purchase => purchase.amount) }

pub fn Purchases.total(self) -> F64 {
  total_of(@factors) + total_of(@local_goods) + (@imports?.amount else 0.0)
}

pub fn Basket.new(buyer: Account, base: Purchases) -> Basket {
  local = total_of(base.local_goods)
  imported = base.imports?.amount else 0.0
  Basket {
    base,
    whole: Mix.new([total_of(base.factors), local + imported], 0.0),
    factors: fit(buyer, :between_factors, base.factors.map(each => each.amount)),
    goods: fit(buyer, :local_or_imported, [local, imported]),
    local_goods: fit(buyer, :between_goods, base.local_goods.map(each => each.amount)),
  }
}

// An elasticity is only asked for where there's a choice. Elsewhere any would give the same answer.
fn fit(buyer: Account, choice: Choice, spending: [F64]) -> Mix {
  has_choice = spending.count(amount => amount > 0.0) > 1
  Mix.new(spending, if has_choice { buyer.elasticity(choice) } else { 1.0 })
}

// Buys `quantity` baskets as cheaply as it can, and returns the price of one. It passes each seller
// and what that seller is paid to `pay`. `log_prices` has an item for each account.
pub fn Basket.buy(
  self,
  quantity: F64,
  log_prices: [F64],
  log_import_price: F64,
  pay: fn(Size, F64),
) -> F64 {
  factors = @factors.quote(@base.factors.map(each => log_prices[each.seller]))
  local_goods = @local_goods.quote(@base.local_goods.map(each => log_prices[each.seller]))
  goods = @goods.quote([local_goods.log_price, log_import_price])
  whole = @whole.quote([factors.log_price, goods.log_price])

  price = whole.log_price.exp()
  on_factors = price * quantity * whole.shares[0]
  on_goods = price * quantity * whole.shares[1]
  share_out(on_factors, factors, @base.factors, pay)
  share_out(on_goods * goods.shares[0], local_goods, @base.local_goods, pay)
  if @base.imports is some(imports) { pay(imports.seller, on_goods * goods.shares[1]) }
  price
}

fn share_out(amount: F64, quote: Quote, purchases: [Purchase], pay: fn(Size, F64)) {
  for part, purchase in purchases { pay(purchase.seller, amount * quote.shares[part]) }
}
