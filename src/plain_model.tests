// A plain model, written from README.md with the textbook's formulas. It's given the level of each
// quantity by name, and works out the rest from what the user's files say. It must never call the
// program's own model, or one slip would change both.
import ./accounts { Choice, Kind }
import ./made_up { Sketch }

pub data Plain { sketch: Sketch, levels: Map<Text, F64> }

pub fn Plain.name(self, at: Int) -> Text { @sketch.members[at].name }
pub fn Plain.kind(self, at: Int) -> Kind { @sketch.members[at].kind }
pub fn Plain.everyone(self) -> List<Int> { @sketch.of_kind(Kind.all) }

// What the table has for a payment.
pub fn Plain.base(self, payer: Int, payee: Int) -> F64 { F64(@sketch.cells[payee][payer]) }

pub fn Plain.whole(self, name: Str) -> F64 { @levels.get(name) else panic("there's no {name}") }
pub fn Plain.level(self, measure: Str, at: Int) -> F64 { @whole("{measure}({@name(at)})") }

fn Plain.base_total(self, at: Int) -> F64 { @everyone().sum(payer => @base(payer, at)) }

pub fn Plain.base_to(self, payer: Int, kind: Kind) -> F64 {
  @sketch.of_kind([kind]).sum(payee => @base(payer, payee))
}

pub fn Plain.base_from(self, kind: Kind, payee: Int) -> F64 {
  @sketch.of_kind([kind]).sum(payer => @base(payer, payee))
}

pub fn Plain.is_buyer(self, at: Int) -> Bool {
  @kind(at) is :industry | :household | :government | :savings
}

pub fn Plain.hires(self, buyer: Int, seller: Int) -> Bool {
  is_work = @kind(buyer) == :industry and @kind(seller) == :household
  @is_buyer(buyer)
    and @base(buyer, seller) > 0.0
    and (is_work or @kind(seller) is :labour | :capital)
}

pub fn Plain.base_earnings(self, seller: Int) -> F64 {
  @everyone().sum(buyer => if @hires(buyer, seller) { @base(buyer, seller) } else { 0.0 })
}

// How much work or capital a unit of its jobs or stock is, at the table's prices.
pub fn Plain.unit_of_hire(self, seller: Int) -> F64 {
  workers = @sketch.members[seller].workers else return 1.0
  @base_earnings(seller) / F64(workers)
}

pub fn Plain.price(self, buyer: Int, seller: Int) -> F64 {
  match @kind(seller) {
    :industry => @level("price", seller)
    :capital => @level("rent", seller)
    :world => @level("import_price", buyer) * @whole("exchange_rate")
    else => @level("wage", seller)
  }
}

// What the table has a buyer pay for the things that `tax` is charged on.
fn Plain.base_taxable(self, tax: Kind, buyer: Int) -> F64 {
  if not @is_buyer(buyer) { return 0.0 }
  imports = @base_to(buyer, :world)
  if tax == :duty { return imports }
  @sketch.of_kind([:industry]).sum(at => max(@base(buyer, at), 0.0))
    + imports
    + @base_to(buyer, :duty)
}

fn Plain.base_rate(self, tax: Kind, buyer: Int) -> F64 {
  taxable = @base_taxable(tax, buyer)
  if taxable == 0.0 { 0.0 } else { @base_to(buyer, tax) / taxable }
}

pub fn Plain.rate_charged(self, tax: Kind, buyer: Int) -> F64 {
  if @sketch.of_kind([tax]).is_empty() or @base_taxable(tax, buyer) == 0.0 { return 0.0 }
  @level("{tax.name}_rate", buyer) * @whole("{tax.name}_scale")
}

// Some purchases: what they cost in the table, the price of a unit now, and how much a unit takes
// from each seller.
pub data Bundle { base: F64, price: F64, takes: Map<Int, F64> }

fn choose(offered: [Bundle], elasticity: F64) -> Bundle {
  parts = offered.filter(part => part.base > 0.0)
  base = parts.sum(part => part.base)
  if parts.is_empty() { return Bundle { base, price: 1.0, takes: Map() } }

  power = 1.0 - elasticity
  price = if power == 0.0 {
    parts.sum(part => part.base / base * part.price.ln()).exp()
  } else {
    parts.sum(part => part.base / base * part.price.pow(power)).pow(1.0 / power)
  }

  var takes = Map<Int, F64>()
  for part in parts {
    for seller, amount in part.takes {
      takes[seller] = part.base / base * (price / part.price).pow(elasticity) * amount
    }
  }

  Bundle { base, price, takes }
}

// An elasticity that's left out is never used.
pub fn Plain.elasticity(self, at: Int, choice: Choice) -> F64 {
  @sketch.members[at].elasticities.get(choice) else 0.0
}

fn Plain.offers(self, buyer: Int, sellers: [Int]) -> List<Bundle> {
  sellers.filter(seller => @is_buyer(buyer) and @base(buyer, seller) > 0.0).map(seller => Bundle {
    base: @base(buyer, seller),
    price: @price(buyer, seller),
    takes: Map.of_pairs([(seller, 1.0)]),
  })
}

// The same purchases with a tax on them. A unit is still what cost 1 in the table.
fn Plain.with_tax(self, tax: Kind, buyer: Int, bundle: Bundle) -> Bundle {
  then = 1.0 + @base_rate(tax, buyer)
  Bundle {
    base: bundle.base * then,
    price: bundle.price * (1.0 + @rate_charged(tax, buyer)) / then,
    takes: Map.of_pairs(bundle.takes.map((seller, amount) => (seller, amount / then))),
  }
}

pub fn Plain.basket(self, buyer: Int) -> Bundle {
  hired = @offers(buyer, @everyone().filter(seller => @hires(buyer, seller)))
  local = choose(@offers(buyer, @sketch.of_kind([:industry])), @elasticity(buyer, :between_goods))
  imports = choose(@offers(buyer, @sketch.of_kind([:world])), 0.0)
  goods = choose([local, @with_tax(:duty, buyer, imports)], @elasticity(buyer, :local_or_imported))
  choose([choose(hired, @elasticity(buyer, :between_factors)), @with_tax(:vat, buyer, goods)], 0.0)
}

// How much the buyer takes from each seller, at the table's prices.
pub fn Plain.bought(self, buyer: Int) -> Map<Int, F64> {
  basket = @basket(buyer)
  if basket.base == 0.0 { return Map() }

  units = if @kind(buyer) == :industry {
    basket.base / @base_total(buyer) * @level("output", buyer) / @level("productivity", buyer)
  } else {
    @level("purchases", buyer)
  }

  Map.of_pairs(basket.takes.map((seller, amount) => (seller, amount * units)))
}

// The duty and VAT on what the buyer takes, at the table's prices and rates.
pub fn Plain.real_taxes(self, buyer: Int) -> F64 {
  bought = @bought(buyer)
  duty = @base_rate(:duty, buyer) * @sketch.of_kind([:world]).sum(at => bought.get(at) else 0.0)
  goods = @sketch.of_kind([:industry, :world]).sum(at => bought.get(at) else 0.0)
  duty + @base_rate(:vat, buyer) * (goods + duty)
}

// Subtracting the tax itself would leave too few digits at a rate near 100%.
pub fn Plain.after_tax(self, household: Int) -> F64 {
  rate = @sketch.of_kind([:government]).sum(_ => @level("tax_rate", household))
  @level("income", household) * (1.0 - rate)
}

pub fn Plain.payment(self, payer: Int, payee: Int) -> F64 {
  base = @base(payer, payee)
  match (@kind(payer), @kind(payee)) {
    (:duty | :vat, :government) => @everyone().sum(buyer => @payment(buyer, payer))
    (:duty | :vat, _) => 0.0
    (_, :duty | :vat) if @base_taxable(@kind(payee), payer) == 0.0 => 0.0
    (_, :duty) => {
      @rate_charged(:duty, payer) * @sketch.of_kind([:world]).sum(at => @payment(payer, at))
    }
    (_, :vat) => {
      goods = @sketch.of_kind([:industry, :world]).sum(at => max(@payment(payer, at), 0.0))
      @rate_charged(:vat, payer) * (goods + @sketch.of_kind([:duty]).sum(at => @payment(payer, at)))
    }
    (:labour | :capital, _) => base / @base_total(payer) * @level("income", payer)
    (:world, :world) => 0.0
    (:world, :industry) if base == 0.0 => 0.0
    (:world, :industry) => @level("exports", payee) * @level("price", payee)
    (:world, _) => @level("inflow", payee) * @whole("exchange_rate")
    (:industry, :government) => {
      @level("tax_rate", payer) * @level("price", payer) * @level("output", payer)
    }
    (:household, :government) => @level("tax_rate", payer) * @level("income", payer)
    (:household, :savings) => @level("saving_rate", payer) * @after_tax(payer)
    (:household, :household) => {
      base / (@base_total(payer) - @base_to(payer, :government)) * @after_tax(payer)
    }
    (:government, :household) => @level("transfers", payee) * @whole("consumer_prices")
    (:government, :savings) => @level("saving", payer) * @whole("consumer_prices")
    (:savings, :industry) if base < 0.0 => base * @level("price", payee)
    _ if base == 0.0 => 0.0
    else => (@bought(payer).get(payee) else panic("it's a purchase")) * @price(payer, payee)
  }
}
