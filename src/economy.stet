// The base year, with each payment sorted by what it's for.
import ./accounts { Account, Kind, Tax }
import ./basket { Basket, Purchase, Purchases }
import ./payments { Table }
import ./refusal { Refusal }

// A payment that isn't part of its payer's basket follows one of these rules. If the rule
// `is_lever`, a scenario can change the payment, so it's kept even if it's zero in the table.
pub table Rule      | is_lever: Bool {
  export            | false
  from_stocks       | false
  payout            | false
  gift              | false
  sales_tax         | true
  income_tax        | true
  household_saving  | true
  government_saving | true
  transfer          | true
  inflow            | true
}

type Role = hire | local_good | imported | taxed(Tax) | revenue | ruled(Rule) | unknown

table role_of(payer: Kind, payee: Kind) -> Role {
  :duty or :vat                 | :government                           => :revenue
  :duty or :vat                 | _                                     => :unknown
  :labour or :capital or :world | :duty or :vat                         => :unknown
  _                             | :duty                                 => :taxed(:duty)
  _                             | :vat                                  => :taxed(:vat)
  :labour or :capital           | :industry                             => :unknown
  :labour or :capital           | _                                     => :ruled(:payout)
  :world                        | :industry                             => :ruled(:export)
  :world                        | :world                                => :unknown
  :world                        | _                                     => :ruled(:inflow)
  _                             | :labour or :capital                   => :hire
  _                             | :industry                             => :local_good
  _                             | :world                                => :imported
  :industry                     | :household                            => :hire
  :industry                     | :government                           => :ruled(:sales_tax)
  :industry                     | :savings                              => :unknown
  :household                    | :household                            => :ruled(:gift)
  :household                    | :government                           => :ruled(:income_tax)
  :household                    | :savings                              => :ruled(:household_saving)
  :government                   | :household                            => :ruled(:transfer)
  :government                   | :savings                              => :ruled(:government_saving)
  :government                   | :government                           => :unknown
  :savings                      | :household or :government or :savings => :unknown
}

pub data Flow { payee: Size, rule: Rule, amount: F64 }

// An account, and what it did in the base year.
pub data Actor {
  account: Account,
  total: F64,   // Its receipts, and so its payments too.
  earned: F64,  // The part of its receipts that's for hiring it.
  basket: Basket?,
  flows: List<Flow>,
}

// The actors are in the table's order.
pub data Economy { payments: Table, actors: List<Actor> }

pub fn Economy.new(payments: Table, listed: [Account]) -> Economy {
  require listed.size == payments.size()

  claim if succeeds { identical(result.payments, payments) }

  actors = List.filled_by(listed.size, at => read_actor(payments, listed, at))
  if not listed.any(account => account.kind == :household) {
    fail Refusal { message: "at least one account has to be a household" }
  }

  for actor in actors { check_actor(actor) }
  check_workers(actors.filter(actor => actor.sells_work()))
  Economy { payments, actors }
}

// A household that an industry pays directly sells its own kind of labour.
pub fn Actor.sells_work(self) -> Bool { @earned > 0.0 and @account.kind != :capital }

// What it paid by this rule in the base year.
pub fn Actor.paid(self, rule: Rule) -> F64 {
  @flows.sum(flow => if flow.rule == rule { flow.amount } else { 0.0 })
}

// This goes by way of the tax rate, as the model does. Subtracting the tax would round differently,
// which shows when little is left.
pub fn Actor.after_tax(self) -> F64 { @total * (1.0 - @paid(:income_tax) / @total) }

// These are as the accounts file has them, without the marks that the table's headings may have.
pub fn Economy.names(self) -> List<Text> { @actors.map(actor => actor.account.name) }

pub fn Economy.find_kind(self, kind: Kind) -> Size? {
  @actors.find_where(actor => actor.account.kind == kind)
}

pub fn Economy.counts_workers(self) -> Bool {
  @actors.any(actor => actor.sells_work() and actor.account.workers is not none)
}

fn read_actor(payments: Table, listed: [Account], at: Size) -> Actor {
  account = listed[at]
  if account.kind.is_tax() {
    if not listed.any(other => other.kind == :government) {
      fail account.refusal("needs a government account, to pass its receipts to")
    }
  } else if payments.gross(at) == 0.0 {
    fail account.refusal("pays and receives nothing. Take it out of both files")
  }

  var purchases = Purchases {}, flows = List<Flow>(), earned = 0.0
  for other, partner in listed {
    if role_of(partner.kind, account.kind) == :hire { earned += F64(payments.cells[at][other]) }

    cell = payments.cells[other][at]
    purchase = Purchase { seller: other, amount: F64(cell) }
    match checked_role(account, partner, cell) {
      :ruled(rule) if cell != 0 or rule.is_lever => {
        flows.push(Flow { payee: other, rule, amount: F64(cell) })
      }
      :hire if cell != 0 => purchases.factors.push(purchase)
      :local_good if cell != 0 => purchases.local_goods.push(purchase)
      :imported if cell != 0 => purchases.imports = purchase
      :taxed(:duty) => purchases.duty = purchase
      :taxed(:vat) => purchases.vat = purchase
      else => {}
    }
  }

  if not is_liable(account, purchases, :duty) { purchases.duty = none }
  if not is_liable(account, purchases, :vat) { purchases.vat = none }

  basket = if purchases.total() > 0.0 { some(Basket.new(account, purchases)) } else { none }
  Actor { account, total: F64(payments.total(at)), earned, basket, flows }
}

// Whether the buyer has something to charge the tax on. It fails if what was paid can't be a tax.
fn is_liable(buyer: Account, purchases: Purchases, tax: Tax) -> Bool {
  (paid, taxable) = (purchases.paid(tax), purchases.taxable(tax))
  if taxable == 0.0 and paid != 0.0 {
    fail buyer.refusal("pays {paid} in {tax.title}, but buys nothing to charge it on")
  }

  if purchases.rate(tax) <= -1.0 {
    fail buyer.refusal(
      "pays {paid} in {tax.title} on {taxable}, but the rate has to be above -100%"
    )
  }

  taxable > 0.0
}

fn checked_role(payer: Account, payee: Account, amount: Int) -> Role {
  role = role_of(payer.kind, payee.kind)
  if amount != 0 and role == :unknown {
    fail payer.refusal(
      "pays {payee.name} {amount}, but the model has no payment from {payer.kind.name} to {payee.kind.name}"
    )
  }

  if amount < 0 and role is :hire | :local_good | :imported | :ruled(:export) {
    if payer.kind == :savings and role == :local_good { return :ruled(:from_stocks) }
    fail payer.refusal("pays {payee.name} {amount}, but a purchase can't be negative")
  }

  role
}

fn check_actor(actor: Actor) {
  account = actor.account
  if account.kind is :industry | :household | :savings and actor.basket is none {
    fail account.refusal("buys nothing, which no {account.kind.name} account can do")
  }

  if account.kind is :government | :savings | :world | :duty | :vat { return }
  if actor.total <= 0.0 { fail account.refusal("has to receive more than zero in all") }
  if actor.after_tax() <= 0.0 { fail account.refusal("has no income left after tax") }
}

// Otherwise a total of jobs would add people to money.
fn check_workers(sellers: [Actor]) {
  counted = sellers.first_where(seller => seller.account.workers is not none) else return
  if sellers.first_where(seller => seller.account.workers is none) is some(uncounted) {
    fail uncounted.account.refusal("needs workers, since {counted.account.name} has them")
  }
}
