// What README.md promises of an answer, for claims. It's written apart from the equations and the
// solver's tolerance on purpose, so that a slip in those can't change the promise too.
import ./accounts { Kind, Tax }
import ./model { Ledger, Model }

spec fn is_within_a_billionth(left: F64, right: F64, size: F64) -> Bool {
  ((left - right) / size).abs() <= 1e-9
}

spec fn gross(amounts: [F64]) -> F64 { amounts.sum(amount => amount.abs()) }

// An account pays what it receives, however little that is. One with no payments balances exactly.
pub spec fn balances(ledger: Ledger, account: Size) -> Bool {
  (received, paid) = (ledger.cells[account].sum(), paid_by(ledger, account))
  received - paid == 0.0 or is_within_a_billionth(received, paid, size_of(ledger, account))
}

pub spec fn paid_by(ledger: Ledger, account: Size) -> F64 { ledger.cells.sum(row => row[account]) }

pub spec fn gross_paid_by(ledger: Ledger, account: Size) -> F64 {
  ledger.cells.sum(row => row[account].abs())
}

// The larger of an account's receipts and its payments, with their signs ignored.
pub spec fn size_of(ledger: Ledger, account: Size) -> F64 {
  gross_paid = gross_paid_by(ledger, account)
  max(max(gross(ledger.cells[account]), paid_by(ledger, account).abs()), gross_paid)
}

// Buyers pay an industry for just what it makes.
pub spec fn sells_its_output(model: Model, levels: [F64], ledger: Ledger, industry: Size) -> Bool {
  receipts = ledger.cells[industry]
  made = model.level(levels, :price, industry) * model.level(levels, :output, industry)
  is_within_a_billionth(receipts.sum(), made, max(gross(receipts), made.abs()))
}

// What an industry makes is worth just what it pays out, however little that is beside the stocks
// of its good. So its price is its cost plus tax.
pub spec fn breaks_even(model: Model, levels: [F64], ledger: Ledger, industry: Size) -> Bool {
  made = model.level(levels, :price, industry) * model.level(levels, :output, industry)
  is_within_a_billionth(
    made,
    paid_by(ledger, industry),
    max(made.abs(), gross_paid_by(ledger, industry)),
  )
}

// Employers pay for just the work or the capital that's on offer.
pub spec fn is_fully_hired(model: Model, levels: [F64], ledger: Ledger, seller: Size) -> Bool {
  actor = model.economy.actors[seller]
  hired = ledger.sales[seller]
  offered = if actor.account.kind == :capital {
    model.level(levels, :rent, seller) * model.level(levels, :stock, seller)
  } else {
    actor.earned * model.level(levels, :wage, seller) * model.growth(levels, :jobs, seller)
  }

  is_within_a_billionth(hired, offered, max(hired.abs(), offered.abs()))
}

// The part of a payment that a tax is charged on. A negative one to an industry is a sale from
// stocks.
pub spec fn taxable_part(tax: Tax, payee: Kind, amount: F64) -> F64 {
  match tax {
    :duty => if payee == :world { amount } else { 0.0 }
    :vat => if payee is :world | :duty or (payee == :industry and amount > 0.0) {
      amount
    } else {
      0.0
    }
  }
}

pub spec fn taxable(model: Model, ledger: Ledger, tax: Tax, buyer: Size) -> F64 {
  range_list(0, ledger.cells.size).sum(payee => {
    taxable_part(tax, model.economy.actors[payee].account.kind, ledger.cells[payee][buyer])
  })
}

// An account pays a tax just the rate charged on just what's taxable.
pub spec fn pays_what_is_due(
  model: Model,
  levels: [F64],
  ledger: Ledger,
  tax: Tax,
  account: Size,
  payer: Size,
) -> Bool {
  due = model.rate_charged(levels, tax, payer) * taxable(model, ledger, tax, payer)
  paid = ledger.cells[account][payer]
  paid == due or is_within_a_billionth(paid, due, due)
}

// Everyone pays the tax's account what's due, and it pays all of that to the government alone.
pub spec fn is_collected(
  model: Model,
  levels: [F64],
  ledger: Ledger,
  tax: Tax,
  account: Size,
) -> Bool {
  balances(ledger, account) and every other, actor in model.economy.actors {
    pays_what_is_due(model, levels, ledger, tax, account, other)
      and (actor.account.kind == :government or ledger.cells[other][account] == 0.0)
  }
}
