// Checks an answer's duty and VAT against its other payments. They hold at any prices, so the
// solver has no equations for them. This goes by the accounts' kinds, and not by the baskets that
// it checks.
import ./accounts { Kind, Tax }
import ./clearing { is_collected, pays_what_is_due, taxable, taxable_part }
import ./equations { balance_gap }
import ./model { Ledger, Model }

const tolerance = 1e-9

spec fn has_every_cell(model: Model, ledger: Ledger) -> Bool {
  size = model.economy.actors.size
  ledger.cells.size == size and every row in ledger.cells { row.size == size }
}

pub fn are_taxes_collected(model: Model, levels: [F64], ledger: Ledger) -> Bool {
  proved require has_every_cell(model, ledger)

  claim if result {
    every at, actor in model.economy.actors {
      if actor.account.kind.tax() is some(tax) { is_collected(model, levels, ledger, tax, at) }
    }
  }

  every at, actor in model.economy.actors {
    if actor.account.kind.tax() is some(tax) {
      is_right(model, levels, ledger, tax, at)
    } else {
      true
    }
  }
}

fn is_right(model: Model, levels: [F64], ledger: Ledger, tax: Tax, account: Size) -> Bool {
  proved require has_every_cell(model, ledger), account < ledger.cells.size

  claim if result { is_collected(model, levels, ledger, tax, account) }

  balance_gap(ledger, account).relative().abs() <= tolerance
    and every other, actor in model.economy.actors {
      is_paid(model, levels, ledger, tax, account, other)
        and (actor.account.kind == :government or ledger.cells[other][account] == 0.0)
    }
}

fn is_paid(
  model: Model,
  levels: [F64],
  ledger: Ledger,
  tax: Tax,
  account: Size,
  payer: Size,
) -> Bool {
  claim if result { pays_what_is_due(model, levels, ledger, tax, account, payer) }

  due = model.rate_charged(levels, tax, payer) * charged_on(model, ledger, tax, payer)
  paid = ledger.cells[account][payer]
  paid == due or ((paid - due) / due).abs() <= tolerance
}

fn charged_on(model: Model, ledger: Ledger, tax: Tax, buyer: Size) -> F64 {
  claim identical(result, taxable(model, ledger, tax, buyer))

  var total = 0.0
  for payee, row in ledger.cells {
    total += charged_part(tax, model.economy.actors[payee].account.kind, row[buyer])
  }

  total
}

fn charged_part(tax: Tax, payee: Kind, amount: F64) -> F64 {
  claim identical(result, taxable_part(tax, payee, amount))

  match (tax, payee) {
    (_, :world) | (:vat, :duty) => amount
    (:vat, :industry) if amount > 0.0 => amount
    else => 0.0
  }
}
