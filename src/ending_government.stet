// A government that only passes money on, under a shock that ends every one of its payments.
//
// Once it has ended, it balances at any prices. That leaves open whatever its budget was settling,
// such as jobs. But its levers shrink in step, so all the way there it balances just when it would
// with the table's levers. The solver steers by that balance, which still means something at the
// end.
import ./equations { account_gap }
import ./experiment { Experiment }
import ./model { Ledger, Model }
import ./newton { Gap }
import ./pass_through { Payment, only_passes_on, payments_of }
import ./quantities { Charge }

pub type EndingGovernment {
  account: Size,
  pub readonly equation: Size,  // The position of its balance.
  levers: List<Size>,           // These leave out duty's and VAT's.
}

// Returns none unless the experiment is bound to end its government.
pub fn find(experiment: Experiment) -> EndingGovernment? {
  model = experiment.fitted.model
  account = try model.economy.find_kind(:government)
  payments = payments_of(model, account)
  ends = only_passes_on(model.economy, account)
    and model.quantities.charges.all(charge => experiment.ends_charge(charge))
    and payments.all(payment => bound_level(experiment, payment) == 0.0)
  if not ends { return none }

  EndingGovernment {
    account,
    equation: experiment.fitted.balance_position(account),
    levers: payments.filter_map(payment => payment.lever),
  }
}

// The level at which the shock leaves a payment's lever, if that doesn't depend on prices.
fn bound_level(experiment: Experiment, payment: Payment) -> F64? {
  if experiment.targets[try payment.lever] is some(target) { return target }

  // A world that has only inflows, and only one that's free, has to pay what the rest leave over.
  model = experiment.fitted.model
  is_from_world = model.economy.actors[payment.payer].account.kind == :world
  if not is_from_world or not only_passes_on(model.economy, payment.payer) { return none }
  var level = 0.0
  for other in payments_of(model, payment.payer) {
    if other != payment { level -= try experiment.targets[try other.lever] }
  }

  level
}

// Its balance at these levels, but with the levers that end it as they are in the table.
pub fn EndingGovernment.unshrunk_gap(self, experiment: Experiment, levels: [F64]) -> Gap {
  model = experiment.fitted.model
  var unshrunk = copy levels
  for lever in @levers { unshrunk[lever] = model.quantities.all[lever].base }
  var ledger = model.ledger(unshrunk)
  unshrink_taxes(experiment, levels, edit ledger, @account)
  account_gap(ledger, @account)
}

// Gives the government what it would get if each tax's ending lever were as in the table. Only the
// receipts change, since buyers still choose by the rates that they're really charged.
fn unshrink_taxes(experiment: Experiment, levels: [F64], edit ledger: Ledger, government: Size) {
  model = experiment.fitted.model
  charges = model.quantities.charges
  for charge in charges { ledger.cells[government][tax_account(model, charge)] = 0.0 }
  for charge in charges {
    rate = if experiment.targets[charge.scale] == 0.0 {
      levels[charge.rate]
    } else {
      model.quantities.all[charge.rate].base * levels[charge.scale]
    }

    ledger.cells[government][tax_account(model, charge)] += rate * model.taxable(ledger, charge)
  }
}

fn tax_account(model: Model, charge: Charge) -> Size {
  model.economy.find_kind(charge.tax.kind) else panic("a tax that's charged has an account")
}
