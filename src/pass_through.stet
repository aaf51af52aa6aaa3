// A government or a world that neither buys nor sells only passes money on, so a shock can shrink
// or end all of its payments.
//
// The solver finds a free payment as a move from the table's, so it only knows it to the rounding
// of the table's. That may be all that's left of the account. So the solver is let off the last
// digits of such a balance, and the free payment is worked out afterwards from the account's
// others. Any government is treated so if duty or VAT is free, since that may shrink along with it.
import ./economy { Economy }
import ./equations { account_gap, gaps }
import ./experiment { Experiment }
import ./model { Ledger, Model }
import ./newton { Gap }
import ./quantities { Charge }

// Below this share of its size in the table, an account's balance is too fine for the solver.
const finest_share = 1e-4

// A quantity that's under this share of its scale can't be told from zero.
const rounding = 1e-12

// `lever` is the position of the quantity that sets it, if one does.
type Payment { payer: Size, payee: Size, lever: Size? }

// A payment whose lever is to be solved for. A tax account's has a lever for each rate and its
// scale.
type FreePayment { payer: Size, payee: Size, lever: Size }

pub type PassThrough {
  account: Size,
  equation: Size,  // The position of its balance.
  size_in_table: F64,
  free: List<FreePayment>,
  // Its levers but for duty and VAT, if it's a government that's bound to end.
  ending_levers: List<Size>?,
}

pub fn accounts_of(experiment: Experiment) -> List<PassThrough> {
  model = experiment.fitted.model
  var found = List<PassThrough>()
  for at, equation in experiment.fitted.equations {
    :balance(account) = equation else continue
    is_government = model.economy.actors[account].account.kind == :government
    free_taxes = if is_government { free_taxes_of(experiment, account) } else { [] }
    is_passing = only_passes_on(model.economy, account)
    if not is_passing and free_taxes.is_empty() { continue }
    payments = payments_of(model, account)
    free = payments.filter_map(payment => {
      lever = try payment.lever
      if experiment.targets[lever] is not none { return none }
      FreePayment { payer: payment.payer, payee: payment.payee, lever }
    })

    ends = is_government
      and is_passing
      and model.quantities.charges.all(charge => is_bound_to_end(experiment, charge))
      and payments.all(payment => bound_level(experiment, payment) == 0.0)
    found.push(PassThrough {
      account,
      equation: at,
      size_in_table: model.economy.payments.gross(account),
      free: free + free_taxes,
      ending_levers: if ends { payments.filter_map(payment => payment.lever) } else { none },
    })
  }

  found
}

fn only_passes_on(economy: Economy, account: Size) -> Bool {
  actor = economy.actors[account]
  match actor.account.kind {
    :government => actor.basket is none
    :world =>
      actor.paid(:export) == 0.0 and economy.actors.all(buyer => buyer.basket?.base.imports is none)
    :industry | :labour | :capital | :household | :savings | :duty | :vat => false
  }
}

// All that the account pays and receives outside any basket.
fn payments_of(model: Model, account: Size) -> List<Payment> {
  var found = List<Payment>()
  for payer, actor in model.economy.actors {
    for flow in actor.flows {
      if payer != account and flow.payee != account { continue }
      found.push(Payment { payer, payee: flow.payee, lever: model.find_lever(payer, flow) })
    }
  }

  found
}

fn is_bound_to_end(experiment: Experiment, charge: Charge) -> Bool {
  experiment.targets[charge.rate] == 0.0 or experiment.targets[charge.scale] == 0.0
}

fn tax_account(model: Model, charge: Charge) -> Size {
  model.economy.find_kind(charge.tax.kind) else panic("a tax that's charged has an account")
}

// Leaves out a lever that's only ever multiplied by zero once the whole shock is applied.
fn free_taxes_of(experiment: Experiment, government: Size) -> List<FreePayment> {
  model = experiment.fitted.model
  var found = List<FreePayment>()
  for charge in model.quantities.charges {
    if is_bound_to_end(experiment, charge) { continue }
    for lever in [charge.rate, charge.scale] {
      if experiment.targets[lever] is not none { continue }
      found.push_unique(FreePayment { payer: tax_account(model, charge), payee: government, lever })
    }
  }

  found
}

// The level at which the shock leaves a payment's lever, if that doesn't depend on prices.
fn bound_level(experiment: Experiment, payment: Payment) -> F64? {
  if experiment.targets[try payment.lever] is some(target) { return target }

  // A world that has only inflows, and only one that's free, has to pay what the rest leave over.
  model = experiment.fitted.model
  is_from_world = model.economy.actors[payment.payer].account.kind == :world
  if not is_from_world or not only_passes_on(model.economy, payment.payer) { return none }
  var level = 0.0
  for other in payments_of(model, payment.payer) {
    if other != payment { level -= try experiment.targets[try other.lever] }
  }

  level
}

fn PassThrough.finest_size(self, model: Model, levels: [F64]) -> F64 {
  @size_in_table * model.level(levels, :consumer_prices) * finest_share
}

// The gaps that the solver steers by. An answer is checked against the model's own.
pub fn steering_gaps(experiment: Experiment, passing: [PassThrough], levels: [F64]) -> List<Gap> {
  model = experiment.fitted.model
  var found = gaps(model, experiment.fitted.equations, levels)
  for each in passing {
    edit gap = found[each.equation]
    if each.ending_levers is some(levers) {
      // Once it has ended, it balances at any prices, which leaves the answer open. But its levers
      // shrink in step, so all the way there it balances just when it would with the table's.
      var unshrunk = copy levels
      for lever in levers { unshrunk[lever] = model.quantities.all[lever].base }
      var ledger = model.ledger(unshrunk)
      unshrink_taxes(experiment, levels, edit ledger, each.account)
      gap = account_gap(ledger, each.account)
    } else if not each.free.is_empty() {  // Fixed payments keep all their digits.
      gap.size = max(gap.size, each.finest_size(model, levels))
    }
  }

  found
}

// Gives the government what it would get if each tax's ending lever were as in the table. Only the
// receipts change, since buyers still choose by the rates that they're really charged.
fn unshrink_taxes(experiment: Experiment, levels: [F64], edit ledger: Ledger, government: Size) {
  model = experiment.fitted.model
  charges = model.quantities.charges
  for charge in charges { ledger.cells[government][tax_account(model, charge)] = 0.0 }
  for charge in charges {
    rate = if experiment.targets[charge.scale] == 0.0 {
      levels[charge.rate]
    } else {
      model.quantities.all[charge.rate].base * levels[charge.scale]
    }

    ledger.cells[government][tax_account(model, charge)] += rate * model.taxable(ledger, charge)
  }
}

// Balances each account that has become too small for the solver, if it has a free payment.
pub fn settle(experiment: Experiment, passing: [PassThrough], take levels: List<F64>) -> List<F64> {
  claim result.size == (old levels).size
  claim every at, target in experiment.targets {
    if target is not none and at < result.size { identical(result[at], (old levels)[at]) }
  }

  model = experiment.fitted.model
  all = model.quantities.all
  ledger = model.ledger(levels)
  shrunk = passing.filter(each => {
    account_gap(ledger, each.account).size < each.finest_size(model, levels)
  })

  for payment in shrunk.flat_map(each => each.free) {
    if levels[payment.lever].abs() <= all[payment.lever].scale * rounding {
      set_free(experiment, edit levels, payment.lever, 0.0)
    }
  }

  // Moving the world's payment to the government unsettles the other of the two. So an account
  // that has no choice goes first. If neither has, the smaller gets the last word.
  order = shrunk.sorted_by(each => {
    (each.free.any(payment => payment.is_outward(passing)), -account_gap(ledger, each.account).size)
  })

  for each in order {
    payment = each.free.max_by(payment => {
      (payment.is_outward(passing), levels[payment.lever].abs() / all[payment.lever].scale)
    }) else continue

    level = if model.economy.actors[payment.payer].account.kind.is_tax() {
      balancing_tax(model, levels, each.account, payment.lever)
    } else {
      balancing_level(model, levels, each.account, payment)
    }

    set_free(experiment, edit levels, payment.lever, level)
  }

  levels
}

fn set_free(experiment: Experiment, edit levels: [F64], at: Size, level: F64) {
  require experiment.targets[at] is none

  levels[at] = level
}

// Whether it's to or from an account that does more than pass money on.
fn FreePayment.is_outward(self, passing: [PassThrough]) -> Bool {
  [@payer, @payee].any(party => not passing.any(each => each.account == party))
}

// The level of the payment's lever at which the account balances.
fn balancing_level(model: Model, levels: [F64], account: Size, payment: FreePayment) -> F64 {
  var trial = copy levels
  trial[payment.lever] = 0.0
  surplus = account_gap(model.ledger(trial), account).difference
  if surplus == 0.0 { return 0.0 }  // Dividing it could give minus zero.

  trial[payment.lever] = 1.0
  unit = model.ledger(trial).cells[payment.payee][payment.payer]
  if payment.payer == account { surplus / unit } else { -surplus / unit }
}

// The same for a rate or a scale. A tax isn't in proportion to it, since buyers respond. But what's
// left to change is far too little for them to notice.
fn balancing_tax(model: Model, levels: [F64], government: Size, lever: Size) -> F64 {
  ledger = model.ledger(levels)
  surplus = account_gap(ledger, government).difference
  if surplus == 0.0 { return levels[lever] }

  var unit = 0.0
  for charge in model.quantities.charges {
    if charge.buyer == government { continue }  // It pays that to itself.
    if charge.rate == lever { unit += levels[charge.scale] * model.taxable(ledger, charge) }
    if charge.scale == lever { unit += levels[charge.rate] * model.taxable(ledger, charge) }
  }

  levels[lever] - surplus / unit
}
