// Accounts that a shock may shrink until their balance is too fine for the solver.
//
// The solver finds a free lever as a move from the table's level, so it only knows it to the
// rounding of that level. That may be all that's left of the account. So the solver is let off the
// last digits of such a balance, and afterwards `settle` works the lever out from the account's
// other payments.
import ./equations { account_gap }
import ./experiment { Experiment }
import ./model { Model }
import ./pass_through { only_passes_on, payments_of }

// Below this share of its size in the table, an account's balance is too fine for the solver.
const finest_share = 1e-4

// A quantity that's under this share of its scale can't be told from zero.
const rounding = 1e-12

// A quantity that's solved for, and that sets some of an account's payments. `at` is its position.
type Lever { at: Size, sets: Sets }

type Sets =
  | payment(payer: Size, payee: Size)  // It sets this one payment, which is in proportion to it.
  | tax                                // It's a rate or the scale of duty or VAT.

pub type Shrinkable {
  account: Size,
  pub readonly equation: Size,  // The position of its balance.
  size_in_table: F64,
  levers: List<Lever>,
}

// An account with no free lever is left out, since fixed payments keep all their digits.
pub fn find(experiment: Experiment) -> List<Shrinkable> {
  economy = experiment.fitted.model.economy
  var found = List<Shrinkable>()
  for account, actor in economy.actors {
    taxes = if actor.account.kind == :government { free_tax_levers(experiment) } else { [] }

    // Even a government that buys can shrink if duty or VAT is free, since the tax then follows its
    // purchases down.
    can_shrink = only_passes_on(economy, account) or not taxes.is_empty()
    if not can_shrink { continue }

    levers = free_payment_levers(experiment, account) + taxes
    if levers.is_empty() { continue }
    found.push(Shrinkable {
      account,
      equation: experiment.fitted.balance_position(account),
      size_in_table: economy.payments.gross(account),
      levers,
    })
  }

  found
}

fn free_payment_levers(experiment: Experiment, account: Size) -> List<Lever> {
  payments_of(experiment.fitted.model, account).filter_map(payment => {
    at = try payment.lever
    if experiment.targets[at] is not none { return none }
    Lever { at, sets: :payment(payment.payer, payment.payee) }
  })
}

// Leaves out a lever that's only ever multiplied by zero once the whole shock is applied.
fn free_tax_levers(experiment: Experiment) -> List<Lever> {
  var found = List<Lever>()
  for charge in experiment.fitted.model.quantities.charges {
    if experiment.ends_charge(charge) { continue }
    for at in [charge.rate, charge.scale] {
      if experiment.targets[at] is none { found.push_unique(Lever { at, sets: :tax }) }
    }
  }

  found
}

// The solver measures the account's balance against this, if its payments come to less.
pub fn Shrinkable.finest_size(self, model: Model, levels: [F64]) -> F64 {
  @size_in_table * model.level(levels, :consumer_prices) * finest_share
}

// Balances each of these accounts that has become too small for the solver.
pub fn settle(
  experiment: Experiment,
  shrinkable: [Shrinkable],
  take levels: List<F64>,
) -> List<F64> {
  claim result.size == (old levels).size
  claim every at, target in experiment.targets {
    if target is not none and at < result.size { identical(result[at], (old levels)[at]) }
  }

  model = experiment.fitted.model
  shrunk = in_settling_order(shrunk_by_size(model, shrinkable, levels), shrinkable)
  for lever in shrunk.flat_map(each => each.levers) {
    if lever.is_only_rounding(model, levels) { set_free(experiment, edit levels, lever.at, 0.0) }
  }

  for each in shrunk {
    lever = each.lever_to_move(model, levels, shrinkable)
    set_free(experiment, edit levels, lever.at, lever.balancing_level(model, levels, each.account))
  }

  levels
}

fn set_free(experiment: Experiment, edit levels: [F64], at: Size, level: F64) {
  require experiment.targets[at] is none

  levels[at] = level
}

// Those that are too small for the solver at these levels, with the largest first.
fn shrunk_by_size(model: Model, shrinkable: [Shrinkable], levels: [F64]) -> List<Shrinkable> {
  ledger = model.ledger(levels)
  shrinkable
    .filter(each => account_gap(ledger, each.account).size < each.finest_size(model, levels))
    .sorted_by(each => -account_gap(ledger, each.account).size)
}

// Moving a shared lever unsettles the other account, so one that has no lever of its own goes
// first. If neither has, the smaller gets the last word.
fn in_settling_order(by_size: [Shrinkable], shrinkable: [Shrinkable]) -> List<Shrinkable> {
  without_choice = by_size.filter(each => each.own_levers(shrinkable).is_empty())
  with_choice = by_size.filter(each => not each.own_levers(shrinkable).is_empty())
  without_choice + with_choice
}

// Those that it doesn't share. The world's payment to the government can be a lever of both.
fn Shrinkable.own_levers(self, shrinkable: [Shrinkable]) -> List<Lever> {
  others = shrinkable.filter(other => other.account != @account)
  @levers.filter(lever => not others.any(other => other.levers.has(lever)))
}

// The largest of its own levers, or a shared one if it has no choice.
fn Shrinkable.lever_to_move(self, model: Model, levels: [F64], shrinkable: [Shrinkable]) -> Lever {
  own = @own_levers(shrinkable)
  choices = if own.is_empty() { copy @levers } else { own }
  choices.max_by(lever => levels[lever.at].abs() / model.quantities.all[lever.at].scale)
    else panic("a shrinkable account has a free lever")
}

fn Lever.is_only_rounding(self, model: Model, levels: [F64]) -> Bool {
  levels[@at].abs() <= model.quantities.all[@at].scale * rounding
}

// The level of this lever at which the account balances.
fn Lever.balancing_level(self, model: Model, levels: [F64], account: Size) -> F64 {
  match @sets {
    :payment(payer, payee) => balancing_payment(model, levels, account, @at, payer, payee)
    :tax => balancing_tax(model, levels, account, @at)
  }
}

fn balancing_payment(
  model: Model,
  levels: [F64],
  account: Size,
  lever: Size,
  payer: Size,
  payee: Size,
) -> F64 {
  var trial = copy levels
  trial[lever] = 0.0
  surplus = account_gap(model.ledger(trial), account).difference
  if surplus == 0.0 { return 0.0 }  // Dividing it could give minus zero.

  trial[lever] = 1.0
  unit = model.ledger(trial).cells[payee][payer]
  if payer == account { surplus / unit } else { -surplus / unit }
}

// A tax isn't in proportion to its rate or its scale, since buyers respond. But what's left to
// change is far too little for them to notice.
fn balancing_tax(model: Model, levels: [F64], government: Size, lever: Size) -> F64 {
  ledger = model.ledger(levels)
  surplus = account_gap(ledger, government).difference
  if surplus == 0.0 { return levels[lever] }

  var unit = 0.0
  for charge in model.quantities.charges {
    if charge.buyer == government { continue }  // It pays that to itself.
    if charge.rate == lever { unit += levels[charge.scale] * model.taxable(ledger, charge) }
    if charge.scale == lever { unit += levels[charge.rate] * model.taxable(ledger, charge) }
  }

  levels[lever] - surplus / unit
}
