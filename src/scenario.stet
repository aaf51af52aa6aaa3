// Turns a scenario's statements into an experiment, starting from what's fixed by default.
import ./calibration { Calibrated }
import ./experiment { Experiment, WrongCount }
import ./quantities { Measure, Quantity }
import ./refusal { Refusal }
import ./report { Unit }
import ./statements { Statement }

pub fn read(text: Str, fitted: Calibrated) -> Experiment {
  all = fitted.model.quantities.all
  targets = targets_of(statements.read(text), all)
  found = Experiment.new(fitted, targets) catch wrong {
    fail Refusal { message: describe_count(wrong, all, targets) }
  }

  if not any at in 0..all.size { all[at].key.measure.is_nominal and targets[at] is not none } {
    fail Refusal {
      message: "the scenario fixes no price, so nothing sets the value of money. Fix exchange_rate, consumer_prices or a wage, and free something else",
    }
  }

  check_rates_charged(found)
  found
}

// A rate that a scenario takes to -100% may be left just above it by rounding.
const lowest_rate = -1.0 + 1e-14

fn check_rates_charged(experiment: Experiment) {
  model = experiment.fitted.model
  for charge in model.quantities.charges {
    rate = experiment.targets[charge.rate] else continue
    scale = experiment.targets[charge.scale] else continue
    charged = rate * scale
    if charged <= lowest_rate and charged != model.quantities.all[charge.rate].base {
      buyer = model.economy.actors[charge.buyer].account.name
      fail Refusal {
        message: "the scenario charges {buyer} {charge.tax.title} at {Unit.rate.format(charged)}, but a rate times its scale has to stay above -100%",
      }
    }
  }
}

fn targets_of(lines: [Statement], all: [Quantity]) -> List<F64?> {
  var targets = all.map(each => if each.is_fixed_by_default { some(each.base) } else { none })
  var decided_by = Map<Int, Statement>()
  for statement in lines {
    for at in matches(statement, all) {
      if decided_by.get(at) is some(earlier) and not may_follow(statement, earlier) {
        fail statement.refusal("line {earlier.line} has already dealt with {all[at].name}")
      }

      targets[at] = target_of(statement, all[at])
      decided_by[at] = statement
    }
  }

  targets
}

// A line may make an exception to a wildcard, or move what was fixed. Any other pair of lines about
// one quantity contradict each other, or might be expected to add up.
fn may_follow(later: Statement, earlier: Statement) -> Bool {
  (earlier.is_wildcard() and not later.is_wildcard())
    or (earlier.action is :fix and later.action is not :free and later.quantity == earlier.quantity)
}

fn matches(statement: Statement, all: [Quantity]) -> List<Int> {
  if all.find_where(each => each.name == statement.quantity) is some(at) { return [at] }

  (measure_name, _) = statement.quantity.cut('(')
  var related = List<Int>()
  for at, quantity in all {
    if quantity.key.measure.name == measure_name { related.push(at) }
  }

  if statement.is_wildcard() and not related.is_empty() { return related }

  hint = if related.is_empty() {
    "The quantities command lists those that it has"
  } else {
    "It has {related.map(at => all[at].name).join(", ")}"
  }

  fail statement.refusal("this model has no {statement.quantity}. {hint}")
}

fn target_of(statement: Statement, quantity: Quantity) -> F64? {
  Quantity { name, base, .. } = quantity
  form = quantity.key.measure.form
  target = match statement.action {
    :free => return none
    :fix => return base
    :change_by_percent(_) | :set_to(_) if form == :rate => {
      fail statement.refusal("{name} is a rate, so change it by 2 points, or set it to 12%")
    }
    :change_by_points(_) | :set_to_percent(_) if form != :rate => {
      fail statement.refusal("{name} isn't a rate, so change it by 12%, or set it to 150")
    }
    :change_by_percent(_) if base == 0.0 and not statement.is_wildcard() => {
      fail statement.refusal("{name} is zero, so no percentage will change it. Set it to an amount")
    }
    :change_by_percent(percent) => base * (1.0 + percent / 100.0)
    :change_by_points(points) => base + points / 100.0
    :set_to(level) => level
    :set_to_percent(percent) => percent / 100.0
  }

  if not target.is_finite() { fail statement.refusal("that's too large for {name}") }
  if quantity.key.measure is :tax_rate | :saving_rate and target >= 1.0 {
    fail statement.refusal("{name} has to stay below 100%")
  }

  if form == :positive and target <= 0.0 {
    fail statement.refusal("{name} has to stay above zero. To all but end it, change it by -99.99%")
  }

  target
}

fn describe_count(wrong: WrongCount, all: [Quantity], targets: [F64?]) -> Text {
  var message =
    "the scenario fixes {wrong.fixed} quantities, but the model needs {wrong.needed} fixed. "
  message += if wrong.fixed > wrong.needed {
    "That's {wrong.fixed - wrong.needed} too many"
  } else {
    "That's {wrong.needed - wrong.fixed} too few"
  }

  for at, quantity in all {
    is_fixed = targets[at] is not none
    if is_fixed != quantity.is_fixed_by_default {
      message += "\n  it {if is_fixed { "fixes" } else { "frees" }} {quantity.name}"
    }
  }

  message
}
