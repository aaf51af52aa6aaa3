// A calibrated model, with a choice of what's fixed and at what level. Economists call that choice
// the closure.
import ./accounts { Tax }
import ./calibration { Calibrated }
import ./quantities { Charge, Quantities }

// `targets` has an item for each quantity, which is none if it's to be solved for.
pub type Experiment {
  pub readonly fitted: Calibrated,
  pub readonly targets: List<F64?>,
  pub readonly starts: List<F64>,  // The levels from which the shock is applied.
}
  claim @targets.size == @fitted.model.quantities.all.size

  // There's one unknown for each equation, apart from one balance and the industries' profits,
  // which follow from the rest.
  claim @targets.count(target => target is none)
    == @fitted.equations.count(equation => equation is not :no_profit(_)) - 1

pub data WrongCount { fixed: Int, needed: Int }

pub fn Experiment.new(fitted: Calibrated, targets: [F64?]) -> Experiment {
  require targets.size == fitted.model.quantities.all.size

  spec fixed_count = targets.count(target => target is not none)
  spec needed_count = fitted.needed_fixed()
  claim if fixed_count == needed_count {
    succeeds and identical(result.targets, targets)
  } else {
    fails WrongCount { fixed: given, needed: wanted }
      and given == fixed_count
      and wanted == needed_count
  }

  fixed = targets.count(target => target is not none)
  needed = fitted.needed_fixed()
  if fixed != needed { fail WrongCount { fixed, needed } }
  Experiment { fitted, targets: copy targets, starts: starts_of(fitted.model.quantities, targets) }
}

// Whether the whole shock leaves this tax at zero, whatever is solved for.
pub fn Experiment.ends_charge(self, charge: Charge) -> Bool {
  @targets[charge.rate] == 0.0 or @targets[charge.scale] == 0.0
}

// These are the table's levels. But nothing determines the free scale of a tax that nobody pays
// yet. So that starts from zero, with its rates already at their targets, which charges nobody
// either.
fn starts_of(listed: Quantities, targets: [F64?]) -> List<F64> {
  var starts = listed.base_levels()
  for tax in Tax.all {
    charges = listed.charges.filter(charge => charge.tax == tax)
    if charges.all(charge => starts[charge.rate] == 0.0 and targets[charge.scale] is none) {
      for charge in charges {
        starts[charge.scale] = 0.0
        if targets[charge.rate] is some(rate) { starts[charge.rate] = rate }
      }
    }
  }

  starts
}
