// A calibrated model, with a choice of what's fixed and at what level. Economists call that choice
// the closure.
import ./calibration { Calibrated }

// `targets` has an item for each quantity, which is none if it's to be solved for.
pub type Experiment { pub readonly fitted: Calibrated, pub readonly targets: List<F64?> }
  claim @targets.size == @fitted.model.quantities.all.size

  // There's one unknown for each equation, apart from one balance and the industries' profits,
  // which follow from the rest.
  claim @targets.count(target => target is none)
    == @fitted.equations.count(equation => equation is not :no_profit(_)) - 1

pub data WrongCount { fixed: Int, needed: Int }

pub fn Experiment.new(fitted: Calibrated, targets: [F64?]) -> Experiment {
  require targets.size == fitted.model.quantities.all.size

  spec fixed_count = targets.count(target => target is not none)
  spec needed_count = fitted.needed_fixed()
  claim if fixed_count == needed_count {
    succeeds and identical(result.targets, targets)
  } else {
    fails WrongCount { fixed: given, needed: wanted }
      and given == fixed_count
      and wanted == needed_count
  }

  fixed = targets.count(target => target is not none)
  needed = fitted.needed_fixed()
  if fixed != needed { fail WrongCount { fixed, needed } }
  Experiment { fitted, targets: copy targets }
}
