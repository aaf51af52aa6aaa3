// Turns a point of the solver's into a level for every quantity.
import ./experiment { Experiment }
import ./pace { Portion }
import ./quantities { Quantity }

// The solver's point has a move for each of these.
pub fn unknowns_of(experiment: Experiment) -> List<Quantity> {
  var unknowns = List<Quantity>()
  for at, quantity in experiment.fitted.model.quantities.all {
    if experiment.targets[at] is none { unknowns.push(quantity) }
  }

  unknowns
}

pub fn levels_at(experiment: Experiment, portion: Portion, point: [F64]) -> List<F64> {
  claim result.size == experiment.targets.size
  claim if portion.left == 0.0 {
    every at, target in experiment.targets {
      if target is some(level) { identical(result[at], level) }
    }
  }

  var levels = List<F64>(), unknown = 0
  for at, quantity in experiment.fitted.model.quantities.all {
    if experiment.targets[at] is some(target) {
      levels.push(portion.level(experiment.starts[at], target))
    } else {
      levels.push(level_after(quantity, experiment.starts[at], point[unknown]))
      unknown += 1
    }
  }

  levels
}

// A move is a distance from the start, which doesn't depend on the unit of money.
fn level_after(quantity: Quantity, start: F64, move: F64) -> F64 {
  match quantity.key.measure.form {
    :positive => start * move.exp()
    :signed | :rate => start + move * quantity.scale
  }
}
