// Finds the prices and quantities that clear every market after an experiment's shock.
import ./calibration { is_equilibrium }
import ./clearing { balances, breaks_even, is_fully_hired, sells_its_output }
import ./equations { gaps }
import ./experiment { Experiment }
import ./newton { Progress, Steps }
import ./pace { Pace, Portion }
import ./quantities { Quantity }

// No answer has a wider gap than this in any equation, as a share of that equation's terms.
const tolerance = 1e-9

pub data Solution { levels: List<F64>, steps: Int }

pub type NoAnswer = undetermined(name: Text) | stuck(share: F64, farthest: Quantity, level: F64)

pub fn solve(experiment: Experiment, steps: Steps) -> Solution {
  // This writes out README.md's figure, so that `tolerance` can't loosen it.
  claim if succeeds {
    is_equilibrium(experiment.fitted.model, experiment.fitted.equations, result.levels, 1e-9)
  }

  spec model = experiment.fitted.model
  claim if succeeds {
    every at, actor in model.economy.actors {
      balances(model.ledger(result.levels), at)
        and (if actor.account.kind == :industry {
          sells_its_output(model, result.levels, model.ledger(result.levels), at)
            and breaks_even(model, result.levels, model.ledger(result.levels), at)
        })
        and (if actor.earned > 0.0 {
          is_fully_hired(model, result.levels, model.ledger(result.levels), at)
        })
    }
  }

  claim if succeeds {
    every at, target in experiment.targets {
      if target is some(level) { identical(result.levels[at], level) }
    }
  }

  fitted = experiment.fitted
  end = follow(experiment, steps)
  levels = levels_at(experiment, pace.whole, end.point)
  if not is_equilibrium(fitted.model, fitted.equations, levels, tolerance) {
    panic("the solver stopped where the markets don't clear")
  }

  Solution { levels, steps: end.steps }
}

fn follow(experiment: Experiment, steps: Steps) -> Progress {
  fitted = experiment.fitted
  unknowns = unknowns_of(experiment)
  spacing = pace_of(experiment)
  newton.follow(unknowns.size, steps, (progress, point) => {
    gaps(fitted.model, fitted.equations, levels_at(experiment, spacing.portion_at(progress), point))
  }) catch failure {
    match failure {
      :undetermined(coordinate) => fail NoAnswer.undetermined(unknowns[coordinate].name)
      :stuck(last) => {
        at = last.point.find_max_by(move => move.abs()) else panic("every model has unknowns")
        share = spacing.portion_at(last.share).applied
        fail NoAnswer.stuck(share, unknowns[at], level_after(unknowns[at], last.point[at]))
      }
    }
  }
}

fn pace_of(experiment: Experiment) -> Pace {
  var found = Pace.new()
  for at, quantity in experiment.fitted.model.quantities.all {
    if quantity.key.measure.form == :positive and experiment.targets[at] is some(target) {
      found.allow_for(quantity.base, target)
    }
  }

  found
}

// The solver's point has a move for each of these.
fn unknowns_of(experiment: Experiment) -> List<Quantity> {
  var unknowns = List<Quantity>()
  for at, quantity in experiment.fitted.model.quantities.all {
    if experiment.targets[at] is none { unknowns.push(quantity) }
  }

  unknowns
}

fn levels_at(experiment: Experiment, portion: Portion, point: [F64]) -> List<F64> {
  claim result.size == experiment.targets.size
  claim if portion.left == 0.0 {
    every at, target in experiment.targets {
      if target is some(level) { identical(result[at], level) }
    }
  }

  var levels = List<F64>(), unknown = 0
  for at, quantity in experiment.fitted.model.quantities.all {
    if experiment.targets[at] is some(target) {
      levels.push(portion.level(quantity.base, target))
    } else {
      levels.push(level_after(quantity, point[unknown]))
      unknown += 1
    }
  }

  levels
}

// A move is a distance from the base, which doesn't depend on the unit of money.
fn level_after(quantity: Quantity, move: F64) -> F64 {
  match quantity.key.measure.form {
    :positive => quantity.base * move.exp()
    :signed | :rate => quantity.base + move * quantity.scale
  }
}

// A share that's just short of the whole can round to 1, but is still shown as 99%.
pub fn NoAnswer.describe(self) -> Text {
  match self {
    :undetermined(name) => """
      the scenario fixes the right number of quantities, but they don't determine {name}
        Some of those that it fixes may depend on each other, or an elasticity may leave no room to adjust.
      """
    :stuck(share, farthest, level) => """
      no equilibrium was found beyond {min((share * 100.0).floor(), 99.0)}% of the shock
        By then {farthest.name} had moved the most, from {farthest.base.to_fixed(3).with_commas()} to {level.to_fixed(3).with_commas()}.
      """
  }
}
