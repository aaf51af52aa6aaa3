// Finds the prices and quantities that clear every market after an experiment's shock.
import ./calibration { is_equilibrium }
import ./clearing { balances, breaks_even, is_collected, is_fully_hired, sells_its_output }
import ./economy { Economy }
import ./experiment { Experiment }
import ./newton { Progress, Steps }
import ./pace { Pace, Portion }
import ./quantities { Quantity }
import ./shrinking
import ./steering { Steering }
import ./tax_check { are_taxes_collected }

// No answer has a wider gap than this in any equation, as a share of that equation's terms.
const tolerance = 1e-9

pub data Solution { levels: List<F64>, steps: Int }

pub type NoAnswer = undetermined(name: Text) | stuck(share: F64, farthest: Quantity, level: F64)

pub fn solve(experiment: Experiment, steps: Steps) -> Solution {
  // This writes out README.md's figure, so that `tolerance` can't loosen it.
  claim if succeeds {
    is_equilibrium(experiment.fitted.model, experiment.fitted.equations, result.levels, 1e-9)
  }

  spec model = experiment.fitted.model
  claim if succeeds {
    every at, actor in model.economy.actors {
      balances(model.ledger(result.levels), at)
        and (if actor.account.kind == :industry {
          sells_its_output(model, result.levels, model.ledger(result.levels), at)
            and breaks_even(model, result.levels, model.ledger(result.levels), at)
        })
        and (if actor.earned > 0.0 {
          is_fully_hired(model, result.levels, model.ledger(result.levels), at)
        })
    }
  }

  claim if succeeds {
    every at, actor in model.economy.actors {
      if actor.account.kind.tax() is some(tax) {
        is_collected(model, result.levels, model.ledger(result.levels), tax, at)
      }
    }
  }

  claim if succeeds {
    every at, target in experiment.targets {
      if target is some(level) { identical(result.levels[at], level) }
    }
  }

  fitted = experiment.fitted
  steering = Steering.new(experiment)
  (end, spacing) = follow_to_end(experiment, steering, steps)
  levels =
    shrinking.settle(experiment, steering.shrinkable, levels_at(experiment, pace.whole, end.point))

  // The solver can get to the end with an account that's too small for it, and can't be settled.
  if not is_equilibrium(fitted.model, fitted.equations, levels, tolerance) {
    fail stuck_at(experiment, spacing, end)
  }

  if not are_taxes_collected(fitted.model, levels, fitted.model.ledger(levels)) {
    fail stuck_at(experiment, spacing, end)
  }

  Solution { levels, steps: end.steps }
}

// A tax is best followed by equal differences. But if it shrinks to almost nothing, and takes
// something else with it, the last of the way can only be followed by equal ratios.
fn follow_to_end(experiment: Experiment, steering: Steering, steps: Steps) -> (Progress, Pace) {
  usual = pace_of(experiment)
  end = follow(experiment, steering, usual, steps) catch NoAnswer(reason) {
    finer = with_shrinking_taxes(usual, experiment)
    if finer != usual and reason is :stuck(share, _, _) and share > 0.999 {
      return (follow(experiment, steering, finer, steps), finer)
    }

    fail reason
  }

  (end, usual)
}

fn follow(experiment: Experiment, steering: Steering, spacing: Pace, steps: Steps) -> Progress {
  unknowns = unknowns_of(experiment)
  newton.follow(
    unknowns.size,
    max(steps, spacing.fewest_steps()),
    (from, to) => keeps_rates_in_range(experiment, spacing, from, to),
    (progress, point) => {
      levels = levels_at(experiment, spacing.portion_at(progress), point)
      steering.gaps_at(experiment, levels)
    },
  ) catch failure {
    match failure {
      :undetermined(coordinate) => fail NoAnswer.undetermined(unknowns[coordinate].name)
      :stuck(last) => fail stuck_at(experiment, spacing, last)
    }
  }
}

// If a rate and its scale both move, the rate charged may dip to -100% and come back within a step.
fn keeps_rates_in_range(
  experiment: Experiment,
  spacing: Pace,
  from: Progress,
  to: Progress,
) -> Bool {
  charges = experiment.fitted.model.quantities.charges
  if charges.is_empty() { return true }

  first = levels_at(experiment, spacing.portion_at(from.share), from.point)
  last = levels_at(experiment, spacing.portion_at(to.share), to.point)
  charges.all(charge => {
    (rate, rate_move) = (first[charge.rate], last[charge.rate] - first[charge.rate])
    (scale, scale_move) = (first[charge.scale], last[charge.scale] - first[charge.scale])
    if rate_move * scale_move <= 0.0 { return true }

    lowest = -(rate / rate_move + scale / scale_move) / 2.0  // As a share of the step.
    not (0.0 < lowest < 1.0) or (rate + rate_move * lowest) * (scale + scale_move * lowest) > -1.0
  })
}

fn stuck_at(experiment: Experiment, spacing: Pace, last: Progress) -> NoAnswer {
  at = last.point.find_max_by(move => move.abs()) else panic("every model has unknowns")
  farthest = unknowns_of(experiment)[at]
  position = experiment.fitted.model.quantities.find(farthest.key.measure, farthest.key.account)
    else panic("an unknown is a quantity")
  portion = spacing.portion_at(last.share)
  :stuck(portion.applied, farthest, levels_at(experiment, portion, last.point)[position])
}

fn pace_of(experiment: Experiment) -> Pace {
  var found = Pace.new()
  for at, quantity in experiment.fitted.model.quantities.all {
    if quantity.key.measure.form == :positive and experiment.targets[at] is some(target) {
      found.allow_for(quantity.base, target)
    }
  }

  found
}

fn with_shrinking_taxes(usual: Pace, experiment: Experiment) -> Pace {
  var found = usual
  listed = experiment.fitted.model.quantities
  for at in listed.charges.flat_map(charge => [charge.rate, charge.scale]) {
    (base, target) = (listed.all[at].base.abs(), (experiment.targets[at] else continue).abs())
    if 0.0 < target < base { found.allow_for(base, target) }
  }

  found
}

// The solver's point has a move for each of these.
pub fn unknowns_of(experiment: Experiment) -> List<Quantity> {
  var unknowns = List<Quantity>()
  for at, quantity in experiment.fitted.model.quantities.all {
    if experiment.targets[at] is none { unknowns.push(quantity) }
  }

  unknowns
}

pub fn levels_at(experiment: Experiment, portion: Portion, point: [F64]) -> List<F64> {
  claim result.size == experiment.targets.size
  claim if portion.left == 0.0 {
    every at, target in experiment.targets {
      if target is some(level) { identical(result[at], level) }
    }
  }

  var levels = List<F64>(), unknown = 0
  for at, quantity in experiment.fitted.model.quantities.all {
    if experiment.targets[at] is some(target) {
      levels.push(portion.level(experiment.starts[at], target))
    } else {
      levels.push(level_after(quantity, experiment.starts[at], point[unknown]))
      unknown += 1
    }
  }

  levels
}

// A move is a distance from the start, which doesn't depend on the unit of money.
fn level_after(quantity: Quantity, start: F64, move: F64) -> F64 {
  match quantity.key.measure.form {
    :positive => start * move.exp()
    :signed | :rate => start + move * quantity.scale
  }
}

// A share that's just short of the whole can round to 1, but is still shown as 99%.
pub fn NoAnswer.describe(self, economy: Economy) -> Text {
  match self {
    :undetermined(name) => """
      the scenario fixes the right number of quantities, but they don't determine {name}
        Some of those that it fixes may depend on each other, or an elasticity may leave no room to adjust.
      """
    :stuck(share, farthest, level) => """
      no equilibrium was found beyond {min((share * 100.0).floor(), 99.0)}% of the shock
        By then {farthest.name} had moved the most, from {farthest.base.to_fixed(3).with_commas()} to {level.to_fixed(3).with_commas()}.{elasticity_hint(economy)}
      """
  }
}

// With a higher one, a modest change in a price can leave an amount too small for a float.
fn elasticity_hint(economy: Economy) -> Str {
  if economy.actors.any(actor => actor.account.elasticities.any((_, value) => value > 1000.0)) {
    "\n  An elasticity above 1,000 may be the cause. Try 1,000 or less."
  } else {
    ""
  }
}
