// Finds the prices and quantities that clear every market after an experiment's shock.
import ./calibration { is_equilibrium }
import ./clearing { balances, breaks_even, is_collected, is_fully_hired, sells_its_output }
import ./experiment { Experiment }
import ./newton { Steps, Waypoint }
import ./no_answer { NoAnswer, stuck_at }
import ./pace { Pace, whole }
import ./shrinking
import ./steering { Steering }
import ./tax_check { are_taxes_collected }
import ./unknowns { levels_at, unknowns_of }

// No answer has a wider gap than this in any equation, as a fraction of that equation's terms.
const tolerance = 1e-9

// A solver that's stuck with more than this share of the shock applied may only need another pace.
const nearly_whole = 0.999

pub data Solution { levels: List<F64>, steps: Int }

pub fn solve(experiment: Experiment, steps: Steps) -> Solution {
  // This writes out README.md's figure, so that `tolerance` can't loosen it.
  claim if succeeds {
    is_equilibrium(experiment.fitted.model, experiment.fitted.equations, result.levels, 1e-9)
  }

  spec model = experiment.fitted.model
  claim if succeeds {
    every at, actor in model.economy.actors {
      balances(model.ledger(result.levels), at)
        and (if actor.account.kind == :industry {
          sells_its_output(model, result.levels, model.ledger(result.levels), at)
            and breaks_even(model, result.levels, model.ledger(result.levels), at)
        })
        and (if actor.earned > 0.0 {
          is_fully_hired(model, result.levels, model.ledger(result.levels), at)
        })
    }
  }

  claim if succeeds {
    every at, actor in model.economy.actors {
      if actor.account.kind.tax() is some(tax) {
        is_collected(model, result.levels, model.ledger(result.levels), tax, at)
      }
    }
  }

  claim if succeeds {
    every at, target in experiment.targets {
      if target is some(level) { identical(result.levels[at], level) }
    }
  }

  fitted = experiment.fitted
  steering = Steering.new(experiment)
  end = follow_to_end(experiment, steering, steps)
  levels =
    shrinking.settle(experiment, steering.shrinkable, levels_at(experiment, whole, end.point))

  // The solver can get to the end with an account that's too small for it, and can't be settled.
  if not is_equilibrium(fitted.model, fitted.equations, levels, tolerance) {
    fail stuck_at(experiment, whole, end.point)
  }

  if not are_taxes_collected(fitted.model, levels, fitted.model.ledger(levels)) {
    fail stuck_at(experiment, whole, end.point)
  }

  Solution { levels, steps: end.steps }
}

// A tax is best followed by equal differences. But if it shrinks to almost nothing, and takes
// something else with it, the last of the way can only be followed by equal ratios.
fn follow_to_end(experiment: Experiment, steering: Steering, steps: Steps) -> Waypoint {
  pace = Pace.of(experiment)
  follow(experiment, steering, pace, steps) catch NoAnswer(reason) {
    tax_pace = pace.with_shrinking_taxes(experiment)
    is_nearly_there = reason is :stuck(stuck) and stuck.applied > nearly_whole
    if tax_pace == pace or not is_nearly_there { fail reason }
    follow(experiment, steering, tax_pace, steps)
  }
}

fn follow(experiment: Experiment, steering: Steering, pace: Pace, steps: Steps) -> Waypoint {
  unknowns = unknowns_of(experiment)
  newton.follow(
    unknowns.size,
    max(steps, pace.fewest_steps()),
    (from, to) => keeps_rates_in_range(experiment, pace, from, to),
    (progress, point) => {
      levels = levels_at(experiment, pace.portion_at(progress), point)
      steering.gaps_at(experiment, levels)
    },
  ) catch failure {
    match failure {
      :undetermined(coordinate) => fail NoAnswer.undetermined(unknowns[coordinate].name)
      :stuck(last) => fail stuck_at(experiment, pace.portion_at(last.progress), last.point)
    }
  }
}

// If a rate and its scale both move, the rate charged may dip to -100% and come back within a step.
fn keeps_rates_in_range(experiment: Experiment, pace: Pace, from: Waypoint, to: Waypoint) -> Bool {
  charges = experiment.fitted.model.quantities.charges
  if charges.is_empty() { return true }

  first = levels_at(experiment, pace.portion_at(from.progress), from.point)
  last = levels_at(experiment, pace.portion_at(to.progress), to.point)
  charges.all(charge => {
    (rate, rate_move) = (first[charge.rate], last[charge.rate] - first[charge.rate])
    (scale, scale_move) = (first[charge.scale], last[charge.scale] - first[charge.scale])
    if rate_move * scale_move <= 0.0 { return true }

    lowest = -(rate / rate_move + scale / scale_move) / 2.0  // As a fraction of the step.
    not (0.0 < lowest < 1.0) or (rate + rate_move * lowest) * (scale + scale_move * lowest) > -1.0
  })
}
