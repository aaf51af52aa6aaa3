// Why the solver has no answer, and how that's put to the user.
import ./experiment { Experiment }
import ./pace { Portion }
import ./quantities { Quantity }
import ./unknowns { levels_at, unknowns_of }

pub type NoAnswer = undetermined(name: Text) | stuck(Stuck)

pub data Stuck {
  applied: F64,        // The share of the shock at which the last equilibrium was found.
  farthest: Quantity,  // The unknown that had moved the most by then.
  level: F64,          // Where it had moved to.
  has_huge_elasticity: Bool,
}

// With a higher one, a modest change in a price can leave an amount too small for a float.
const highest_safe_elasticity = 1000.0

// The solver got no further than this portion of the shock, where it was at `point`.
pub fn stuck_at(experiment: Experiment, portion: Portion, point: [F64]) -> NoAnswer {
  model = experiment.fitted.model
  at = point.find_max_by(move => move.abs()) else panic("every model has unknowns")
  farthest = unknowns_of(experiment)[at]
  :stuck(Stuck {
    applied: portion.applied,
    farthest,
    level: model.level(
      levels_at(experiment, portion, point),
      farthest.key.measure,
      farthest.key.account,
    ),
    has_huge_elasticity: model.economy.actors.any(actor => {
      actor.account.elasticities.any((_, value) => value > highest_safe_elasticity)
    }),
  })
}

pub fn NoAnswer.describe(self) -> Text {
  match self {
    :undetermined(name) => """
      the scenario fixes the right number of quantities, but they don't determine {name}
        Some of those that it fixes may depend on each other, or an elasticity may leave no room to adjust.
      """
    :stuck(stuck) => stuck.describe()
  }
}

fn Stuck.describe(self) -> Text {
  // A share that's just short of the whole can round to 1, but is still shown as 99%.
  percent = min((@applied * 100.0).floor(), 99.0)
  var text = """
    no equilibrium was found beyond {percent}% of the shock
      By then {@farthest.name} had moved the most, from {@farthest.base.to_fixed(3).with_commas()} to {@level.to_fixed(3).with_commas()}.
    """
  if @has_huge_elasticity {
    text.add("\n  An elasticity above 1,000 may be the cause. Try 1,000 or less.")
  }

  text
}
