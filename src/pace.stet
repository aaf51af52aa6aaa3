// How a shock is spread over the solver's steps.
//
// At every point, the same share of each change has been applied. So a scenario that's partly
// applied is just a smaller one of the same kind. But the steps aren't equal shares: a price or an
// amount that moves a thousandfold is far easier to follow by equal ratios.
import ./experiment { Experiment }

// The share of the shock that's been applied, and the share that's left. They add up to 1, but
// either may be too small to work out from the other.
pub data Portion { applied: F64, left: F64 }

pub const whole = Portion { applied: 1.0, left: 0.0 }

// The logarithms of the largest factors by which any price or amount rises and falls.
pub type Pace { rise: F64 = 0.0, fall: F64 = 0.0 }

fn Pace.new() -> Pace { Pace {} }

// Allows for each price and amount that the experiment fixes.
pub fn Pace.of(experiment: Experiment) -> Pace {
  var found = Pace.new()
  for at, quantity in experiment.fitted.model.quantities.all {
    if quantity.key.measure.form == :positive and experiment.targets[at] is some(target) {
      found.allow_for(quantity.base, target)
    }
  }

  found
}

// Also allows for each rate or scale of a tax that the experiment shrinks, but doesn't end.
pub fn Pace.with_shrinking_taxes(self, experiment: Experiment) -> Pace {
  var found = self
  listed = experiment.fitted.model.quantities
  for at in listed.charges.flat_map(charge => [charge.rate, charge.scale]) {
    (base, target) = (listed.all[at].base.abs(), (experiment.targets[at] else continue).abs())
    if 0.0 < target < base { found.allow_for(base, target) }
  }

  found
}

fn Pace.allow_for(edit self, base: F64, target: F64) {
  require base > 0.0, target > 0.0

  log_ratio = target.ln() - base.ln()
  @rise = max(@rise, log_ratio)
  @fall = max(@fall, -log_ratio)
}

// As the solver's `progress` goes from 0 to 1, the quantities that rise and fall the most move
// apart by equal ratios.
pub fn Pace.portion_at(self, progress: F64) -> Portion {
  if progress == 1.0 { return whole }
  spread = @rise + @fall
  if spread == 0.0 { return Portion { applied: progress, left: 1.0 - progress } }

  applied = -(-progress * spread).expm1() * (progress * spread - @rise).exp()
  left = -((progress - 1.0) * spread).expm1()
  Portion { applied: applied / (applied + left), left: left / (applied + left) }
}

// With fewer, nearly all of a step's share could come in one half of it. The solver looks at the
// middle of each step for what the ends hide, and would then learn nothing there.
pub fn Pace.fewest_steps(self) -> Int {
  (@rise + @fall).ceil().to_int() else panic("a float's logarithm is small")
}

// The level of a quantity that the whole shock takes from `base` to `target`.
pub fn Portion.level(self, base: F64, target: F64) -> F64 {
  claim if @left == 0.0 { identical(result, target) }

  if @left == 0.0 { return target }
  if @applied < @left {
    base + (target - base) * @applied
  } else {
    target + (base - target) * @left
  }
}
