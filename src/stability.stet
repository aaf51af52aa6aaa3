// Judges whether an economy's prices move the wrong way, by README.md's one rule.
import ./calibration { Calibrated }
import ./equations { gaps }
import ./newton
import ./pace { Portion }
import ./scenario
import ./unknowns { levels_at, unknowns_of }

pub const warning = "Warning: this economy is unstable, so prices may move the wrong way. Check export_demand and local_or_imported."

pub fn is_unstable(fitted: Calibrated) -> Bool {
  if not fitted.model.quantities.all.any(each => each.key.measure == :demand) { return false }

  experiment = scenario.read("change demand(*) by 100%", fitted) catch _ {
    panic("the default choice fixes the right number of quantities")
  }

  unknowns = unknowns_of(experiment)
  prices = unknowns.find_where(each => each.key.measure == :consumer_prices)
    else panic("consumer prices are free by default if there's a world")

  // At an even pace, the solver's progress is the share of the shock that's applied.
  direction = newton.first_move(unknowns.size, prices, (applied, point) => {
    levels = levels_at(experiment, Portion { applied, left: 1.0 - applied }, point)
    gaps(fitted.model, fitted.equations, levels)
  })

  direction == :down
}
