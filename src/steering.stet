// The gaps that the solver steers by. They're the model's own, apart from the balances of two kinds
// of account. An answer is always checked against the model's own.
import ./ending_government { EndingGovernment }
import ./equations { gaps }
import ./experiment { Experiment }
import ./newton { Gap }
import ./shrinking { Shrinkable }

pub data Steering {
  shrinkable: List<Shrinkable>,  // Their balances may get too fine for the solver.
  ending: EndingGovernment?,     // Its balance will hold at any prices.
}

pub fn Steering.new(experiment: Experiment) -> Steering {
  Steering { shrinkable: shrinking.find(experiment), ending: ending_government.find(experiment) }
}

pub fn Steering.gaps_at(self, experiment: Experiment, levels: [F64]) -> List<Gap> {
  model = experiment.fitted.model
  var found = gaps(model, experiment.fitted.equations, levels)
  for each in @shrinkable {
    edit gap = found[each.equation]
    gap.size = max(gap.size, each.finest_size(model, levels))
  }

  // This comes last, since a government that ends may be shrinkable too.
  if @ending is some(government) {
    found[government.equation] = government.unshrunk_gap(experiment, levels)
  }

  found
}
