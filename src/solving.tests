// Calibrates an economy, reads a scenario and solves it, for the tests of several modules. Each
// call fails as the program's own would, with a Refusal or a NoAnswer.
import ./calibration { calibrate }
import ./economy { Economy }
import ./equilibrium
import ./experiment { Experiment }
import ./model { Model }
import ./report { Section }
import ./results
import ./scenario

pub data Outcome { experiment: Experiment, levels: List<F64>, steps: Int }

pub fn experiment_on(economy: Economy, scenario_text: Str) -> Experiment {
  scenario.read(scenario_text, calibrate(economy))
}

pub fn outcome_of(experiment: Experiment, steps: Int) -> Outcome {
  solution = equilibrium.solve(experiment, steps)
  Outcome { experiment, levels: solution.levels, steps: solution.steps }
}

pub fn outcome(economy: Economy, scenario_text: Str, steps: Int = 4) -> Outcome {
  outcome_of(experiment_on(economy, scenario_text), steps)
}

// Where a quantity is in a list of levels. The name is as a scenario writes it.
pub fn position_of(model: Model, name: Str) -> Size {
  model.quantities.all.find_where(each => each.name == name) else panic("there's no {name}")
}

pub fn Outcome.model(self) -> read Model { @experiment.fitted.model }

pub fn Outcome.level(self, name: Str) -> F64 { @levels[position_of(@model(), name)] }

// The new table, by payee and then payer.
pub fn Outcome.cells(self) -> List<List<F64>> { @model().ledger(@levels).cells }

pub fn Outcome.sections(self) -> List<Section> { results.sections(@experiment, @levels) }
