// Chooses the figures that a report shows.
import unicode
import ./economy { Actor, Economy }
import ./experiment { Experiment }
import ./model { Model }
import ./quantities { Measure, Quantity }
import ./report { Figure, Row, Section, Unit }
import ./volumes { Volumes }

type Comparison { model: read Model, before: Volumes, after: Volumes }

pub fn introduction(economy: Economy, steps: Int) -> Text {
  var text = """
    The model reproduces the table. Every market clears after the shock, which took {steps.with_noun("step", "steps")}.
    Amounts are at the table's prices, except income after tax and the trade balance.

    """
  if economy.find_kind(:world) is not none {
    text.add("Income after tax is in local money, and the trade balance is in foreign money.\n")
  }

  "{text}\n"
}

// A section with nothing in it is left out.
pub fn sections(experiment: Experiment, levels: [F64]) -> List<Section> {
  model = experiment.fitted.model
  base = model.quantities.base_levels()
  both = Comparison { model, before: Volumes.new(model, base), after: Volumes.new(model, levels) }
  all = [
    scenario_section(experiment, levels),
    both.whole_economy(),
    both.levels_section("Output", [:output, :price]),
    both.levels_section("Jobs", [:jobs, :wage, :real_wage]),
    both.employers(),
    both.levels_section("Capital", [:stock, :rent]),
    both.levels_section("Exports", [:exports]),
    both.imports(),
    both.households(),
    both.revenue(),
  ]

  all.filter(section => not section.rows.is_empty())
}

pub fn quantity_list(model: Model) -> Text {
  var rows: List<List<Text>> = [["quantity", "level", "by default"]]
  for quantity in model.quantities.all {
    level = unit_of(model, quantity.key.measure).format(quantity.base)
    rows.push([quantity.name, level, if quantity.is_fixed_by_default { "fixed" } else { "free" }])
  }

  unicode.format_table(rows, [:left, :right, :left])
}

fn unit_of(model: Model, measure: Measure) -> Unit {
  match measure {
    :price | :productivity | :import_price | :wage | :real_wage | :rent => :index
    :exchange_rate | :consumer_prices | :duty_scale | :vat_scale => :index
    :output | :exports | :demand | :stock | :income | :purchases => :money
    :saving | :transfers | :inflow => :money
    :tax_rate | :saving_rate | :duty_rate | :vat_rate => :rate
    :jobs => if model.economy.counts_workers() { :people } else { :money }
  }
}

// Whatever the scenario moved, fixed or freed.
fn scenario_section(experiment: Experiment, levels: [F64]) -> Section {
  model = experiment.fitted.model
  var rows = List<Row>()
  for at, quantity in model.quantities.all {
    role = role_in_scenario(quantity, experiment.targets[at]) else continue
    unit = unit_of(model, quantity.key.measure)
    figure = Figure { before: quantity.base, after: levels[at], unit }
    rows.push(Row { name: "{quantity.name}, {role}", figures: [figure] })
  }

  Section { title: "Scenario", measures: ["level"], rows }
}

fn role_in_scenario(quantity: Quantity, target: F64?) -> Str? {
  if target is some(level) {
    if level != quantity.base {
      "moved"
    } else if quantity.is_fixed_by_default {
      none
    } else {
      "fixed"
    }
  } else {
    if quantity.is_fixed_by_default { "freed" } else { none }
  }
}

fn Comparison.figure(self, unit: Unit, read_from: fn(Volumes) -> F64) -> Figure {
  Figure { before: read_from(@before), after: read_from(@after), unit }
}

fn Comparison.row(self, name: Str, unit: Unit, read_from: fn(Volumes) -> F64) -> Row {
  Row { name, figures: [@figure(unit, read_from)] }
}

fn Comparison.whole_economy(self) -> Section {
  var rows: List<Row> = [
    @row("Real GDP", :money, year => year.gdp()),
    @row("Household consumption", :money, year => year.spending(:household)),
  ]

  government = @model.economy.find_kind(:government)
  if government is not none {
    rows.push(@row("Government purchases", :money, year => year.spending(:government)))
  }

  if @model.economy.find_kind(:savings) is not none {
    rows.push(@row("Investment", :money, year => year.investment()))
  }

  if @model.economy.find_kind(:world) is some(world) {
    rows.push(@row("Exports", :money, year => year.total(:exports)))
    rows.push(@row("Imports", :money, year => year.total_imports()))
    rows.push(@row("Trade balance", :money, year => year.trade_balance(world)))
    rows.push(@row("Exchange rate", :index, year => year.level(:exchange_rate)))
  }

  rows.push(@row("Consumer prices", :index, year => year.level(:consumer_prices)))
  rows.push(@row("Jobs", unit_of(@model, :jobs), year => year.total(:jobs)))
  if @model.quantities.find(:saving, government) is not none {
    rows.push(@row("Government saving", :money, year => year.level(:saving, government)))
  }

  Section { title: "Whole economy", measures: ["level"], rows }
}

// A row for each account that `figures_of` has figures for.
fn Comparison.by_account(self, figures_of: fn(Size, Actor) -> List<Figure>?) -> List<Row> {
  var rows = List<Row>()
  for at, actor in @model.economy.actors {
    if figures_of(at, actor) is some(figures) {
      rows.push(Row { name: actor.account.name, figures })
    }
  }

  rows
}

// Every account that has the first measure has the others too.
fn Comparison.levels_section(self, title: Str, measures: [Measure]) -> Section {
  rows = @by_account((at, _) => {
    if @model.quantities.find(measures[0], at) is none { return none }
    measures.map(measure => @figure(unit_of(@model, measure), year => year.level(measure, at)))
  })

  Section { title, measures: measures.map(measure => measure.name.replace("_", " ")), rows }
}

fn Comparison.employers(self) -> Section {
  rows = @by_account((at, _) => {
    jobs = @figure(unit_of(@model, :jobs), year => year.jobs_at(at))
    if jobs.before > 0.0 { [jobs] } else { none }
  })

  Section { title: "Jobs by employer", measures: ["jobs"], rows }
}

fn Comparison.imports(self) -> Section {
  rows = @by_account((at, _) => {
    imports = @figure(:money, year => year.imports(at))
    if imports.before > 0.0 { [imports] } else { none }
  })

  Section { title: "Imports by buyer", measures: ["imports"], rows }
}

fn Comparison.households(self) -> Section {
  rows = @by_account((at, actor) => {
    if actor.account.kind != :household { return none }
    [
      @figure(:money, year => year.purchasing_power(at)),
      @figure(:money, year => year.after_tax(at)),
      @figure(:index, year => year.living_cost(at)),
    ]
  })

  Section {
    title: "Purchasing power",
    measures: ["purchasing power", "income after tax", "cost of living"],
    rows,
  }
}

fn Comparison.revenue(self) -> Section {
  rows = @by_account((at, actor) => {
    if actor.account.kind.is_tax() { [@figure(:money, year => year.revenue(at))] } else { none }
  })

  Section { title: "Revenue", measures: ["revenue"], rows }
}
