import ./calibration { calibrate }
import ./economy { Economy }
import ./equilibrium
import ./samples
import ./scenario

fn scenario_rows(text: Str) -> List<Row> {
  experiment = scenario.read(text, calibrate(samples.fiji()))
  all = sections(experiment, equilibrium.solve(experiment, 1).levels)
  all.filter(section => section.title == "Scenario").flat_map(section => section.rows)
}

test "whatever a scenario moves is listed, whether it rises or falls" {
  (text, name, figure) = each(
    ("set stock(Land) to 300", "stock(Land)", Figure { before: 280.0, after: 300.0, unit: :money }),
    ("set stock(Land) to 250", "stock(Land)", Figure { before: 280.0, after: 250.0, unit: :money }),
    ("set inflow(Land) to 5", "inflow(Land)", Figure { before: 0.0, after: 5.0, unit: :money }),
    ("set inflow(Land) to -5", "inflow(Land)", Figure { before: 0.0, after: -5.0, unit: :money }),
    (
      "set tax_rate(Hotels) to 25%",
      "tax_rate(Hotels)",
      Figure { before: 190.0 / 1960.0, after: 0.25, unit: :rate },
    ),
  )

  expect scenario_rows(text) == [Row { name: "{name}, moved", figures: [figure] }]
}

test "what it fixes or frees is listed, and what it leaves as it was isn't" {
  rows = scenario_rows("""
    fix wage(Unskilled)
    free jobs(Unskilled)
    change exports(Tourism) by 1%
    free demand(Tourism)
    fix stock(Land)
    free price(Hotels)
    change productivity(Farming) by 0%
    """)

  expect rows.map(row => row.name) == [
    "wage(Unskilled), fixed",
    "jobs(Unskilled), freed",
    "exports(Tourism), moved",
    "demand(Tourism), freed",
  ]
  expect scenario_rows("").is_empty()
}

fn whole_economy_row(economy: Economy, text: Str, name: Str) -> Figure {
  experiment = scenario.read(text, calibrate(economy))
  all = sections(experiment, equilibrium.solve(experiment, 1).levels)
  row = all[1].rows.first_where(each => each.name == name) else panic("it's a row")
  row.figures[0]
}

test "where trade was in balance, a deficit is shown as a difference" {
  economy = samples.economy_of(
    ",A,H,W\nA,,40,110\nH,150,,\nW,,110,\n",
    "account,kind,local_or_imported,export_demand\nA,industry,,2\nH,household,2,\nW,world,,\n",
  )

  balance = whole_economy_row(economy, "set inflow(H) to 10", "Trade balance")
  expect balance.before == 0.0 and balance.percent_change() is none
  expect balance.after.is_near(-10.0, 1e-9)
}
