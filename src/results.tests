import ./calibration { calibrate }
import ./equilibrium
import ./samples
import ./scenario

fn scenario_rows(text: Str) -> List<Row> {
  experiment = scenario.read(text, calibrate(samples.fiji()))
  all = sections(experiment, equilibrium.solve(experiment, 1).levels)
  all.filter(section => section.title == "Scenario").flat_map(section => section.rows)
}

test "whatever a scenario moves is listed, whether it rises or falls" {
  (text, name, figure) = each(
    ("set stock(Land) to 300", "stock(Land)", Figure { before: 280.0, after: 300.0, unit: :money }),
    ("set stock(Land) to 250", "stock(Land)", Figure { before: 280.0, after: 250.0, unit: :money }),
    ("set inflow(Land) to 5", "inflow(Land)", Figure { before: 0.0, after: 5.0, unit: :money }),
    ("set inflow(Land) to -5", "inflow(Land)", Figure { before: 0.0, after: -5.0, unit: :money }),
    (
      "set tax_rate(Hotels) to 25%",
      "tax_rate(Hotels)",
      Figure { before: 190.0 / 1960.0, after: 0.25, unit: :rate },
    ),
  )

  expect scenario_rows(text) == [Row { name: "{name}, moved", figures: [figure] }]
}

test "what it fixes or frees is listed, and what it leaves as it was isn't" {
  rows = scenario_rows("""
    fix wage(Unskilled)
    free jobs(Unskilled)
    change exports(Tourism) by 1%
    free demand(Tourism)
    fix stock(Land)
    free price(Hotels)
    change productivity(Farming) by 0%
    """)

  expect rows.map(row => row.name) == [
    "wage(Unskilled), fixed",
    "jobs(Unskilled), freed",
    "exports(Tourism), moved",
    "demand(Tourism), freed",
  ]
  expect scenario_rows("").is_empty()
}
