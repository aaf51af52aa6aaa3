import ./economy { Economy }
import ./made_up
import ./samples
import ./solving { experiment_on, outcome }

fn scenario_rows(text: Str) -> List<Row> {
  all = outcome(samples.fiji(), text, 1).sections()
  all.filter(section => section.title == "Scenario").flat_map(section => section.rows)
}

test "whatever a scenario moves is listed, whether it rises or falls" {
  (text, name, figure) = each(
    ("set stock(Land) to 300", "stock(Land)", Figure { before: 280.0, after: 300.0, unit: :money }),
    ("set stock(Land) to 250", "stock(Land)", Figure { before: 280.0, after: 250.0, unit: :money }),
    ("set inflow(Land) to 5", "inflow(Land)", Figure { before: 0.0, after: 5.0, unit: :money }),
    ("set inflow(Land) to -5", "inflow(Land)", Figure { before: 0.0, after: -5.0, unit: :money }),
    (
      "set tax_rate(Hotels) to 25%",
      "tax_rate(Hotels)",
      Figure { before: 190.0 / 1960.0, after: 0.25, unit: :rate },
    ),
  )

  expect scenario_rows(text) == [Row { name: "{name}, moved", figures: [figure] }]
}

test "what it fixes or frees is listed, and what it leaves as it was isn't" {
  rows = scenario_rows("""
    fix wage(Unskilled)
    free jobs(Unskilled)
    change exports(Tourism) by 1%
    free demand(Tourism)
    fix stock(Land)
    free price(Hotels)
    change productivity(Farming) by 0%
    """)

  expect rows.map(row => row.name) == [
    "wage(Unskilled), fixed",
    "jobs(Unskilled), freed",
    "exports(Tourism), moved",
    "demand(Tourism), freed",
  ]
  expect scenario_rows("").is_empty()
}

test "where trade was in balance, a deficit is shown as a difference" {
  economy = samples.economy_of(
    ",A,H,W\nA,,40,110\nH,150,,\nW,,110,\n",
    "account,kind,local_or_imported,export_demand\nA,industry,,2\nH,household,2,\nW,world,,\n",
  )

  all = outcome(economy, "set inflow(H) to 10", 1).sections()
  row = all[1].rows.first_where(each => each.name == "Trade balance") else panic("it's a row")
  balance = row.figures[0]
  expect balance.before == 0.0 and balance.percent_change() is none
  expect balance.after.is_near(-10.0, 1e-9)
}

// A table holds whole numbers, so an amount from it is either zero or at least one unit of money.
fn expect_percentages_only_above_zero(economy: Economy, unit: Int = 1) {
  experiment = experiment_on(economy, "")
  for section in sections(experiment, experiment.fitted.model.quantities.base_levels()) {
    for figure in section.rows.flat_map(row => row.figures) {
      if figure.unit != :money { continue }
      expect (figure.percent_change() is not none) == (figure.before > 0.5 * F64(unit))
      expect figure.before == 0.0 or figure.before.abs() > 0.5 * F64(unit)
    }
  }
}

test "only an amount that's above zero in the table gets a percentage, in any unit of money" {
  for seed in 0..200 {
    for unit in [1, 999_999_999_999_999] {
      expect_percentages_only_above_zero(made_up.sketch(u32(seed)).economy(unit), unit)
    }
  }
}

test "investment that's all met from stocks is zero" (first: u16, second: u16, third: u16) {
  (a, b, c) = (Int(first) + 1, Int(second) + 1, Int(third) + 1)
  all = a + b + c
  expect_percentages_only_above_zero(
    samples.economy_of(
      """
        ,A,B,C,D,H,S
        A,,,,,,{a}
        B,,,,,,{b}
        C,,,,,,{c}
        D,,,,,{2 * all},{-all}
        H,{a},{b},{c},{all},,
        S,,,,,,
        """,
      "account,kind,between_goods\nA,industry,\nB,industry,\nC,industry,\nD,industry,\nH,household,\nS,savings,1\n",
    )
  )
}

test "so is the GDP of an island that lives on remittances" (first: u16, second: u16, third: u16) {
  (a, b, c) = (Int(first) + 1, Int(second) + 1, Int(third) + 1)
  expect_percentages_only_above_zero(
    samples.economy_of(
      ",A,B,H,W\nA,,,{a},\nB,,,{b},\nH,,,,{a + b + c}\nW,{a},{b},{c},\n",
      "account,kind,between_goods,local_or_imported\nA,industry,,\nB,industry,,\nH,household,1,2\nW,world,,\n",
    )
  )
}
