fn change(before: F64, after: F64, unit: Unit) -> Text {
  change_text(Figure { before, after, unit })
}

test "a change is a percentage, unless that would mislead" {
  expect change(200.0, 150.0, :money) == "-25.00%"
  expect change(1.0, 21.0, :index) == "+2,000.00%"
  expect change(-200.0, -150.0, :money) == "+50.0"
  expect change(0.0, -3.0, :money) == "-3.0"
  expect change(0.10, 0.125, :rate) == "+2.50 points"
}

test "rounding never shows as a rise or a fall" {
  expect change(100.0, 100.0 + each(1e-12, -1e-12), :money) == "0.00%"
  expect Unit.money.format(-1e-12) == "0.0"
}

fn two_sections() -> List<Section> {
  jobs = Figure { before: 2000.0, after: 1500.0, unit: :people }
  wage = Figure { before: 1.0, after: 1.5, unit: :index }
  tax = Figure { before: 0.0, after: 0.25, unit: :rate }
  [
    Section {
      title: "Work",
      measures: ["jobs", "wage"],
      rows: [Row { name: "Café, bar", figures: [jobs, wage] }],
    },
    Section { title: "Tax", measures: ["rate"], rows: [Row { name: "=A1", figures: [tax] }] },
  ]
}

test "each section is a table" {
  expect as_text(two_sections()) == """
    Work         before  after   change     wage
      Café, bar   2,000  1,500  -25.00%  +50.00%

    Tax    before   after         change
      =A1   0.00%  25.00%  +25.00 points

    """
}

test "CSV has every figure, and no name can run as a formula" {
  expect csv.rows(as_csv(two_sections()), ',') == [
    ["section", "item", "measure", "before", "after", "percent change"],
    ["Work", "Café, bar", "jobs", "2000", "1500", "-25"],
    ["Work", "Café, bar", "wage", "1", "1.5", "50"],
    ["Tax", "'=A1", "rate", "0", "0.25", ""],
  ]
}

test "payments are laid out like the table" {
  expect csv.rows(payments_as_csv(["A", "B"], [[0.0, 2.5], [-1.0, 0.0]]), ',')
    == [["", "A", "B"], ["A", "", "2.5"], ["B", "-1", ""]]
}

test "whole numbers are in plain digits, and a zero of either sign is blank" {
  expect csv.rows(rounded_as_csv(["A", "B"], [[-0.0, 1.5e22], [-1234567.0, 0.0]]), ',')
    == [["", "A", "B"], ["A", "", "15000000000000000000000"], ["B", "-1234567", ""]]
  expect csv.rows(rounded_as_csv(["A"], [[-1e300]]), ',')[1][1] == "-1{"0".repeat(300)}"
}
