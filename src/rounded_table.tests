// Reads back what `--show rounded` prints for made-up economies, and compares it with what
// `--show payments` prints. It works on the digits, as a reader would.
import big { Integer }
import csv
import ./economy { Economy }
import ./made_up
import ./no_answer { NoAnswer }
import ./refusal { Refusal }
import ./report
import ./rounding
import ./samples
import ./solving { experiment_on, outcome_of }

// The whole numbers that are less than a unit from a cell such as -2.5, 3e-7 or 1.5e+22.
fn neighbours(cell: Str) -> List<Integer> {
  (mantissa, exponent) = cell.cut('e')
  (before_point, after_point) = mantissa.cut('.')
  fraction = after_point else ""
  digits = number("{before_point}{fraction}")
  power = ((exponent else "0").to_int() else panic("it's an exponent")) - fraction.size
  scale = Integer.from_int(10).pow(power.abs())
  if power >= 0 { return [digits.mul(scale)] }

  [digits.div_rounded(scale, :floor), digits.div_rounded(scale, :ceiling)].filter_map(each => each)
}

fn number(cell: Str) -> Integer {
  Integer.parse_decimal(if cell.is_empty() { "0" } else { cell }) else panic("it's plain digits")
}

fn total(amounts: [Integer]) -> Integer {
  var sum = Integer.from_int(0)
  for amount in amounts { sum = sum.add(amount) }

  sum
}

fn expect_balance(wholes: [List<Integer>], is_exact: Bool) {
  for at, receipts in wholes {
    payments = wholes.map(row => row[at])
    gap = total(receipts).sub(total(payments)).abs()
    if is_exact { expect gap.is_zero() }

    sizes = [total(receipts.map(each => each.abs())), total(payments.map(each => each.abs()))]
    expect sizes.any(size => gap.mul_int(1_000_000_000).compare(size) <= 0)
  }
}

// Returns false if the scenario has no answer to round.
fn check_rounded(economy: Economy, scenario_text: Str) -> Bool {
  experiment = experiment_on(economy, scenario_text) catch Refusal(_) { return false }
  cells = outcome_of(experiment, 2).cells() catch NoAnswer(_) { return false }
  wholes = rounding.round_table(cells) else panic("every answer has a rounded table")

  payments = csv.rows(report.payments_as_csv(economy.names(), cells), ',')
  rounded = csv.rows(report.rounded_as_csv(economy.names(), wholes), ',')
  expect rounded[0] == payments[0] and rounded.map(row => row[0]) == payments.map(row => row[0])
  for payee in 1..payments.size {
    for payer in 1..payments.size {
      cell = rounded[payee][payer]
      expect neighbours(payments[payee][payer]).has(number(cell))
      expect cell == if number(cell).is_zero() { "" } else { number(cell).decimal() }
    }
  }

  expect_balance(
    rounded[1..].map(row => row[1..].map(cell => number(cell))),
    cells.all(row => row.all(amount => amount.abs() < 1e12)),
  )
  true
}

test "every answer has a rounded table, within a unit of it and in balance, in any unit" (
  seed: u32,
) {
  economy = made_up.sketch(seed).taxed(seed).economy(10.pow(Int(seed) % 16))
  for percents in [made_up.mild, made_up.severe] {
    _ = check_rounded(economy, made_up.shock(seed, economy, percents).text)
  }
}

test "so does one whose accounts differ greatly in size" (seed: u32) {
  economy = made_up.lopsided(seed, 10.pow(Int(seed) % 7)).economy(10.pow(Int(seed) / 7 % 10))
  _ = check_rounded(economy, made_up.shock(seed, economy, made_up.mild).text)
}

test "so does the example, from payments that all but vanish to ones of 200 digits" {
  rate = each("1e-9", "0.001", "0.37", "1e11", "1.7e12", "3.3e13", "7e15", "1e21", "1.3e200")
  expect check_rounded(
    samples.fiji(),
    "change demand(Tourism) by -20%\nset exchange_rate to {rate}",
  )
}
