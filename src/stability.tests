import ./calibration { calibrate }
import ./economy { Economy }
import ./made_up { Sketch }
import ./no_answer { NoAnswer }
import ./samples
import ./solving { outcome_of }

const header = "account,kind,between_goods,local_or_imported,export_demand"

fn judge(table_text: Str, account_rows: Str) -> Bool {
  is_unstable(calibrate(samples.economy_of(table_text, "{header}\n{account_rows}")))
}

// The farm sells `local` at home and `traded` abroad, which pays for as much in imports. If its
// price rises by 1%, exports earn 1 - export_demand percent more. Spending on imports rises by the
// local good's share, times local_or_imported, plus the imports' own share. So with more demand,
// trade only balances at a lower price if the first of those is the larger.
fn farm(local: Int, traded: Int, local_or_imported: F64, export_demand: F64) -> Bool {
  judge(
    ",F,H,W\nF,,{local},{traded}\nH,{local + traded},,\nW,,{traded},\n",
    "F,industry,,,{export_demand}\nH,household,,{local_or_imported},\nW,world,,,\n",
  )
}

test "a farming island is unstable just below the elasticity that's worked out by hand" {
  (local, traded) = each((500, 500), (900, 100), (1, 99), (99_999, 1))
  unit = each(1, 1_000_000_000_000)
  local_or_imported = each(0.0, 0.2, 0.9)
  edge = F64(local) / F64(local + traded) * (1.0 - local_or_imported)
  for distance in [edge, edge / 100.0, 1e-5] {
    expect farm(local * unit, traded * unit, local_or_imported, edge - distance)
    expect not farm(local * unit, traded * unit, local_or_imported, edge + distance)
  }

  // At the edge, nothing determines the price.
  expect not farm(local * unit, traded * unit, local_or_imported, edge)
}

test "the example is stable, but not with the elasticities of the short run" {
  expect not is_unstable(calibrate(samples.fiji()))
  expect is_unstable(calibrate(samples.short_run_fiji()))
}

test "an economy with no exports isn't unstable" {
  expect not judge(",A,H\nA,,5\nH,5,\n", "A,industry,,,\nH,household,,,\n")
  expect not judge(",A,H,W\nA,,5,\nH,5,,3\nW,,3,\n", "A,industry,,,\nH,household,,0,\nW,world,,,\n")
}

test "nor is one that would be, if the default choice leaves some other quantity undetermined" {
  table_text = ",F,H,J,W\nF,,250,250,500\nH,500,,,\nJ,500,,,\nW,,250,250,\n"
  for between_factors in [0, 1] {
    economy = samples.economy_of(table_text, """
      account,kind,between_factors,local_or_imported,export_demand
      F,industry,{between_factors},,0
      H,household,,0,
      J,household,,0,
      W,world,,,
      """)

    expect is_unstable(calibrate(economy)) == (between_factors == 1)
  }
}

test "nor is one whose households buy only what's imported, though wages fall" (amount: u16) {
  (spent, export_demand) = (Int(amount) + 1, each(0.0, 0.3, 3.0))
  expect not judge(
    ",F,T,H,W\nF,,,,{spent}\nT,,,{spent},\nH,{spent},,,\nW,,{spent},,\n",
    "F,industry,,,{export_demand}\nT,industry,,,\nH,household,,,\nW,world,,,\n",
  )
}

test "nor is one that only exports what it imported, however large that trade is" (amount: u16) {
  for digits in 0..=6 {
    traded = (Int(amount) % 999 + 1) * (10).pow(digits)
    expect not judge(
      ",F,T,H,W\nF,,,700,\nT,,,,{traded}\nH,700,,,300\nW,,{traded},300,\n",
      "F,industry,,,\nT,industry,,,2\nH,household,,0.5,\nW,world,,,\n",
    )
  }
}

// This is the farming island with a government, which spends the farm's earnings as H did there. H
// lives on remittances, and buys almost nothing but imports.
test "a fall in consumer prices counts even if it's slight" {
  size = each(1_000, 1_000_000, 100_000_000)
  for export_demand in [0.4, 0.6] {
    found = judge(
      """
        ,F,L,G,H,W
        F,,,{size},1,{size}
        L,{2 * size + 1},,,,
        G,,{2 * size + 1},,,-1
        H,,,,,{size + 1}
        W,,,{size},{size},
        """,
      "F,industry,,,{export_demand}\nL,labour,,,\nG,government,,0,\nH,household,,0,\nW,world,,,\n",
    )

    expect found == (export_demand < 0.5)
  }
}

// The same economy, with its elasticities of trade cut so that it may well be unstable.
fn rigid(take made: Sketch) -> Economy {
  for edit member in made.members {
    for choice, value in copy member.elasticities {
      if choice is :export_demand | :local_or_imported {
        member.elasticities[choice] = value / 10.0
      }
    }
  }

  made.economy()
}

// The rule, by running a small rise and a small fall. It's none if they're too close to call.
fn by_running(fitted: Calibrated) -> Bool? {
  if fitted.model.economy.actors.all(actor => actor.paid(:export) == 0.0) { return false }
  var prices = List<F64>()
  for percent in [0.0001, -0.0001] {
    experiment = scenario.read("change demand(*) by {percent}%", fitted)
    found = outcome_of(experiment, 1) catch NoAnswer(reason) {
      return if reason is :undetermined(_) { false } else { none }
    }

    prices.push(found.level("consumer_prices"))
  }

  if prices[0].is_near(prices[1], 1e-12) { none } else { prices[0] < prices[1] }
}

test "the verdict is what running a small shock shows, in any economy" (seed: u32) {
  for made in [made_up.sketch(seed), made_up.lopsided(seed, 1000)] {
    for fitted in [calibrate(made.economy()), calibrate(rigid(made))] {
      wanted = by_running(fitted) else continue
      expect is_unstable(fitted) == wanted
    }
  }
}

test "so it is with duty and VAT" (seed: u32) {
  made = made_up.sketch(seed).taxed(seed)
  for fitted in [calibrate(made.economy()), calibrate(rigid(made))] {
    wanted = by_running(fitted) else continue
    expect is_unstable(fitted) == wanted
  }
}

test "many of those economies are unstable, and few are too close to call" {
  verdicts = List.filled_by(100, seed => by_running(calibrate(rigid(made_up.sketch(u32(seed))))))
  expect verdicts.count(verdict => verdict == true) >= 15
  expect verdicts.count(verdict => verdict is none) <= 2
}
