// Large shocks, and unusual choices of what's fixed. There may then be no equilibrium, or several.
// The answer is the one that the economy reaches as the shock grows, if it reaches any.
import ./economy { Economy }
import ./experiment { Experiment }
import ./made_up
import ./no_answer { NoAnswer }
import ./samples
import ./solving { experiment_on, outcome_of }

// An answer holds every payment, in the first unit of money.
type Ending = answer(List<F64>) | undetermined | stuck(share: F64)

fn ending(economy: Economy, text: Str, steps: Int, scale: F64 = 1.0) -> Ending {
  ending_of(experiment_on(economy, text), steps, scale)
}

fn ending_of(experiment: Experiment, steps: Int, scale: F64 = 1.0) -> Ending {
  found = outcome_of(experiment, steps) catch NoAnswer(reason) {
    return if reason is :stuck(stuck) { :stuck(stuck.applied) } else { :undetermined }
  }

  :answer(found.cells().flat_map(row => row.map(amount => amount / scale)))
}

fn is_same(first: Ending, second: Ending) -> Bool {
  match (first, second) {
    (:answer(these), :answer(those)) => {
      total = these.sum(amount => amount.abs())
      every at, amount in these { amount.is_near(those[at], total * 1e-9) }
    }
    (:undetermined, :undetermined) | (:stuck(_), :stuck(_)) => true
    else => false
  }
}

// Returns the ending, once it has seen that it's the same in any number of steps.
fn only_ending(economy: Economy, text: Str) -> Ending {
  gradual = ending(economy, text, 40)
  for steps in [1, 2, 3, 10] { expect is_same(ending(economy, text, steps), gradual) }
  gradual
}

test "neither the steps nor the unit of money matter, whatever the economy and the shock" (
  seed: u32,
) {
  made = made_up.sketch(seed)
  text = made_up.shock(seed, made.economy(), made_up.severe).text
  found = only_ending(made.economy(), text)
  expect is_same(ending(made.economy(999_999_999_999), text, 10, 999_999_999_999.0), found)
}

test "nor do they matter with duty and VAT" (seed: u32) {
  made = made_up.sketch(seed).taxed(seed)
  shock = made_up.shock(seed, made.economy(), made_up.severe)
  if shock.charges_too_little() { return }
  found = only_ending(made.economy(), shock.text)
  expect is_same(ending(made.economy(999_999_999_999), shock.text, 10, 999_999_999_999.0), found)
}

test "most of those shocks have an answer, and some have none" {
  endings = List.filled_by(60, seed => {
    economy = made_up.sketch(u32(seed)).economy()
    ending(economy, made_up.shock(u32(seed), economy, made_up.severe).text, 1)
  })

  expect endings.count(found => found is :answer(_)) >= 30
  expect endings.any(found => found is :stuck(_))
}

// The same scenario, with each change cut to this share of its size.
fn part_of(whole: Experiment, share: F64) -> Experiment {
  all = whole.fitted.model.quantities.all
  targets = List.filled_by(all.size, at => {
    whole.targets[at].map(target => all[at].base + (target - all[at].base) * share)
  })

  Experiment.new(whole.fitted, targets)
}

test "a shock that's a little smaller than the share it got to has an answer, and a larger one hasn't" (
  seed: u32,
) {
  economy = made_up.sketch(seed).economy()
  whole = experiment_on(economy, made_up.shock(seed, economy, made_up.severe).text)
  :stuck(share) = ending_of(whole, 2) else return
  expect ending_of(part_of(whole, share * 0.99), 2) is :answer(_)
  expect ending_of(part_of(whole, min(share + 0.01, 1.0)), 2) is :stuck(_)
}

// The rate charged goes out and comes back. A large change beside it crowds that into a few steps.
fn there_and_back(seed: u32) -> Text {
  var rng = made_up.rng_for(seed, :variation)
  tax = made_up.pick(edit rng, ["duty", "vat"])
  beside = made_up.pick(edit rng, [1.0, 1.0, 1e-6, 1e3, 1e9])
  """
    set {tax}_rate(*) to {rng.between(-300, 600)}%
    set {tax}_scale to {made_up.pick(edit rng, [0.0, 0.05, -0.1])}
    set exchange_rate to {beside}
    """
}

test "a shock is only answered if each part of it is, though its effect goes out and comes back" (
  seed: u32,
) {
  economy = made_up.sketch(seed).taxed(seed).economy()
  text = there_and_back(seed)
  whole = experiment_on(economy, text) catch _ { return }  // It may lack the tax.
  if only_ending(economy, text) is not :answer(_) { return }
  for share in [0.25, 0.5, 0.75] { expect ending_of(part_of(whole, share), 1) is :answer(_) }
}

// Investment only just reaches zero at about -40.6%.
test "no step jumps a short stretch with no equilibrium, however the shock is paced" {
  economy = samples.taxed_fiji()
  beside = each(
    "",
    "set exchange_rate to 1000",
    "set exchange_rate to 1e12",
    "set import_price(Tourism) to 1e-9",
  )
  expect only_ending(economy, "{beside}\nset vat_scale to 0\nset vat_rate(*) to -40.5%")
    is :answer(_)
  expect only_ending(economy, "{beside}\nset vat_scale to 0\nset vat_rate(*) to -40.7%")
    is :stuck(_)
}

test "an economy can grow or shrink by any factor, and every payment follows" (seed: u32) {
  unmoved = experiment_on(made_up.sketch(seed).economy(), "")
  fitted = unmoved.fitted
  if ending_of(unmoved, 1) is :undetermined { return }

  // A sale from stocks is a fixed amount, which no scenario can scale with the rest.
  if fitted.model.economy.actors.any(actor => actor.paid(:from_stocks) != 0.0) { return }

  for factor in [0.001, 0.1, 10.0, 1e6] {
    var targets = copy unmoved.targets
    for at, quantity in fitted.model.quantities.all {
      if quantity.key.measure is :jobs | :stock | :demand | :purchases | :saving | :transfers
          | :inflow {
        targets[at] = targets[at].map(level => level * factor)
      }
    }

    expect is_same(ending_of(Experiment.new(fitted, targets), 2, factor), ending_of(unmoved, 1))
  }
}

test "the example takes a collapse or a boom in visitors the same way in any number of steps" {
  percent = each(-95, -50, 60)
  wages = each("", "fix wage(Unskilled)\nfree jobs(Unskilled)")
  text = "change exports(Tourism) by {percent}%\nfree demand(Tourism)\n{wages}"
  expect only_ending(samples.fiji(), text) is :answer(_)
}

const header = "account,kind,between_factors,between_goods,local_or_imported,export_demand"

// In the rest of these, the ending once depended on the number of steps.
test "one long step doesn't land on a second equilibrium" {
  economy = samples.economy_of(
    """
      ,A,B,H,G,S,W
      A,,,67,431,,410
      B,,460,331,,370,189
      H,579,701,544,,,
      G,197,,234,,,
      S,,,370,,,
      W,132,189,278,,,
      """,
    """
      {header}
      A,industry,,,2,8
      B,industry,,,4,2
      H,household,,0.2,4,
      G,government,,,,
      S,savings,,,,
      W,world,,,,
      """,
  )

  expect only_ending(economy, """
    free demand(*)
    fix exports(*)
    change exchange_rate by 900%
    change exports(B) by -70%
    change tax_rate(H) by 15 points
    """)
    is :answer(_)
}

test "nor do ten short ones, where two equilibria come close" {
  economy = samples.economy_of(
    """
      ,A,B,H,J,S,W
      A,,,281,395,196,
      B,,,319,282,,292
      H,281,455,,,,
      J,591,282,,,,
      S,,,,196,,187
      W,,156,136,,187,
      """,
    """
      {header}
      A,industry,0.5,,,
      B,industry,0.3,,1,2
      H,household,,0.2,0,
      J,household,,1,,
      S,savings,,,1,
      W,world,,,,
      """,
  )

  expect only_ending(economy, """
    free jobs(J)
    fix wage(J)
    free demand(B)
    change exports(B) by -5%
    change productivity(A) by -30%
    change saving_rate(J) by 6 points
    """)
    is :answer(_)
}

test "a long step doesn't leap over the point where the equilibrium ends" {
  economy = samples.economy_of(
    """
      ,A,B,C,K,H,J,W
      A,,119,,,316,120,114
      B,119,,,,133,265,29
      C,,,,,165,225,151
      K,436,398,541,,,,
      H,,,,765,,,
      J,,,,610,,124,
      W,114,29,,,151,,
      """,
    """
      {header}
      A,industry,,,0,1.5
      B,industry,,,4,1.5
      C,industry,,,,3
      K,capital,,,,
      H,household,,2,1,
      J,household,,2,,
      W,world,,,,
      """,
  )

  expect only_ending(economy, """
    free demand(*)
    fix exports(*)
    change exports(A) by -20%
    change exports(C) by -50%
    change productivity(B) by -50%
    """)
      is :stuck(share)
    and 0.07 <= share < 0.08
}

test "a shock that needs a very short first step gets one, even if one step was asked for" {
  economy = samples.economy_of(
    """
      ,A,B,K,H,S,W
      A,,65,,282,,
      B,65,,,275,126,500
      K,235,613,,,,
      H,47,,848,466,,229
      S,,,,126,,
      W,,288,,441,,
      """,
    """
      {header}
      A,industry,0.3,,,
      B,industry,,,2,8
      K,capital,,,,
      H,household,,0.2,0.5,
      S,savings,,,,
      W,world,,,,
      """,
  )

  expect only_ending(economy, """
    free demand(B)
    change exchange_rate by -30%
    change exports(B) by 10%
    change stock(K) by 900%
    """)
    is :answer(_)
}

// All of this government's payments shrink to nothing, so what's left of them is only rounding.
test "a government's only tax can be abolished, or turned into a subsidy" {
  economy = samples.economy_of(
    ",A,H,G,S\nA,,70,,30\nH,90,,,\nG,10,,,\nS,,20,10,\n",
    "account,kind\nA,industry\nH,household\nG,government\nS,savings\n",
  )

  // A sells 100 whatever its tax, and pays H the rest, of which H saves two ninths.
  tax = each(0.0, 1e-9, -10.0)
  (wages, saved) = (100.0 - tax, (100.0 - tax) * 2.0 / 9.0)
  by_hand: List<List<F64>> = [
    [0.0, wages - saved, 0.0, saved + tax],
    [wages, 0.0, 0.0, 0.0],
    [tax, 0.0, 0.0, 0.0],
    [0.0, saved, tax, 0.0],
  ]
  found = only_ending(economy, "set tax_rate(A) to {tax}%")
  expect is_same(found, :answer(by_hand.flat_map(row => row)))
}

test "an island that invests next to nothing can start to save a tenth of its income" {
  economy = samples.economy_of(
    ",A,H,S\nA,,99999999,1\nH,100000000,,\nS,,1,\n",
    "account,kind\nA,industry\nH,household\nS,savings\n",
  )

  found = only_ending(economy, "set saving_rate(H) to 10%")
  expect is_same(found, :answer([0.0, 9e7, 1e7, 1e8, 0.0, 0.0, 0.0, 1e7, 0.0]))
}

type Percent = u8 where 1 <= it <= 99

test "the smallest account can take any share of the economy, however large that is" (
  percent: Percent,
) {
  (kind, rate) = each(("savings", "saving_rate"), ("government", "tax_rate"))
  share = F64(percent) / 100.0
  for digits in 1..=14 {
    all = (10).pow(digits)
    economy = samples.economy_of(
      ",A,H,B\nA,,{all - 1},1\nH,{all},,\nB,,1,\n",
      "account,kind\nA,industry\nH,household\nB,{kind}\n",
    )

    (total, taken) = (F64(all), F64(all) * share)
    by_hand: List<F64> = [0.0, total - taken, taken, total, 0.0, 0.0, 0.0, taken, 0.0]
    expect is_same(only_ending(economy, "set {rate}(H) to {share * 100.0}%"), :answer(by_hand))
  }
}

// The world only passes a remittance to H, which it takes back from savings.
test "the remittances of an island that doesn't trade can stop" {
  economy = samples.economy_of(
    ",A,H,S,W\nA,,90,20,\nH,110,,,10\nS,,30,,-10\nW,,,,\n",
    "account,kind\nA,industry\nH,household\nS,savings\nW,world\n",
  )

  found = only_ending(economy, "free inflow(S)\nfix consumer_prices\nset inflow(H) to 0")
  expect found is :answer(cells) and cells[2].is_near(110.0 / 4.0, 1e-9)
}

// Industries, households, savings, labour and capital always have a payment that stays above zero.
test "an account that only passes money on can stop, and the rest is as if it weren't there" (
  amount: u8,
) {
  passed = Int(amount) + 1
  (kind, lines) = each(
    ("government", "set transfers(H) to 0"),
    ("world", "free inflow(S)\nfix consumer_prices\nset inflow(H) to 0"),
  )

  economy = samples.economy_of(
    ",A,H,S,B\nA,,900,300,\nH,1200,,,{passed}\nS,,{300 + passed},,{-passed}\nB,,,,\n",
    "account,kind\nA,industry\nH,household\nS,savings\nB,{kind}\n",
  )

  saved = 1200.0 * F64(300 + passed) / F64(1200 + passed)
  by_hand: List<List<F64>> = [
    [0.0, 1200.0 - saved, saved, 0.0],
    [1200.0, 0.0, 0.0, 0.0],
    [0.0, saved, 0.0, 0.0],
    [0.0, 0.0, 0.0, 0.0],
  ]
  expect is_same(only_ending(economy, lines), :answer(by_hand.flat_map(row => row)))
}

// H buys 40 of A's good, of which A makes only 10. The rest comes from stocks.
test "an industry that's priced out by its own stocks doesn't go on at no output and any price" {
  economy = samples.economy_of(
    ",A,B,H,S\nA,,,40,-30\nB,,,30,60\nH,10,90,,\nS,,,30,\n",
    "account,kind,between_goods\nA,industry,\nB,industry,\nH,household,4\nS,savings,\n",
  )

  expect only_ending(economy, "change productivity(A) by {each(-50, -70, -90)}%") is :stuck(_)
}

// Jobs have to balance the budget, which they no longer need to once it has ended.
test "a government that ends with all its payments fixed leaves one answer, in any number of steps" {
  economy = samples.economy_of(
    ",A,B,L,K,H,G\nA,,,,,50,\nB,,,,,70,\nL,30,15,,,,\nK,10,45,,,,\nH,,,45,55,,20\nG,10,10,,,,\n",
    "{header}\nA,industry,0.5,,,\nB,industry,0.5,,,\nL,labour,,,,\nK,capital,,,,\nH,household,,2,,\nG,government,,,,\n",
  )

  expect only_ending(economy, """
    free jobs(L)
    set tax_rate(*) to 0%
    set transfers(H) to 0
    change productivity(A) by 50%
    """)
    is :answer(_)
}

test "there's no equilibrium if solving would take a rate charged to -100%" {
  // The government pays its VAT to itself, so nothing but the limit stands in the way.
  text = "set duty_scale to 0\nfix saving(Gov)\nfree vat_scale\nset vat_rate(Gov) to"

  // The scale ends at 2.666.
  expect only_ending(samples.small_taxed(), "{text} -37%") is :answer(_)
  expect only_ending(samples.small_taxed(), "{text} -38%") is :stuck(_)
  expect only_ending(samples.small_taxed(), "set saving(Gov) to 0\nfree duty_rate(Farm)")
    is :stuck(_)
}

test "no step jumps a part of the shock at which a rate charged is -100% or lower" {
  // (0.1 - 5.1 * share) * (1 - 0.98 * share) is first -1 when the share is 0.2956.
  both_moved = "set vat_rate(Gov) to -500%\nset vat_scale to 0.02"
  for steps in [1, 2, 10] {
    expect ending(samples.small_taxed(), both_moved, steps) is :stuck(share)
      and share.is_near(0.2956, 1e-4)
  }

  one_free = "set saving(Gov) to 140\nfree vat_scale\nset vat_rate(Gov) to"
  expect only_ending(samples.small_taxed(), "{one_free} -500%") is :stuck(_)
  expect only_ending(samples.small_taxed(), "{one_free} -300%") is :answer(_)
}
