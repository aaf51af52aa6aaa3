// A tax account with no payments, which is there so that a scenario can try a new tax.
import ./accounts { Kind }
import ./calibration { calibrate }
import ./economy { Economy }
import ./made_up { Sketch }
import ./no_answer { NoAnswer }
import ./report
import ./results
import ./samples
import ./solving { outcome }
import ./stability { is_unstable }

// Every figure but the revenue and the scales, to its last digit, or else why there are none.
fn figures(made: Sketch, text: Str) -> Text {
  found = outcome(made.economy(), text, 3) catch NoAnswer(reason) { return reason.describe() }
  var sections = found.sections()
  sections[0].rows.retain(row => not row.name.ends_with("_scale, moved"))
  results.introduction(found.model().economy, found.steps)
    + report.as_csv(sections.filter(section => section.title != "Revenue"))
}

test "an account with no payments changes no figure, and nor does its scale" (seed: u32) {
  var rng = made_up.rng_for(seed, :variation)
  for made in [made_up.sketch(seed), made_up.passing_on(seed)] {
    if made.of_kind([:government]).is_empty() { continue }
    var widened = made, scales = ""
    choices: List<List<Kind>> = [[:duty], [:vat], [:duty, :vat]]
    for kind in made_up.pick(edit rng, choices) {
      widened = widened.with_account(kind, rng.below(widened.members.size + 1))
      scales.add("set {kind.name}_scale to {made_up.pick(edit rng, [-3.0, 0.0, 1e-9, 50.0])}\n")
    }

    text = made_up.shock(seed, made.economy(), made_up.severe).text
    wanted = figures(made, text)
    expect figures(widened, text) == wanted
    expect figures(widened, text + scales) == wanted
    expect is_unstable(calibrate(widened.economy())) == is_unstable(calibrate(made.economy()))
  }
}

test "nor does it change how a government shrinks or ends" (seed: u32) {
  made = made_up.passing_on(seed)
  widened = made.with_account(:vat, 0).with_account(:duty, 4)
  government = made.members[made.of_kind([:government])[0]].name
  for percent in [-99.9999999, -100.0] {
    var text = "fix consumer_prices\n"
    for measure in ["inflow", "transfers"] { text.add("change {measure}(*) by {percent}%\n") }
    text.add("free inflow({government})\nset tax_rate(*) to 0%\n")
    wanted = figures(made, text)
    expect wanted.starts_with("The model reproduces") and figures(widened, text) == wanted
  }
}

// H buys 1,000 of A's good, and gets its income tax of 200 back.
fn without_vat_yet() -> Economy {
  samples.economy_of(
    ",A,H,G,V\nA,,1000,,\nH,1000,,200,\nG,,200,,\nV,,,,\n",
    "account,kind\nA,industry\nH,household\nG,government\nV,vat\n",
  )
}

test "a new tax's rate can be solved for, and so can its scale once it has a rate" {
  // Consumer prices are fixed, so H's 1,000 has to be 800 for the good and 200 in VAT.
  (text, steps) = ("set tax_rate(H) to 0%\nfix transfers(H)", each(1, 10))
  by_rate = outcome(without_vat_yet(), "{text}\nfree vat_rate(H)", steps)
  expect by_rate.level("vat_rate(H)").is_near(0.25, 1e-12)

  scaled = "{text}\nfree vat_scale"
  by_scale = outcome(without_vat_yet(), "{scaled}\nset vat_rate(*) to 10%", steps)
  expect by_scale.level("vat_scale").is_near(2.5, 1e-12)
  expect outcome(without_vat_yet(), scaled, steps) fails :undetermined("vat_scale")
}
