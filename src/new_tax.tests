// A tax account with no payments, which is there so that a scenario can try a new tax.
import ./accounts { Kind }
import ./calibration { calibrate }
import ./equilibrium
import ./made_up { Sketch }
import ./no_answer { NoAnswer }
import ./report
import ./results
import ./samples
import ./scenario
import ./stability { is_unstable }

// Every figure but the revenue and the scales, to its last digit, or else why there are none.
fn figures(made: Sketch, text: Str) -> Text {
  experiment = scenario.read(text, calibrate(made.economy()))
  solution = equilibrium.solve(experiment, 3) catch NoAnswer(reason) { return reason.describe() }

  var sections = results.sections(experiment, solution.levels)
  sections[0].rows.retain(row => not row.name.ends_with("_scale, moved"))
  results.introduction(experiment.fitted.model.economy, solution.steps)
    + report.as_csv(sections.filter(section => section.title != "Revenue"))
}

test "an account with no payments changes no figure, and nor does its scale" (seed: u32) {
  var rng = made_up.rng_for(seed, :variation)
  for made in [made_up.sketch(seed), made_up.passing_on(seed)] {
    if made.of_kind([:government]).is_empty() { continue }
    var widened = made, scales = ""
    choices: List<List<Kind>> = [[:duty], [:vat], [:duty, :vat]]
    for kind in made_up.pick(edit rng, choices) {
      widened = widened.with_account(kind, rng.below(widened.members.size + 1))
      scales.add("set {kind.name}_scale to {made_up.pick(edit rng, [-3.0, 0.0, 1e-9, 50.0])}\n")
    }

    text = made_up.shock(seed, made.economy(), made_up.severe).text
    wanted = figures(made, text)
    expect figures(widened, text) == wanted
    expect figures(widened, text + scales) == wanted
    expect is_unstable(calibrate(widened.economy())) == is_unstable(calibrate(made.economy()))
  }
}

test "nor does it change how a government shrinks or ends" (seed: u32) {
  made = made_up.passing_on(seed)
  widened = made.with_account(:vat, 0).with_account(:duty, 4)
  government = made.members[made.of_kind([:government])[0]].name
  for percent in [-99.9999999, -100.0] {
    var text = "fix consumer_prices\n"
    for measure in ["inflow", "transfers"] { text.add("change {measure}(*) by {percent}%\n") }
    text.add("free inflow({government})\nset tax_rate(*) to 0%\n")
    wanted = figures(made, text)
    expect wanted.starts_with("The model reproduces") and figures(widened, text) == wanted
  }
}

// H buys 1,000 of A's good, and gets its income tax of 200 back.
fn level_with_new_vat(text: Str, name: Str, steps: Int) -> F64 {
  economy = samples.economy_of(
    ",A,H,G,V\nA,,1000,,\nH,1000,,200,\nG,,200,,\nV,,,,\n",
    "account,kind\nA,industry\nH,household\nG,government\nV,vat\n",
  )

  experiment = scenario.read(text, calibrate(economy))
  at = experiment.fitted.model.quantities.all.find_where(each => each.name == name)
    else panic("it's a quantity")
  equilibrium.solve(experiment, steps).levels[at]
}

test "a new tax's rate can be solved for, and so can its scale once it has a rate" {
  // Consumer prices are fixed, so H's 1,000 has to be 800 for the good and 200 in VAT.
  (text, steps) = ("set tax_rate(H) to 0%\nfix transfers(H)", each(1, 10))
  expect level_with_new_vat("{text}\nfree vat_rate(H)", "vat_rate(H)", steps).is_near(0.25, 1e-12)

  scaled = "{text}\nfree vat_scale"
  scale = level_with_new_vat("{scaled}\nset vat_rate(*) to 10%", "vat_scale", steps)
  expect scale.is_near(2.5, 1e-12)
  expect level_with_new_vat(scaled, "vat_scale", steps) fails :undetermined("vat_scale")
}
