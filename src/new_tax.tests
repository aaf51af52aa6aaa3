// A tax account with no payments, which is there so that a scenario can try a new tax.
import random
import ./accounts { Kind }
import ./calibration { calibrate }
import ./equilibrium { NoAnswer }
import ./made_up { Sketch }
import ./report
import ./results
import ./scenario
import ./stability { is_unstable }

// Every figure but the revenue and the scales, to its last digit, or else why there are none.
fn figures(made: Sketch, text: Str) -> Text {
  experiment = scenario.read(text, calibrate(made.economy()))
  solution = equilibrium.solve(experiment, 3) catch NoAnswer(reason) { return reason.describe() }
  var sections = results.sections(experiment, solution.levels)
  sections[0].rows.retain(row => not row.name.ends_with("_scale, moved"))
  results.introduction(solution.steps)
    + report.as_csv(sections.filter(section => section.title != "Revenue"))
}

test "an account with no payments changes no figure, and nor does its scale" (seed: u32) {
  var rng = random.new(u64(seed) + (4 << 32))
  for made in [made_up.sketch(seed), made_up.passing_on(seed)] {
    if made.of_kind([:government]).is_empty() { continue }
    var widened = made, scales = ""
    choices: List<List<Kind>> = [[:duty], [:vat], [:duty, :vat]]
    for kind in made_up.pick(edit rng, choices) {
      widened = widened.with_account(kind, rng.below(widened.members.size + 1))
      scales.add("set {kind.name}_scale to {made_up.pick(edit rng, [-3.0, 0.0, 1e-9, 50.0])}\n")
    }

    text = made_up.shock(seed, made.economy(), made_up.severe).text
    wanted = figures(made, text)
    expect figures(widened, text) == wanted
    expect figures(widened, text + scales) == wanted
    expect is_unstable(calibrate(widened.economy())) == is_unstable(calibrate(made.economy()))
  }
}

test "nor does it change how a government shrinks or ends" (seed: u32) {
  made = made_up.passing_on(seed)
  widened = made.with_account(:vat, 0).with_account(:duty, 4)
  government = made.members[made.of_kind([:government])[0]].name
  for percent in [-99.9999999, -100.0] {
    var text = "fix consumer_prices\n"
    for measure in ["inflow", "transfers"] { text.add("change {measure}(*) by {percent}%\n") }
    text.add("free inflow({government})\nset tax_rate(*) to 0%\n")
    wanted = figures(made, text)
    expect wanted.starts_with("The model reproduces") and figures(widened, text) == wanted
  }
}
