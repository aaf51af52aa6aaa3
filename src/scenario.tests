import ./calibration { calibrate }
import ./made_up
import ./samples
import ./solving { position_of }

fn target(text: Str, name: Str) -> F64? {
  found = read(text, calibrate(samples.fiji()))
  found.targets[position_of(found.fitted.model, name)]
}

fn refusal_of(text: Str) -> Text { refusal_by(calibrate(samples.fiji()), text) }

fn refusal_by(fitted: Calibrated, text: Str) -> Text {
  _ = read(text, fitted) catch refusal { return refusal.in_file("s") }
  "accepted"
}

test "each action gives its target" {
  expect target("", "demand(Tourism)") == 3000.0
  expect target("", "price(Tourism)") is none
  expect target("change demand(Tourism) by -25%", "demand(Tourism)") == 2250.0
  expect target("change tax_rate(Hotels) by 50 points", "tax_rate(Hotels)") == 190.0 / 1960.0 + 0.5
  expect target("set tax_rate(Hotels) to -25%", "tax_rate(Hotels)") == -0.25
  expect target("set inflow(Savings) to -5", "inflow(Savings)") == -5.0
  expect target("fix real_wage(*)\nfree jobs(*)", "real_wage(Skilled)") == 1.0
  expect target("fix real_wage(*)\nfree jobs(*)", "jobs(Skilled)") is none
}

test "a line can make an exception to a wildcard, or move what was fixed" {
  text = "change inflow(*) by 50%\nfix inflow(Rural)"
  expect target(text, "inflow(Savings)") == 690.0 and target(text, "inflow(Rural)") == 330.0
  expect target("fix exchange_rate\nset exchange_rate to 2", "exchange_rate") == 2.0
}

test "too many or too few are rejected with the count" {
  expect refusal_of("fix real_wage(*)\nchange output(Farming) by 5%\nfree jobs(Skilled)") == """
    s: the scenario fixes 57 quantities, but the model needs 55 fixed. That's 2 too many
      it fixes output(Farming)
      it fixes real_wage(Unskilled)
      it fixes real_wage(Skilled)
      it frees jobs(Skilled)
    """
  expect refusal_of("free exchange_rate") == """
    s: the scenario fixes 54 quantities, but the model needs 55 fixed. That's 1 too few
      it frees exchange_rate
    """
}

test "each mistake is named" {
  (text, start) = each(
    ("free exchange_rate\nfix output(Farming)", "s: the scenario fixes no price"),
    (
      "fix wage(Skiled)",
      "s:1: this model has no wage(Skiled). It has wage(Unskilled), wage(Skilled)",
    ),
    ("fix wages(*)", "s:1: this model has no wages(*). The quantities command"),
    ("change tax_rate(Hotels) by 5%", "s:1: tax_rate(Hotels) is a rate"),
    ("set tax_rate(Hotels) to 5", "s:1: tax_rate(Hotels) is a rate"),
    ("set exchange_rate to 5%", "s:1: exchange_rate isn't a rate"),
    ("change exchange_rate by 5 points", "s:1: exchange_rate isn't a rate"),
    ("change inflow(Land) by 5%", "s:1: inflow(Land) is zero"),
    ("change demand(Tourism) by 1e308%", "s:1: that's too large"),
    ("set saving_rate(Rural) to 100%", "s:1: saving_rate(Rural) has to stay below 100%"),
    ("change demand(Tourism) by -100%", "s:1: demand(Tourism) has to stay above zero"),
    (
      "set jobs(Skilled) to 9\nfree jobs(Skilled)",
      "s:2: line 1 has already dealt with jobs(Skilled)",
    ),
    ("set jobs(Skilled) to 9\nchange jobs(*) by 1%", "s:2: line 1 has already dealt with"),
    ("fix jobs(Skilled)\nchange jobs(*) by 1%", "s:2: line 1 has already dealt with"),
    ("change jobs(*) by 1%\nchange jobs(*) by 2%", "s:2: line 1 has already dealt with"),
    ("set jobs(Skilled) to 9\nfix jobs(Skilled)", "s:2: line 1 has already dealt with"),
    ("fix jobs(Skilled)\nfree jobs(Skilled)", "s:2: line 1 has already dealt with"),
  )

  expect refusal_of(text).starts_with(start)
}

test "in any economy the default is the right count, and any other is rejected with its own" (
  seed: u32,
  switched: List<u8>,
) {
  fitted = calibrate(made_up.sketch(seed).economy())
  all = fitted.model.quantities.all
  expect read("", fitted) succeeds

  needed = all.count(each => each.is_fixed_by_default)
  var text = "", fixed = needed
  for at in Set.of(switched.map(number => Int(number) % all.size)) {
    text.add("{if all[at].is_fixed_by_default { "free" } else { "fix" }} {all[at].name}\n")
    fixed += if all[at].is_fixed_by_default { -1 } else { 1 }
  }

  message = refusal_by(fitted, text)
  if fixed == needed {
    expect message == "accepted" or message.starts_with("s: the scenario fixes no price")
  } else {
    gap = if fixed > needed { "{fixed - needed} too many" } else { "{needed - fixed} too few" }
    expect message.starts_with(
      "s: the scenario fixes {fixed} quantities, but the model needs {needed} fixed. That's {gap}\n"
    )
  }
}

test "a line that names two quantities isn't taken for a wildcard" {
  expect refusal_of("change demand(Tourism), import_price(*) by -20%")
    .starts_with("s:1: this model has no demand(Tourism), import_price(*).")
}

const pieces: List<Text> = [
  "jobs", "(Tourism)", "(Torism)", "(*)", "(", ")", "*", " ", ",", "#", "",
]

test "a line moves just the quantities that it names, or is refused" {
  fitted = calibrate(samples.fiji())
  all = fitted.model.quantities.all
  first = each(pieces)
  for words in pieces.flat_map(second => pieces.map(third => "demand{first}{second}{third}")) {
    named = all.filter(quantity => {
      words.trim() == quantity.name or words.trim() == "{quantity.key.measure.name}(*)"
    })

    found = read("change {words} by 1%", fitted) catch _ {
      expect named.is_empty()
      continue
    }

    for at, quantity in all {
      is_moved = found.targets[at] is some(level) and level != quantity.base
      expect is_moved == named.any(other => other.name == quantity.name)
    }
  }
}

test "a wildcard covers every account, whatever the accounts are called" {
  name = each("*", "**", "(*)", "A(*)", "A (*", "*) (*")
  economy = samples.economy_of(
    ",{name},B,H\n{name},,,4\nB,,,5\nH,4,5,\n",
    "account,kind,between_goods\n{name},industry,\nB,industry,\nH,household,1\n",
  ) catch refusal {
    expect name == "*" and refusal.message.contains("every account")
    return
  }

  found = read("set productivity(*) to 2", calibrate(economy))
  expect found.targets.count(level => level == 2.0) == 2
}

test "duty and VAT may be at any rate and scale, so long as the rate charged is above -100%" {
  taxed = calibrate(samples.small_taxed())
  for text in [
    "set duty_rate(Homes) to 100%\nchange vat_rate(*) by 900 points",
    "set vat_scale to -9.99\nset duty_rate(Farm) to -99.999%",
    "set vat_rate(Homes) to -150%\nset vat_scale to 0.5",
    "set vat_rate(Homes) to -150%\nfree vat_scale\nfix saving(Gov)",
  ] {
    expect refusal_by(taxed, text) == "accepted"
  }

  for (text, charge) in [
    ("set duty_rate(Saving) to -100%", "Saving duty at -100.00%"),
    ("change duty_rate(Saving) by -105 points", "Saving duty at -100.00%"),
    ("set duty_rate(Farm) to 49%\nset duty_scale to {-1.0 / 0.49}", "Farm duty at -100.00%"),
    ("set duty_scale to -4", "Hotel duty at -100.00%"),
    ("set vat_scale to -2\nset vat_rate(Gov) to 70%", "Gov VAT at -140.00%"),
  ] {
    expect refusal_by(taxed, text).starts_with("s: the scenario charges {charge}, but")
  }

  expect refusal_by(taxed, "set tax_rate(Homes) to 100%").ends_with("has to stay below 100%")
  expect refusal_by(taxed, "set duty_rate(Gov) to 1%").contains("this model has no duty_rate(Gov)")
  expect refusal_of("set vat_scale to 2").contains("this model has no vat_scale")
}
