import ./samples

// The accounts are A, B and C. Each of `kinds` may go on to give a number of workers.
fn three(kinds: [Str], rows: Str) -> Economy {
  var text = "account,between_factors,between_goods,local_or_imported,kind,workers\n"
  for at, name in ["A", "B", "C"] {
    text.add("{name},1,1,1,{kinds[at]}{if kinds[at].has(',') { "" } else { "," }}\n")
  }

  samples.economy_of(",A,B,C\n{rows}", text)
}

fn refusal_of(kinds: [Str], rows: Str) -> Text {
  _ = three(kinds, rows) catch refusal { return refusal.message }
  "accepted"
}

test "an industry's column is its basket and its tax" {
  farming = samples.fiji().actors[0]
  basket = farming.basket else panic("it buys")
  expect basket.base.factors.map(each => each.amount) == [520.0, 50.0, 360.0, 230.0]
  expect basket.base.local_goods.map(each => each.seller) == [0, 1, 4, 5]
  expect basket.base.imports?.amount == 170.0
  expect farming.flows == [Flow { payee: 14, rule: :sales_tax, amount: -30.0 }]
  expect farming.total == 1630.0
}

test "a household that an industry pays sells its own work, and a tax of zero is kept" {
  found = three(["industry", "household", "government"], "A,,8,2\nB,8,,\nC,2,,\n")
  expect found.actors.map(actor => actor.sells_work()) == [false, true, false]
  expect found.actors[1].flows == [Flow { payee: 2, rule: :income_tax, amount: 0.0 }]
}

test "negative investment in a good is a sale from stocks" {
  found = samples.economy_of(
    ",A,B,C,D\nA,,,8,-1\nB,,,,3\nC,7,3,,\nD,,,2,\n",
    "account,kind\nA,industry\nB,industry\nC,household\nD,savings\n",
  )
  expect found.actors[3].flows == [Flow { payee: 0, rule: :from_stocks, amount: -1.0 }]
}

test "a table that the model can't explain is refused" {
  circle = "A,,,5\nB,5,,\nC,,5,\n"
  expect refusal_of(["industry", "labour", "household"], circle) == "accepted"
  expect refusal_of(["industry", "savings", "household"], circle)
    == "A pays B 5, but the model has no payment from industry to savings"
  expect refusal_of(["industry", "labour", "world"], circle)
    == "at least one account has to be a household"
  expect refusal_of(["industry", "labour", "household"], "A,,,-5\nB,-5,,\nC,,-5,\n")
    == "A pays B -5, but a purchase can't be negative"
  expect refusal_of(["household", "government", "world"], circle)
    == "A buys nothing, which no household account can do"
  expect refusal_of(["industry", "household", "world"], "A,,5,\nB,5,,\nC,,,\n")
    == "C pays and receives nothing. Take it out of both files"
  expect refusal_of(["industry", "household", "government"], "A,,,\nB,5,,\nC,-5,5,\n")
    == "A has to receive more than zero in all"
  expect refusal_of(["industry", "labour,9", "household"], "A,,,8\nB,5,,\nC,3,5,\n")
    == "C needs workers, since B has them"
}

fn is_allowed(payer: Kind, payee: Kind, amount: Int) -> Bool {
  one = Account { name: "A", kind: payer, line: 2, elasticities: Map(), workers: none }
  _ = checked_role(one, Account { ..one, kind: payee }, amount) catch _ { return false }
  true
}

test "each kind of account may make just the payments that the model has a rule for" {
  // The payees are in the same order as the payers.
  for (payer, signs) in [
    (Kind.industry, "plus plus plus plus any  none plus any  any"),
    (Kind.labour, "none any  any  any  any  any  any  none none"),
    (Kind.capital, "none any  any  any  any  any  any  none none"),
    (Kind.household, "plus plus plus any  any  any  plus any  any"),
    (Kind.government, "plus plus plus any  none any  plus any  any"),
    (Kind.savings, "any  plus plus none none none plus any  any"),
    (Kind.world, "plus any  any  any  any  any  none none none"),
    (Kind.duty, "none none none none any  none none none none"),
    (Kind.vat, "none none none none any  none none none none"),
  ] {
    for at, sign in signs.words().list() {
      allowed = [0, 1, -1].map(amount => is_allowed(payer, Kind.all[at], amount))
      expect allowed == [true, sign != "none", sign == "any"]
    }
  }
}

test "an industry and savings have to buy something, but a government needn't" {
  expect refusal_of(["industry", "government", "household"], "A,,,5\nB,5,,\nC,,5,\n")
    == "A buys nothing, which no industry account can do"
  expect refusal_of(["industry", "household", "savings"], "A,,5,-1\nB,4,,\nC,,-1,\n")
    == "C buys nothing, which no savings account can do"
  expect refusal_of(["industry", "household", "government"], "A,,5,\nB,4,,1\nC,1,,\n") == "accepted"
}

test "a household has to have something left after tax" {
  expect samples.economy_of(
    ",A,B,C,D\nA,,1,3,1\nB,5,,,\nC,,5,,\nD,,-1,2,\n",
    "account,kind\nA,industry\nB,household\nC,government\nD,savings\n",
  ) fails Refusal { line: some(3), message: "B has no income left after tax" }
}

test "a tax account needs a government, but may have no payments" {
  kind = each("duty", "vat")
  expect refusal_of(["industry", "household", kind], "A,,5,\nB,5,,\nC,,,\n")
    == "C needs a government account, to pass its receipts to"
  expect samples.economy_of(
    ",A,H,G,T\nA,,5,,\nH,5,,1,\nG,,1,,\nT,,,,\n",
    "account,kind\nA,industry\nH,household\nG,government\nT,{kind}\n",
  ) succeeds
}

// A only hires. H buys 50 from A and imports 50, and gets its taxes back from the government.
fn taxed(duty: Int, vat: Int, vat_from_a: Int = 0) -> Text {
  _ = samples.economy_of(
    """
      ,A,H,G,W,D,V
      A,,50,,50,,
      H,{100 - vat_from_a},,{duty + vat + vat_from_a},,,
      G,,,,,{duty},{vat + vat_from_a}
      W,,50,,,,
      D,,{duty},,,,
      V,{vat_from_a},{vat},,,,
      """,
    "account,kind,local_or_imported\nA,industry,\nH,household,1\nG,government,\nW,world,\nD,duty,\nV,vat,\n",
  ) catch refusal {
    return refusal.message
  }

  "accepted"
}

test "a tax needs something to charge it on, and a rate above -100%" {
  expect taxed(500, 5000) == "accepted" and taxed(-49, -50) == "accepted"
  expect taxed(5, 5, 3) == "A pays 3 in VAT, but buys nothing to charge it on"
  expect taxed(5, 5, -3) == "A pays -3 in VAT, but buys nothing to charge it on"
  expect taxed(-50, 0) == "H pays -50 in duty on 50, but the rate has to be above -100%"
  expect taxed(-20, -80) == "H pays -80 in VAT on 80, but the rate has to be above -100%"
}
