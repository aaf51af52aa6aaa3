import ./samples

fn free_names(economy: Economy) -> List<Text> {
  Quantities.new(economy).all.filter(each => not each.is_fixed_by_default).map(each => each.name)
}

test "base levels come from the table" {
  all = Quantities.new(samples.fiji()).all
  (name, base) = each(
    ("output(Farming)", 1630.0),
    ("demand(Tourism)", 3000.0),
    ("jobs(Skilled)", 105_000.0),
    ("stock(Land)", 280.0),
    ("tax_rate(Farming)", -30.0 / 1630.0),
    ("saving_rate(Rural)", 240.0 / 1960.0),
    ("purchases(Government)", 1870.0),
    ("transfers(Rural)", 130.0),
    ("inflow(Savings)", 460.0),
    ("inflow(Skilled)", 0.0),
  )

  expect all.filter(quantity => quantity.name == name).map(quantity => quantity.base) == [base]
}

test "the exchange rate anchors prices, and the government's saving gives" {
  free = free_names(samples.fiji())
  expect free.has("consumer_prices") and not free.has("exchange_rate")
  expect free.has("saving(Government)") and not free.has("purchases(Government)")
}

test "with no world or savings, consumer prices are the anchor, and purchases or transfers give" {
  kinds = "account,kind\nA,industry\nB,household\nG,government\n"
  common = "price(A) output(A) income(B) wage(B) real_wage(B) purchases(B)"
  expect free_names(samples.economy_of(",A,B,G\nA,,8,2\nB,8,,\nG,2,,\n", kinds)).join(" ")
    == "{common} purchases(G)"
  expect free_names(samples.economy_of(",A,B,G\nA,,10,\nB,8,,2\nG,2,,\n", kinds)).join(" ")
    == "{common} transfers(B)"
}

test "the transfer that gives is the largest" {
  free = free_names(
    samples.economy_of(
      ",A,B,C,D,G\nA,,9,10,9,\nB,8,,,,1\nC,8,,,,2\nD,8,,,,1\nG,4,,,,\n",
      "account,kind,between_factors\nA,industry,1\nB,household,\nC,household,\nD,household,\nG,government,\n",
    )
  )

  expect free.filter(name => name.starts_with("transfers")) == ["transfers(C)"]
}
