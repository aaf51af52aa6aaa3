import ./samples

// The example's payment from one account to another, with one quantity multiplied by `factor`.
fn payment(payer: Str, payee: Str, changed: Str, factor: F64) -> F64 {
  fiji = Model.new(samples.fiji())
  levels =
    fiji.quantities.all.map(each => each.base * if each.name == changed { factor } else { 1.0 })
  names = fiji.economy.names()
  row = fiji.ledger(levels).cells[names.find(payee) else panic("it's an account")]
  row[names.find(payer) else panic("it's an account")]
}

test "each payment follows its rule" {
  (payer, payee, changed, expected) = each(
    ("World", "Farming", "price(Farming)", 520.0),
    ("World", "Farming", "exports(Farming)", 520.0),
    ("World", "Rural", "exchange_rate", 660.0),
    ("World", "Rural", "consumer_prices", 330.0),
    ("Capital", "World", "income(Capital)", 1120.0),
    ("Hotels", "Government", "output(Hotels)", 380.0),
    ("Hotels", "Government", "productivity(Hotels)", 190.0),
    ("Hotels", "Skilled", "output(Hotels)", 340.0),
    ("Hotels", "Skilled", "productivity(Hotels)", 85.0),
    ("Rural", "Government", "income(Rural)", 140.0),
    ("Rural", "Savings", "tax_rate(Rural)", 240.0 * 1890.0 / 1960.0),
    ("Urban poor", "Rural", "tax_rate(Urban poor)", 30.0 * 1670.0 / 1780.0),
    ("Rural", "Farming", "purchases(Rural)", 580.0),
    ("Government", "Rural", "consumer_prices", 260.0),
    ("Government", "Savings", "consumer_prices", 580.0),
  )

  expect payment(payer, payee, changed, 2.0).is_near(expected, 1e-10)
}

test "the exchange rate and a buyer's import price both make its imports dearer" {
  by_rate = payment("Rural", "World", "exchange_rate", 2.0)
  expect by_rate == payment("Rural", "World", "import_price(Rural)", 2.0)

  // Rural spends 390 of 1,720 on imports, and substitutes with an elasticity of 1.5.
  basket_price = ((1330.0 + 390.0 * (2.0).pow(-0.5)) / 1720.0).pow(-2.0)
  expect by_rate.is_near(2.0 * 390.0 * (basket_price / 2.0).pow(1.5), 1e-10)
}
