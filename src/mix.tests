fn quote_at(elasticity: F64, prices: [F64]) -> Quote {
  Mix.new([30.0, 10.0], elasticity).quote(prices.map(price => price.ln()))
}

test "with an elasticity of 0, the quantities stay the same" {
  quote = quote_at(0.0, [1.0, 5.0])
  expect quote.log_price.exp().is_near(2.0, 1e-14)
  expect quote.shares[1].is_near(1.25 / 2.0, 1e-14)
}

test "with an elasticity at or near 1, the shares stay the same" {
  quote = quote_at(each(1.0, 1.0 - 1e-14, 1.0 + 1e-14), [1.0, 16.0])
  expect quote.log_price.exp().is_near(2.0, 1e-12)
  expect quote.shares[1].is_near(0.25, 1e-12)
}

test "a part that has priced itself out keeps its digits" {
  expect (quote_at(11.0, [1.0, 100.0]).shares[1] * 3e20).is_near(1.0, 1e-12)
}

test "a part that wasn't bought has no effect, whatever its price" {
  quote = Mix.new([5.0, 0.0], 50.0).quote([0.5, -1000.0])
  expect quote == Quote { log_price: 0.5, shares: [1.0, 0.0] }
}

test "it agrees with the textbook's formulas" (a: u8, b: u8, tenths: u8) {
  prices = [F64(Int(a) + 1) / 50.0, F64(Int(b) + 1) / 50.0]
  elasticity = F64(tenths) / 10.0 + 0.05
  quote = quote_at(elasticity, prices)

  power = 1.0 - elasticity
  price = (0.75 * prices[0].pow(power) + 0.25 * prices[1].pow(power)).pow(1.0 / power)
  expect (quote.log_price.exp() / price).is_near(1.0, 1e-12)
  for part, base_share in [0.75, 0.25] {
    quantity = base_share * (price / prices[part]).pow(elasticity)
    expect (quote.shares[part] * price / prices[part] / quantity).is_near(1.0, 1e-11)
  }
}

test "at any elasticity and any prices, the shares add up to 1 and agree with the price" (
  parts: [(u16, i8); 3],
) {
  elasticity = each(0.0, 0.5, 3.0, 100.0, 9999.0, 1e6, 1e12)
  spending = parts.map(((amount, _)) => F64(Int(amount) + 1))
  log_prices = parts.map(((_, price)) => F64(price) * 5.0)
  quote = Mix.new(spending, elasticity).quote(log_prices)
  expect quote.shares.all(share => share >= 0.0) and quote.shares.sum().is_near(1.0, 1e-12)

  // The price of the whole follows from the share of any one part.
  most = quote.shares.find_max_by(share => share) else panic("there are parts")
  growth = quote.shares[most] / (spending[most] / spending.sum())
  expect quote.log_price.is_near(log_prices[most] - growth.ln() / (1.0 - elasticity), 1e-9)
}
