// A buyer's choice among things that substitute for each other with a constant elasticity (CES).
//
// Prices are 1 in the base year, and are passed as logarithms.

pub type Mix { elasticity: F64, base_shares: List<F64> }

// The cheapest way to buy one unit of a mix: what it costs, and each part's share of that.
pub data Quote { log_price: F64, shares: List<F64> }

// Fits the mix to what was spent on each part in the base year. A part that wasn't bought then is
// never bought.
pub fn Mix.new(spending: [F64], elasticity: F64) -> Mix {
  total = spending.sum()
  Mix { elasticity, base_shares: spending.map(part => if part > 0.0 { part / total } else { 0.0 }) }
}

// The textbook price is (sum of share * price^power)^(1 / power). That loses every digit as the
// elasticity nears 1, so this works out how far the price is from the geometric mean instead.
pub fn Mix.quote(self, log_prices: [F64]) -> Quote {
  require log_prices.size == @base_shares.size

  var mean = 0.0
  for part, share in @base_shares { mean += share * log_prices[part] }

  power = 1.0 - @elasticity
  if power == 0.0 { return Quote { log_price: mean, shares: @base_shares } }

  var shares = copy @base_shares, excess = 0.0
  for part in 0..shares.size {
    if shares[part] == 0.0 { continue }
    exponent = power * (log_prices[part] - mean)
    growth = exponent.expm1()
    excess += shares[part] * growth

    // 1 + growth saves a call, but has too few digits when it's near zero.
    shares[part] *= if growth > -0.5 { 1.0 + growth } else { exponent.exp() }
  }

  for edit share in shares { share /= 1.0 + excess }
  Quote { log_price: mean + excess.log1p() / power, shares }
}
