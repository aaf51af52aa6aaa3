// A buyer's choice among things that substitute for each other with a constant elasticity (CES).
//
// Prices are 1 in the base year, and are passed as logarithms.

pub type Mix { elasticity: F64, base_shares: List<F64> }

// The cheapest way to buy one unit of a mix: what it costs, and each part's share of that.
pub data Quote { log_price: F64, shares: List<F64> }

// Fits the mix to what was spent on each part in the base year. A part that wasn't bought then is
// never bought.
pub fn Mix.new(spending: [F64], elasticity: F64) -> Mix {
  total = spending.sum()
  Mix { elasticity, base_shares: spending.map(part => if part > 0.0 { part / total } else { 0.0 }) }
}

// The textbook price is (sum of share * price^power)^(1 / power). That loses every digit as the
// elasticity nears 1, and overflows when it's large. So this measures each price from the one whose
// share grows the most, and works out how far the sum then falls short of 1.
pub fn Mix.quote(self, log_prices: [F64]) -> Quote {
  require log_prices.size == @base_shares.size

  power = 1.0 - @elasticity
  if power == 0.0 {
    var mean = 0.0
    for part, share in @base_shares { mean += share * log_prices[part] }
    return Quote { log_price: mean, shares: @base_shares }
  }

  leader = @leading_price(log_prices, power)
    else return Quote { log_price: 0.0, shares: @base_shares }
  var shares = copy @base_shares, total = 0.0, shortfall = 0.0
  for part in 0..shares.size {
    if shares[part] == 0.0 { continue }
    exponent = power * (log_prices[part] - leader)
    growth = exponent.expm1()
    shortfall -= shares[part] * growth

    // 1 + growth saves a call, but has too few digits when it's near zero.
    shares[part] *= if growth > -0.5 { 1.0 + growth } else { exponent.exp() }
    total += shares[part]
  }

  for edit share in shares { share /= total }
  log_total = if shortfall < 0.5 { (-shortfall).log1p() } else { total.ln() }
  Quote { log_price: leader + log_total / power, shares }
}

// The price that has the largest power, or none if nothing was bought.
fn Mix.leading_price(self, log_prices: [F64], power: F64) -> F64? {
  var leader: F64? = none
  for part, share in @base_shares {
    if share == 0.0 { continue }
    if leader is some(best) and power * log_prices[part] <= power * best { continue }
    leader = log_prices[part]
  }

  leader
}
