import ./refusal { Refusal }

fn buyer(elasticities: [(Choice, F64)]) -> Account {
  Account {
    name: "A",
    kind: :industry,
    line: 2,
    elasticities: Map.of_pairs(elasticities),
    workers: none,
  }
}

// Sellers 0 and 1 are factors, 2 and 3 are industries, and 4 is the world.
fn five_purchases() -> Purchases {
  Purchases {
    factors: [Purchase { seller: 0, amount: 30.0 }, Purchase { seller: 1, amount: 10.0 }],
    local_goods: [Purchase { seller: 2, amount: 25.0 }, Purchase { seller: 3, amount: 15.0 }],
    imports: Purchase { seller: 4, amount: 20.0 },
  }
}

// The growth of a mix, from that of its two parts. This is the production function itself, which
// the code never uses.
fn made_from(first_share: F64, first: F64, second: F64, elasticity: F64) -> F64 {
  power = (elasticity - 1.0) / elasticity
  (first_share * first.pow(power) + (1.0 - first_share) * second.pow(power)).pow(1.0 / power)
}

test "at any prices, what's bought makes the quantity that was wanted" (steps: [u8; 5]) {
  basket = Basket.new(
    buyer([(:between_factors, 0.5), (:between_goods, 0.25), (:local_or_imported, 3.0)]),
    five_purchases(),
  )

  prices = steps.map(step => F64(Int(step) + 20) / 100.0)
  var paid = [0.0; 5]
  price = basket.buy(
    200.0,
    prices.map(each => each.ln()),
    prices[4].ln(),
    Rates {},
    (seller, amount) => { paid[seller] += amount },
  )

  base = [30.0, 10.0, 25.0, 15.0, 20.0]
  growth = List.filled_by(5, seller => paid[seller] / prices[seller] / base[seller])
  local = made_from(25.0 / 40.0, growth[2], growth[3], 0.25)
  expect made_from(30.0 / 40.0, growth[0], growth[1], 0.5).is_near(2.0, 1e-12)
  expect made_from(40.0 / 60.0, local, growth[4], 3.0).is_near(2.0, 1e-12)
  expect paid.sum().is_near(200.0 * price, 1e-10)

  // It's the cheapest way only if the quantities answer to the prices by the elasticity.
  expect (growth[0] / growth[1]).is_near((prices[1] / prices[0]).pow(0.5), 1e-12)
  expect (growth[2] / growth[3]).is_near((prices[3] / prices[2]).pow(0.25), 1e-12)
  local_price = (paid[2] + paid[3]) / (40.0 * local)
  expect (local / growth[4] / (prices[4] / local_price).pow(3.0)).is_near(1.0, 1e-12)
}

test "an elasticity is needed only where there's a choice" {
  expect Basket.new(
    buyer([(:between_factors, 1.0), (:between_goods, 1.0)]),
    five_purchases(),
  ) fails Refusal { line: some(2), .. }

  only_imports = Basket.new(buyer([]), Purchases { imports: Purchase { seller: 0, amount: 5.0 } })
  var paid = 0.0
  _ = only_imports.buy(5.0, [0.0], (3.0).ln(), Rates {}, (_, amount) => { paid += amount })
  expect paid.is_near(15.0, 1e-13)
}

// Duty is 25% and goes to account 5. VAT is 20% and goes to account 6.
fn taxed_basket() -> Basket {
  Basket.new(
    buyer([(:between_factors, 0.5), (:between_goods, 0.25), (:local_or_imported, 3.0)]),
    Purchases {
      ..five_purchases(),
      duty: Purchase { seller: 5, amount: 5.0 },
      vat: Purchase { seller: 6, amount: 13.0 },
    },
  )
}

test "duty is on imports and VAT on goods with duty, and the buyer chooses by prices with duty" {
  rates = Rates { duty: each(-0.9, 0.0, 0.25, 3.0), vat: each(-0.9, 0.0, 0.2, 3.0) }
  var paid = [0.0; 7]
  price =
    taxed_basket().buy(118.0, [0.0; 7], 0.0, rates, (seller, amount) => { paid[seller] += amount })

  expect paid[5].is_near(rates.duty * paid[4], 1e-12)
  expect paid[6].is_near(rates.vat * paid[2..6].sum(), 1e-12)
  expect paid[0].is_near(30.0, 1e-12) and paid[1].is_near(10.0, 1e-12)
  expect paid.sum().is_near(118.0 * price, 1e-12)

  (local, imported) = ((paid[2] + paid[3]) / 40.0, paid[4] / 20.0)
  expect made_from(40.0 / 65.0, local, imported, 3.0).is_near(1.0, 1e-12)
  expect (local / imported / ((1.0 + rates.duty) / 1.25).pow(3.0)).is_near(1.0, 1e-12)
}
