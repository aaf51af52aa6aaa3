The model reproduces the table. Every market clears after the shock, which took 10 steps.
Amounts are at the table's prices, except income after tax and the trade balance.

Scenario                      before  after   change
  productivity(Farms), moved   1.000  0.850  -15.00%

Whole economy             before    after  change
  Real GDP               1,000.0    921.7  -7.83%
  Household consumption  1,000.0    921.7  -7.83%
  Consumer prices          1.000    1.000   0.00%
  Jobs                   1,000.0  1,000.0   0.00%

Output   before  after   change   price
  Farms   500.0  443.6  -11.28%  +8.27%
  Shops   600.0  573.7   -4.38%  -5.26%

Jobs     before    after  change    wage  real wage
  Work  1,000.0  1,000.0   0.00%  -7.97%     -7.97%

Jobs by employer  before  after  change
  Farms            500.0  521.9  +4.38%
  Shops            500.0  478.1  -4.38%

Purchasing power  before  after  change  income after tax  cost of living
  +65 households   300.0  274.7  -8.42%            -7.97%          +0.49%
  -65 households   800.0  737.8  -7.77%            -7.97%          -0.21%
