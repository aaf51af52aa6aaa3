The model reproduces the table. Every market clears after the shock, which took 100 steps.
Amounts are at the table's prices, except income after tax and the trade balance.
Income after tax is in local money, and the trade balance is in foreign money.

Scenario                   before    after          change
  duty_rate(Homes), moved   0.00%  150.00%  +150.00 points

Whole economy             before    after   change
  Real GDP               1,000.0  1,000.0    0.00%
  Household consumption  1,000.0  1,092.3   +9.23%
  Government purchases       0.0      0.0      0.0
  Exports                  500.0    285.7  -42.86%
  Imports                  500.0    378.0  -24.41%
  Trade balance              0.0      0.0      0.0
  Exchange rate            1.000    1.000    0.00%
  Consumer prices          1.000    1.819  +81.86%
  Jobs                   1,000.0  1,000.0    0.00%

Output   before    after  change    price
  Farm  1,000.0  1,000.0   0.00%  +32.29%

Jobs      before    after  change     wage  real wage
  Homes  1,000.0  1,000.0   0.00%  +32.29%    -27.26%

Jobs by employer   before    after  change
  Farm            1,000.0  1,000.0   0.00%

Exports  before  after   change
  Farm    500.0  285.7  -42.86%

Imports by buyer  before  after   change
  Homes            500.0  378.0  -24.41%

Purchasing power   before    after  change  income after tax  cost of living
  Homes           1,000.0  1,039.2  +3.92%           +88.98%         +81.86%

Revenue  before  after  change
  Duty      0.0  311.8  +311.8
