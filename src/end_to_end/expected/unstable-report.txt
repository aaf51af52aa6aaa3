The model reproduces the table. Every market clears after the shock, which took 100 steps.
Amounts are at the table's prices, except income after tax and the trade balance.
Income after tax is in local money, and the trade balance is in foreign money.

Scenario               before  after   change
  demand(Farm), moved   500.0  400.0  -20.00%

Whole economy             before    after   change
  Real GDP               1,000.0  1,000.0    0.00%
  Household consumption  1,000.0  1,200.0  +20.00%
  Exports                  500.0    400.0  -20.00%
  Imports                  500.0    600.0  +20.00%
  Trade balance              0.0      0.0      0.0
  Exchange rate            1.000    1.000    0.00%
  Consumer prices          1.000    1.250  +25.00%
  Jobs                   1,000.0  1,000.0    0.00%

Output   before    after  change    price
  Farm  1,000.0  1,000.0   0.00%  +50.00%

Jobs      before    after  change     wage  real wage
  Homes  1,000.0  1,000.0   0.00%  +50.00%    +20.00%

Jobs by employer   before    after  change
  Farm            1,000.0  1,000.0   0.00%

Exports  before  after   change
  Farm    500.0  400.0  -20.00%

Imports by buyer  before  after   change
  Homes            500.0  600.0  +20.00%

Purchasing power   before    after   change  income after tax  cost of living
  Homes           1,000.0  1,200.0  +20.00%           +50.00%         +25.00%
