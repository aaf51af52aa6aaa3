The model reproduces the table. Every market clears after the shock, which took 10 steps.
Amounts are at the table's prices, except income after tax and the trade balance.
Income after tax is in local money, and the trade balance is in foreign money.

Scenario                      before  after   change
  import_price(Homes), moved   1.000  1.050   +5.00%
  exports(Hotels), moved       700.0  560.0  -20.00%
  demand(Hotels), freed        700.0  498.8  -28.75%

Whole economy             before    after   change
  Real GDP               1,490.0  1,484.1   -0.39%
  Household consumption  1,300.0  1,214.0   -6.62%
  Government purchases     250.0    245.6   -1.75%
  Exports                  900.0    828.9   -7.90%
  Imports                  960.0    804.4  -16.21%
  Trade balance            -60.0    -60.0      0.0
  Exchange rate            1.000    1.000    0.00%
  Consumer prices          1.000    1.001   +0.11%
  Jobs                     9,000    9,000    0.00%

Output    before  after   change   price
  Farms    800.0  887.1  +10.89%  -7.13%
  Hotels   800.0  666.5  -16.69%  -5.63%

Jobs    before  after  change    wage  real wage
  Work   9,000  9,000   0.00%  -7.13%     -7.24%

Jobs by employer  before  after   change
  Farms            4,921  5,457  +10.89%
  Hotels           3,108  2,589  -16.69%
  Gov                971    954   -1.75%

Exports   before  after   change
  Farms    200.0  268.9  +34.46%
  Hotels   700.0  560.0  -20.00%

Imports by buyer  before  after   change
  Hotels           160.0  127.7  -20.21%
  Homes            800.0  676.7  -15.41%

Purchasing power   before    after  change  income after tax  cost of living
  Homes           1,300.0  1,209.8  -6.94%            -6.84%          +0.11%
