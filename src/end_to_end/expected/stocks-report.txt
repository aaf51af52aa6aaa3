The model reproduces the table. Every market clears after the shock, which took 10 steps.
Amounts are at the table's prices, except income after tax and the trade balance.

Scenario              before  after   change
  stock(Land), moved   200.0  180.0  -10.00%
  vat_scale, moved     1.000  1.500  +50.00%

Whole economy             before    after    change
  Real GDP               1,216.0  1,193.8    -1.82%
  Household consumption    770.0    716.5    -6.95%
  Government purchases     200.0    200.0     0.00%
  Investment               246.0    277.3   +12.74%
  Consumer prices          1.000    1.000     0.00%
  Jobs                     914.0    914.0     0.00%
  Government saving         16.0     59.0  +268.45%

Output      before  after  change   price
  Farms      600.0  562.5  -6.25%  -3.82%
  Builders   520.0  539.6  +3.77%  -6.13%

Jobs    before  after  change    wage  real wage
  Work   914.0  914.0   0.00%  -7.10%     -7.10%

Jobs by employer  before  after  change
  Farms            400.0  382.9  -4.28%
  Builders         454.0  471.1  +3.77%
  Gov               60.0   60.0   0.00%

Capital  before  after   change    rent
  Land    200.0  180.0  -10.00%  +2.95%

Purchasing power   before  after  change  income after tax  cost of living
  Homes           1,000.0  930.5  -6.95%            -6.95%           0.00%

Revenue  before  after   change
  VAT     102.0  143.1  +40.25%
