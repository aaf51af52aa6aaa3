The model reproduces the table. Every market clears after the shock, which took 10 steps.
Amounts are at the table's prices, except income after tax and the trade balance.
Income after tax is in local money, and the trade balance is in foreign money.

Scenario                   before   after        change
  demand(Hotel), moved      700.0   560.0       -20.00%
  exchange_rate, freed      1.000   0.987        -1.30%
  consumer_prices, fixed    1.000   1.000         0.00%
  vat_rate(Homes), moved   10.00%  15.00%  +5.00 points
  vat_rate(Saving), moved   0.00%  -4.00%  -4.00 points

Whole economy             before    after  change
  Real GDP               1,751.0  1,722.3  -1.64%
  Household consumption  1,320.0  1,216.5  -7.84%
  Government purchases     201.0    201.0   0.00%
  Investment               350.0    375.8  +7.36%
  Exports                  900.0    882.3  -1.97%
  Imports                1,020.0    953.3  -6.54%
  Trade balance           -120.0   -120.0     0.0
  Exchange rate            1.000    0.987  -1.30%
  Consumer prices          1.000    1.000   0.00%
  Jobs                     7,000    7,000   0.00%
  Government saving        230.0    235.3  +2.32%

Output    before    after  change   price
  Farm   1,000.0  1,056.7  +5.67%  -7.35%
  Hotel    800.0    722.0  -9.75%  -6.54%

Jobs    before  after  change    wage  real wage
  Work   7,000  7,000   0.00%  -8.68%     -8.68%

Jobs by employer  before  after  change
  Farm             4,000  4,227  +5.67%
  Hotel            2,325  2,098  -9.75%
  Gov                675    675   0.00%

Exports  before  after   change
  Farm    200.0  257.6  +28.82%
  Hotel   700.0  624.6  -10.77%

Imports by buyer  before  after   change
  Farm             160.0  169.1   +5.67%
  Hotel            160.0  139.8  -12.59%
  Homes            500.0  432.3  -13.53%
  Saving           200.0  212.0   +6.00%

Purchasing power   before    after  change  income after tax  cost of living
  Homes           1,420.0  1,307.4  -7.93%            -7.93%           0.00%

Revenue  before  after   change
  Duty    166.0  147.0  -11.44%
  VAT     141.0  162.7  +15.39%
