The model reproduces the table. Every market clears after the shock, which took 10 steps.
Amounts are at the table's prices, except income after tax and the trade balance.
Income after tax is in local money, and the trade balance is in foreign money.

Scenario              before  after    change
  saving(Gov), fixed   230.0  230.0     0.00%
  duty_scale, moved    1.000  0.000  -100.00%
  vat_scale, freed     1.000  2.666  +166.62%

Whole economy             before    after   change
  Real GDP               1,751.0  1,760.0   +0.51%
  Household consumption  1,320.0  1,254.7   -4.94%
  Government purchases     201.0    201.0    0.00%
  Investment               350.0    369.6   +5.61%
  Exports                  900.0  1,025.8  +13.98%
  Imports                1,020.0  1,091.2   +6.98%
  Trade balance           -120.0   -120.0      0.0
  Exchange rate            1.000    1.000    0.00%
  Consumer prices          1.000    1.024   +2.38%
  Jobs                     7,000    7,000    0.00%
  Government saving        230.0    230.0    0.00%

Output    before  after  change   price
  Farm   1,000.0  950.7  -4.93%  -4.54%
  Hotel    800.0  867.9  +8.49%  -5.57%

Jobs    before  after  change    wage  real wage
  Work   7,000  7,000   0.00%  -3.54%     -5.78%

Jobs by employer  before  after  change
  Farm             4,000  3,803  -4.93%
  Hotel            2,325  2,522  +8.49%
  Gov                675    675   0.00%

Exports  before  after   change
  Farm    200.0  240.8  +20.41%
  Hotel   700.0  785.0  +12.14%

Imports by buyer  before  after   change
  Farm             160.0  152.1   -4.93%
  Hotel            160.0  189.1  +18.21%
  Homes            500.0  538.6   +7.73%
  Saving           200.0  211.3   +5.66%

Purchasing power   before    after  change  income after tax  cost of living
  Homes           1,420.0  1,343.8  -5.37%            -3.12%          +2.38%

Revenue  before  after    change
  Duty    166.0    0.0  -100.00%
  VAT     141.0  313.8  +122.52%
