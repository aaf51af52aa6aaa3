The model reproduces the table. Every market clears after the shock, which took 10 steps.
Amounts are at the table's prices, except income after tax and the trade balance.
Income after tax is in local money, and the trade balance is in foreign money.

Scenario             before  after   change
  duty_scale, moved   1.000  0.500  -50.00%

Whole economy             before    after   change
  Real GDP               1,751.0  1,771.3   +1.16%
  Household consumption  1,320.0  1,382.4   +4.73%
  Government purchases     201.0    201.0    0.00%
  Investment               350.0    280.1  -19.96%
  Exports                  900.0    960.2   +6.69%
  Imports                1,020.0  1,052.4   +3.18%
  Trade balance           -120.0   -120.0      0.0
  Exchange rate            1.000    1.000    0.00%
  Consumer prices          1.000    0.949   -5.13%
  Jobs                     7,000    7,000    0.00%
  Government saving        230.0    163.8  -28.80%

Output    before  after  change   price
  Farm   1,000.0  965.5  -3.45%  -1.36%
  Hotel    800.0  847.5  +5.94%  -3.32%

Jobs    before  after  change    wage  real wage
  Work   7,000  7,000   0.00%  -0.66%     +4.71%

Jobs by employer  before  after  change
  Farm             4,000  3,862  -3.45%
  Hotel            2,325  2,463  +5.94%
  Gov                675    675   0.00%

Exports  before  after  change
  Farm    200.0  211.3  +5.63%
  Hotel   700.0  748.9  +6.99%

Imports by buyer  before  after   change
  Farm             160.0  154.5   -3.45%
  Hotel            160.0  177.3  +10.83%
  Homes            500.0  560.2  +12.05%
  Saving           200.0  160.4  -19.79%

Purchasing power   before    after  change  income after tax  cost of living
  Homes           1,420.0  1,485.3  +4.60%            -0.76%          -5.13%

Revenue  before  after   change
  Duty    166.0   94.8  -42.90%
  VAT     141.0  147.3   +4.46%
