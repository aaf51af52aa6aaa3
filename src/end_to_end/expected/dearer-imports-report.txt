The model reproduces the table. Every market clears after the shock, which took 200 steps.
Amounts are at the table's prices, except income after tax and the trade balance.
Income after tax is in local money, and the trade balance is in foreign money.

Scenario                              before  after   change
  import_price(Farming), moved         1.000  1.100  +10.00%
  import_price(Manufacturing), moved   1.000  1.100  +10.00%
  import_price(Construction), moved    1.000  1.100  +10.00%
  import_price(Hotels), moved          1.000  1.100  +10.00%
  import_price(Transport), moved       1.000  1.100  +10.00%
  import_price(Services), moved        1.000  1.100  +10.00%
  import_price(Tourism), moved         1.000  1.100  +10.00%
  import_price(Rural), moved           1.000  1.100  +10.00%
  import_price(Urban poor), moved      1.000  1.100  +10.00%
  import_price(Urban rich), moved      1.000  1.100  +10.00%
  import_price(Government), moved      1.000  1.100  +10.00%
  import_price(Savings), moved         1.000  1.100  +10.00%

Whole economy             before    after    change
  Real GDP               9,800.0  9,497.0    -3.09%
  Household consumption  6,620.0  6,538.7    -1.23%
  Government purchases   1,870.0  1,871.2    +0.06%
  Investment             2,220.0  1,873.1   -15.63%
  Exports                4,860.0      8.6   -99.82%
  Imports                5,770.0    794.6   -86.23%
  Trade balance           -910.0   -865.0     +45.0
  Exchange rate            1.000    1.000     0.00%
  Consumer prices          1.000    1.077    +7.70%
  Jobs                   340,000  340,000     0.00%
  Government saving        290.0    -29.8  -110.26%

Output            before    after   change   price
  Farming        1,630.0  1,813.2  +11.24%  +4.21%
  Manufacturing  3,400.0  3,067.8   -9.77%  +6.78%
  Construction   1,450.0  1,922.0  +32.55%  +7.29%
  Hotels         1,960.0    557.8  -71.54%  +6.57%
  Transport      1,930.0  1,510.6  -21.73%  +8.35%
  Services       5,300.0  6,264.4  +18.20%  +8.35%
  Tourism        3,000.0      2.7  -99.91%  +7.25%

Jobs          before    after  change     wage  real wage
  Unskilled  235,000  235,000   0.00%   +1.76%     -5.51%
  Skilled    105,000  105,000   0.00%  +12.05%     +4.04%

Jobs by employer   before    after   change
  Farming          54,288   60,649  +11.72%
  Manufacturing    41,757   38,614   -7.53%
  Construction     26,241   35,646  +35.84%
  Hotels           39,546   11,411  -71.14%
  Transport        28,005   22,340  -20.23%
  Services        101,796  122,689  +20.52%
  Government       48,365   48,651   +0.59%

Capital     before    after  change    rent
  Capital  3,260.0  3,260.0   0.00%  +8.04%
  Land       280.0    280.0   0.00%  -3.97%

Exports           before  after   change
  Farming          260.0    4.2  -98.39%
  Manufacturing  1,050.0    1.5  -99.86%
  Transport        170.0    0.1  -99.97%
  Services         380.0    0.1  -99.97%
  Tourism        3,000.0    2.7  -99.91%

Imports by buyer  before  after   change
  Farming          170.0   13.3  -92.17%
  Manufacturing    880.0   37.8  -95.70%
  Construction     330.0   67.7  -79.47%
  Hotels           290.0    7.7  -97.36%
  Transport        620.0  173.1  -72.08%
  Services         560.0  128.5  -77.05%
  Tourism          130.0    0.0  -99.99%
  Rural            390.0   28.7  -92.65%
  Urban poor       420.0   45.2  -89.24%
  Urban rich       930.0  150.7  -83.80%
  Government       190.0   43.6  -77.04%
  Savings          860.0   98.2  -88.58%

Purchasing power   before    after  change  income after tax  cost of living
  Rural           1,960.0  1,879.4  -4.11%            +2.80%          +7.21%
  Urban poor      1,780.0  1,713.5  -3.74%            +3.59%          +7.62%
  Urban rich      4,070.0  4,122.7  +1.30%            +9.40%          +8.00%
