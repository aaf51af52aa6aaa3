The model reproduces the table. Every market clears after the shock, which took 10 steps.
Amounts are at the table's prices, except income after tax and the trade balance.
Income after tax is in local money, and the trade balance is in foreign money.

Scenario                   before    after   change
  wage(Unskilled), fixed    1.000    1.000    0.00%
  jobs(Unskilled), freed  235,000  291,739  +24.14%
  wage(Skilled), fixed      1.000    1.000    0.00%
  jobs(Skilled), freed    105,000  124,634  +18.70%
  exchange_rate, moved      1.000    1.250  +25.00%

Whole economy             before     after    change
  Real GDP               9,800.0  10,948.4   +11.72%
  Household consumption  6,620.0   6,948.5    +4.96%
  Government purchases   1,870.0   1,870.2    +0.01%
  Investment             2,220.0   2,713.6   +22.24%
  Exports                4,860.0   5,565.9   +14.52%
  Imports                5,770.0   6,149.9    +6.58%
  Trade balance           -910.0    -863.7     +46.3
  Exchange rate            1.000     1.250   +25.00%
  Consumer prices          1.000     1.197   +19.69%
  Jobs                   340,000   416,373   +22.46%
  Government saving        290.0     681.8  +135.11%

Output            before    after   change    price
  Farming        1,630.0  1,855.1  +13.81%  +20.52%
  Manufacturing  3,400.0  3,887.9  +14.35%  +19.76%
  Construction   1,450.0  1,748.1  +20.56%  +18.57%
  Hotels         1,960.0  2,176.3  +11.04%  +17.87%
  Transport      1,930.0  2,154.8  +11.65%  +19.31%
  Services       5,300.0  5,940.0  +12.08%  +16.20%
  Tourism        3,000.0  3,339.0  +11.30%  +18.49%

Jobs          before    after   change   wage  real wage
  Unskilled  235,000  291,739  +24.14%  0.00%    -16.45%
  Skilled    105,000  124,634  +18.70%  0.00%    -16.45%

Jobs by employer   before    after   change
  Farming          54,288   67,762  +24.82%
  Manufacturing    41,757   53,874  +29.02%
  Construction     26,241   35,418  +34.97%
  Hotels           39,546   47,771  +20.80%
  Transport        28,005   34,664  +23.78%
  Services        101,796  128,519  +26.25%
  Government       48,365   48,365    0.00%

Capital     before    after  change     rent
  Capital  3,260.0  3,260.0   0.00%  +35.34%
  Land       280.0    280.0   0.00%  +51.83%

Exports           before    after   change
  Farming          260.0    312.0  +20.01%
  Manufacturing  1,050.0  1,246.3  +18.70%
  Transport        170.0    195.5  +14.99%
  Services         380.0    473.1  +24.50%
  Tourism        3,000.0  3,339.0  +11.30%

Imports by buyer  before    after   change
  Farming          170.0    184.4   +8.49%
  Manufacturing    880.0    951.5   +8.13%
  Construction     330.0    386.0  +16.96%
  Hotels           290.0    305.0   +5.17%
  Transport        620.0    684.2  +10.36%
  Services         560.0    589.4   +5.25%
  Tourism          130.0    140.9   +8.36%
  Rural            390.0    390.4   +0.09%
  Urban poor       420.0    406.2   -3.29%
  Urban rich       930.0    893.0   -3.98%
  Government       190.0    185.0   -2.62%
  Savings          860.0  1,033.9  +20.22%

Purchasing power   before    after  change  income after tax  cost of living
  Rural           1,960.0  2,088.7  +6.57%           +27.76%         +19.88%
  Urban poor      1,780.0  1,837.6  +3.23%           +23.55%         +19.68%
  Urban rich      4,070.0  4,269.2  +4.89%           +25.45%         +19.60%
