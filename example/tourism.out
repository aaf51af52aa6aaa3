The model reproduces the table. Every market clears after the shock, which took 10 steps.
Amounts are at the table's prices, except income after tax and the trade balance.
Income after tax is in local money, and the trade balance is in foreign money.

Scenario                   before    after   change
  demand(Tourism), moved  3,000.0  2,400.0  -20.00%

Whole economy             before    after   change
  Real GDP               9,800.0  9,753.8   -0.47%
  Household consumption  6,620.0  6,509.4   -1.67%
  Government purchases   1,870.0  1,870.1    0.00%
  Investment             2,220.0  2,146.4   -3.31%
  Exports                4,860.0  4,716.2   -2.96%
  Imports                5,770.0  5,488.3   -4.88%
  Trade balance           -910.0   -939.8    -29.8
  Exchange rate            1.000    1.000    0.00%
  Consumer prices          1.000    0.971   -2.94%
  Jobs                   340,000  340,000    0.00%
  Government saving        290.0    249.6  -13.92%

Output            before    after   change   price
  Farming        1,630.0  1,718.8   +5.45%  -3.64%
  Manufacturing  3,400.0  3,536.7   +4.02%  -3.29%
  Construction   1,450.0  1,421.4   -1.97%  -3.54%
  Hotels         1,960.0  1,743.6  -11.04%  -3.79%
  Transport      1,930.0  1,860.7   -3.59%  -3.27%
  Services       5,300.0  5,350.2   +0.95%  -4.48%
  Tourism        3,000.0  2,579.1  -14.03%  -3.53%

Jobs          before    after  change    wage  real wage
  Unskilled  235,000  235,000   0.00%  -5.20%     -2.33%
  Skilled    105,000  105,000   0.00%  -5.71%     -2.85%

Jobs by employer   before    after   change
  Farming          54,288   57,563   +6.03%
  Manufacturing    41,757   43,413   +3.97%
  Construction     26,241   25,709   -2.03%
  Hotels           39,546   35,236  -10.90%
  Transport        28,005   26,991   -3.62%
  Services        101,796  102,738   +0.92%
  Government       48,365   48,350   -0.03%

Capital     before    after  change    rent
  Capital  3,260.0  3,260.0   0.00%  -5.32%
  Land       280.0    280.0   0.00%  +0.38%

Exports           before    after   change
  Farming          260.0    313.0  +20.38%
  Manufacturing  1,050.0  1,200.3  +14.31%
  Transport        170.0    187.9  +10.50%
  Services         380.0    436.0  +14.75%
  Tourism        3,000.0  2,579.1  -14.03%

Imports by buyer  before  after   change
  Farming          170.0  172.8   +1.64%
  Manufacturing    880.0  875.3   -0.54%
  Construction     330.0  316.7   -4.04%
  Hotels           290.0  248.0  -14.47%
  Transport        620.0  593.2   -4.33%
  Services         560.0  542.2   -3.17%
  Tourism          130.0  109.8  -15.56%
  Rural            390.0  370.4   -5.02%
  Urban poor       420.0  395.9   -5.74%
  Urban rich       930.0  855.1   -8.05%
  Government       190.0  186.8   -1.68%
  Savings          860.0  822.1   -4.40%

Purchasing power   before    after  change  income after tax  cost of living
  Rural           1,960.0  1,948.4  -0.59%            -3.57%          -2.99%
  Urban poor      1,780.0  1,755.9  -1.35%            -4.30%          -2.99%
  Urban rich      4,070.0  3,968.7  -2.49%            -5.31%          -2.89%
