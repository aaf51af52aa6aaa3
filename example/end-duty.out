The model reproduces the table. Every market clears after the shock, which took 10 steps.
Amounts are at the table's prices, except income after tax and the trade balance.
Income after tax is in local money, and the trade balance is in foreign money.

Scenario                     before  after    change
  saving(Government), fixed   333.0  333.0     0.00%
  duty_scale, moved           1.000  0.000  -100.00%
  vat_scale, freed            1.000  1.820   +82.00%

Whole economy              before     after  change
  Real GDP               10,193.0  10,212.5  +0.19%
  Household consumption   6,970.0   6,829.6  -2.01%
  Government purchases    1,870.0   1,870.1   0.00%
  Investment              2,263.0   2,327.2  +2.84%
  Exports                 4,860.0   5,222.5  +7.46%
  Imports                 5,770.0   6,036.8  +4.62%
  Trade balance            -910.0    -927.7   -17.7
  Exchange rate             1.000     1.000   0.00%
  Consumer prices           1.000     0.994  -0.63%
  Jobs                    340,000   340,000   0.00%
  Government saving         333.0     333.0   0.00%

Output            before    after  change   price
  Farming        1,630.0  1,648.5  +1.13%  -3.09%
  Manufacturing  3,310.0  3,422.7  +3.41%  -3.87%
  Construction   1,450.0  1,474.1  +1.66%  -5.02%
  Hotels         1,960.0  1,959.9  -0.01%  -5.31%
  Transport      1,890.0  1,905.4  +0.82%  -5.67%
  Services       5,020.0  4,912.8  -2.14%  -4.40%
  Tourism        3,000.0  3,051.3  +1.71%  -0.84%

Jobs          before    after  change    wage  real wage
  Unskilled  235,000  235,000   0.00%  -2.47%     -1.85%
  Skilled    105,000  105,000   0.00%  -4.06%     -3.46%

Jobs by employer   before   after  change
  Farming          54,288  54,933  +1.19%
  Manufacturing    41,757  43,055  +3.11%
  Construction     26,241  26,599  +1.36%
  Hotels           39,546  39,491  -0.14%
  Transport        28,005  28,174  +0.60%
  Services        101,796  99,430  -2.32%
  Government       48,365  48,319  -0.10%

Capital     before    after  change    rent
  Capital  3,260.0  3,260.0   0.00%  -3.16%
  Land       280.0    280.0   0.00%  -0.77%

Exports           before    after   change
  Farming          260.0    304.1  +16.98%
  Manufacturing  1,050.0  1,229.5  +17.10%
  Transport        170.0    202.5  +19.12%
  Services         380.0    435.0  +14.47%
  Tourism        3,000.0  3,051.3   +1.71%

Imports by buyer  before    after   change
  Farming          170.0    174.5   +2.65%
  Manufacturing    880.0    920.0   +4.55%
  Construction     330.0    345.1   +4.57%
  Hotels           290.0    318.9   +9.95%
  Transport        620.0    630.4   +1.68%
  Services         560.0    574.7   +2.62%
  Tourism          130.0    134.9   +3.74%
  Rural            390.0    408.1   +4.63%
  Urban poor       420.0    431.3   +2.69%
  Urban rich       930.0  1,028.3  +10.57%
  Government       190.0    186.6   -1.81%
  Savings          860.0    884.2   +2.81%

Purchasing power   before    after  change  income after tax  cost of living
  Rural           2,010.0  1,981.4  -1.42%            -1.96%          -0.54%
  Urban poor      1,860.0  1,806.3  -2.89%            -2.22%          +0.69%
  Urban rich      4,290.0  4,199.7  -2.10%            -3.45%          -1.37%

Revenue  before    after    change
  Duty    526.0      0.0  -100.00%
  VAT     716.0  1,213.5   +69.49%
