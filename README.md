# An island economy in balance

What happens to wages and farm output if tourism falls by a fifth? `island` is a command that answers
such questions about a small economy. You give it a table of who pays whom, say what each account in
the table is, and describe a shock. It fits a general equilibrium model to the table, and solves for the
prices and wages that clear every market after the shock. It then reports the changes in output, jobs,
trade and each household group's purchasing power.

Every answer is checked before it's shown. [How far to trust it](#how-far-to-trust-it) says what is
proved and what is only tested.

## A first example
A run needs three files. These ones are in example/.

**The table,** small-table.csv, says who pays whom. Each column pays each row, so Homes pays Farms 500
and buys 800 of imports from the World. Every account has to receive just as much as it pays.

    ,Farms,Hotels,Work,Homes,World
    Farms,,100,,500,200
    Hotels,,,,,700
    Work,800,500,,,
    Homes,,,1300,,
    World,,100,,800,

**The accounts,** small-accounts.csv, say what each account is, and how readily buyers turn elsewhere
when a price rises. Here, a 1% rise in the price of hotels loses them 2% of their visitors.

    account,kind,local_or_imported,export_demand,workers
    Farms,industry,,4,
    Hotels,industry,1.5,2,
    Work,labour,,,6500
    Homes,household,2,,
    World,world,,,

**The scenario,** small-tourism.txt, is the shock. At any given price, a fifth fewer visitors want to
come.

    change demand(Hotels) by -20%

From the top of the project, build the program and run it:

    stet build -o tmp/island
    cd example
    ../tmp/island run small-table.csv small-accounts.csv small-tourism.txt

It prints this report:

    The model reproduces the table. Every market clears after the shock, which took 10 steps.
    Amounts are at the table's prices, except income after tax and the trade balance.
    Income after tax is in local money, and the trade balance is in foreign money.

    Scenario                 before  after   change
      demand(Hotels), moved   700.0  560.0  -20.00%

    Whole economy             before    after  change
      Real GDP               1,300.0  1,299.9  -0.01%
      Household consumption  1,300.0  1,257.3  -3.29%
      Exports                  900.0    866.9  -3.67%
      Imports                  900.0    824.3  -8.41%
      Trade balance              0.0      0.0     0.0
      Exchange rate            1.000    1.000   0.00%
      Consumer prices          1.000    0.978  -2.17%
      Jobs                     6,500    6,500   0.00%

    Output    before  after   change   price
      Farms    800.0  859.6   +7.45%  -5.46%
      Hotels   700.0  616.6  -11.92%  -4.70%

    Jobs    before  after  change    wage  real wage
      Work   6,500  6,500   0.00%  -5.46%     -3.36%

    Jobs by employer  before  after   change
      Farms            4,000  4,298   +7.45%
      Hotels           2,500  2,202  -11.92%

    Exports   before  after   change
      Farms    200.0  250.4  +25.19%
      Hotels   700.0  616.6  -11.92%

    Imports by buyer  before  after   change
      Hotels           100.0   84.4  -15.58%
      Homes            800.0  739.9   -7.52%

    Purchasing power   before    after  change  income after tax  cost of living
      Homes           1,300.0  1,256.3  -3.36%            -5.46%          -2.17%

Wages fall by 5.46%, which makes the island's goods cheaper and wins some visitors back. About 300
workers move from hotels to farms, whose output rises by 7.45%. The households' purchasing power falls
by 3.36%.

A larger example has 17 accounts and three household groups. It's shaped like Fiji, but its numbers are
made up. The first of these runs prints [tourism.out](example/tourism.out). In the second, unskilled
wages can't fall, so jobs are lost.

    ../tmp/island run table.csv accounts.csv tourism.txt
    ../tmp/island run table.csv accounts.csv tourism-sticky-wages.txt

## The commands
| Command | What it does |
|-|-|
| `island check TABLE ACCOUNTS` | Checks that the table balances, and that the model reproduces it |
| `island quantities TABLE ACCOUNTS` | Lists the quantities that a scenario can name, and which are fixed by default |
| `island run TABLE ACCOUNTS SCENARIO` | Applies the shock, and prints the report |

To get something else from `run`, add `--show csv` for the report's figures unrounded, or
`--show payments` for the table as it is after the shock. `--show rounded` prints that table
[in whole numbers](#the-new-table-in-whole-numbers). You'll rarely need `--steps`, which sets
[how gradually](#steps-and-shocks-with-no-equilibrium) the shock is applied.

A report's amounts are at the table's prices, with two exceptions. Income after tax is in local money,
and the trade balance is in foreign money, as any report that has a trade balance says. The new table is
all in local money. So after a devaluation, the report's deficit can shrink while the new table's grows.

The exit code is 1 if a file is refused, 2 for a wrong command or a file that can't be read, 3 if
output was lost, and 4 if [no equilibrium was found](#steps-and-shocks-with-no-equilibrium).

## The table
This is a CSV file whose first row and first column name the same accounts. Each cell is a whole
number that its column pays to its row, and a blank is zero. Leave out totals.

## The accounts
This is a CSV file with a row for each account, whose `kind` is one of these.

| Kind | What it does |
|-|-|
| `industry` | Makes one good, and sells it at cost plus tax. What it pays the government is a tax on its sales, or a subsidy if negative. Tourism is an industry that sells only to the world. |
| `labour`, `capital` | Is hired at one price by all who pay it, and pays its income out in fixed shares. To tie land or capital to one industry, give it an account of its own. |
| `household` | Pays a share of its income in tax. It saves a share of the rest, gives shares to other households, and spends what's left. If an industry pays it directly, it also has its own wage and jobs. |
| `government` | Buys a fixed amount, pays transfers that keep up with consumer prices, and saves what's left. |
| `savings` | Spends all that's saved on investment. |
| `world` | Buys exports and sells imports. Its other payments, such as remittances, aid and lending, are fixed in foreign money. |
| `duty`, `vat` | Collects [import duty or VAT](#import-duty-and-vat), and passes all of it to the government. |

There has to be a household. The last five kinds are optional, and have one account each at most.
Write borrowing as negative saving. Whatever a buyer pays the world is taken for imports, so write a
gift or interest that's sent abroad as a negative payment from the world.

The other columns are elasticities, from 0 (no substitution) up, and are needed only where an
account has that choice. Factors and goods are used in fixed proportion to each other.

| Column | Meaning |
|-|-|
| `between_factors` | How readily it substitutes among the labour and capital that it hires |
| `between_goods` | How readily it substitutes among local goods |
| `local_or_imported` | How readily it substitutes between local goods and imports |
| `export_demand` | The percentage by which its exports fall when its price abroad rises by 1% |
| `workers` | Optional: the people in a labour account who work for local employers. Without it, jobs are measured by the wages paid for them in the table |

## The scenario
Each quantity, such as a price or an industry's output, is either fixed or solved for. The model needs
an exact number fixed. The `quantities` command lists them with the default choice, in which wages move
and total jobs don't. A scenario has a line for each thing that differs from that list.

    # A line that starts with # is a comment.
    change demand(Tourism) by -20%
    change tax_rate(Hotels) by 2 points
    set inflow(Government) to 400
    set saving_rate(Rural) to 10%

    # Hold every real wage, and let jobs move instead.
    fix real_wage(*)
    free jobs(*)

A `*` stands for every account that has the quantity. `change` and `set` also fix a quantity, so to move
one that's free, free another.

"Tourism falls by a fifth" can mean two things. If `demand` falls, cheaper holidays win some visitors
back. To lose a fifth of them whatever the price, change `exports` and free `demand`.

| Quantity | Meaning |
|-|-|
| `price`, `output`, `exports` | An industry's price, and how much it makes and sells abroad |
| `demand` | What the world would buy from an industry at the table's price |
| `productivity` | What an industry makes from the same inputs |
| `import_price` | The foreign price of a buyer's imports |
| `wage`, `real_wage`, `jobs` | For labour. The real wage is the wage over consumer prices |
| `rent`, `stock` | The price and amount of capital |
| `income` | All that a household, labour or capital receives |
| `purchases` | How much a household, the government or savings buys |
| `tax_rate`, `saving_rate` | Tax as a share of sales or income, and saving as a share of income after tax |
| `saving`, `transfers` | What the government saves, and pays a household, at the table's prices |
| `inflow` | What the world pays an account that isn't an industry, in foreign money |
| `exchange_rate`, `consumer_prices` | Local money for one unit of foreign, and the households' average cost of living |
| `duty_rate`, `vat_rate` | A buyer's duty or VAT, as a share of what it's charged on, at a scale of 1 |
| `duty_scale`, `vat_scale` | What every buyer's rate is multiplied by. It may be any number, and 0 ends the tax |

A household's purchasing power is its income after tax, divided by its own cost of living.

## Import duty and VAT
Industries, households, the government and savings may pay a `duty` account and a `vat` account.
Either needs a government, and pays only that. To try a new tax, add its account with no payments.

- **Duty** is charged on what the buyer pays the world for imports.
- **VAT** is charged on the local goods and imports that it buys, and on its duty. It isn't charged
  on labour, capital, exports or sales from stocks, and nothing is refunded.

Each buyer with something to charge a tax on has its own rate, which comes from the table. The rate
charged is that times the tax's scale, which is 1 in the table. It may be 100% or more, and a negative
one is a subsidy. A table or a scenario that makes it -100% or lower is refused. If solving would take
it there, even partway through the shock, there's no equilibrium.

Buyers choose between local goods and imports by prices with duty. Both taxes are part of an
industry's cost, of `purchases`, of a household's cost of living and of consumer prices. Neither is
taken off income after tax.

In the report, household consumption, government purchases, investment and real GDP include both
taxes at the table's rates. Imports and the trade balance leave them out. The last section, `Revenue`,
shows each tax account's receipts divided by consumer prices.

What VAT would make up for ending duty, and who'd lose? In example/, taxed-table.csv is an economy like
the Fijian one that has both taxes, and end-duty.txt asks that question:

    set duty_scale to 0
    fix saving(Government)
    free vat_scale

Its numbers are made up too. This is part of its [report](example/end-duty.out):

    ../tmp/island run taxed-table.csv taxed-accounts.csv end-duty.txt

    Scenario                     before  after    change
      vat_scale, freed            1.000  1.820   +82.00%

    Purchasing power   before    after  change  income after tax  cost of living
      Rural           2,010.0  1,981.4  -1.42%            -1.96%          -0.54%
      Urban poor      1,860.0  1,806.3  -2.89%            -2.22%          +0.69%
      Urban rich      4,290.0  4,199.7  -2.10%            -3.45%          -1.37%

    Revenue  before    after    change
      Duty    526.0      0.0  -100.00%
      VAT     716.0  1,213.5   +69.49%

Every rate of VAT has to be 1.82 times what it was. All three groups lose, and the urban poor most.

## An unstable economy
If `export_demand` and `local_or_imported` are both low, cheaper local goods may worsen the trade
balance, and prices then move the opposite way to the usual one. For such an economy, `check` and a
report begin with this line:

    Warning: this economy is unstable, so prices may move the wrong way. Check export_demand and local_or_imported.

It goes to standard error with `--show csv`, `payments` or `rounded`, and if no equilibrium is found.
`quantities`, and a command that's refused, give no warning.

An economy is **unstable** if, starting from the table and with the default choice of what's fixed, a
vanishingly small rise in every industry's `demand`, by the same percentage, lowers
`consumer_prices`. An economy with no exports isn't unstable. Nor is one where the default choice
leaves some quantity undetermined, or where consumer prices move by no more than rounding.

That's judged at the table, so it's the same for every scenario, and says nothing of where a large
shock ends up. It may warn where a scenario that fixes wages behaves well. It doesn't look for other
equilibria.

## Steps, and shocks with no equilibrium
The shock is applied in 10 steps, unless you choose another number with `--steps`. The solver may take
more than that, since it halves a step that fails, and uses more for a change by a large factor. After
each step, the same share of every change in the scenario has been applied.

If no equilibrium is found, the run says how far it got. For a rise of 500%, "beyond 16% of the shock"
means that it found one up to a rise of 80%. If any elasticity in the accounts is above 1,000, even one
that's never used, it adds that this may be the cause.

## The new table in whole numbers
`--show rounded` prints the same table as `--show payments`, with each payment rounded up or down to a
whole number. Numbers are in plain digits, and one that comes to zero is blank.

The rounded table still balances. Each payment goes to its nearest whole number if every account then
receives just what it pays. Usually some don't, so a few payments go the other way, as 10.45 might to
11. They're chosen to keep the table as near as it can be to the unrounded one. If two choices are all
but equally near, `--steps` can tip which is made. A payment within half a millionth of a whole number
always goes to that number, so a fixed 100 that's computed as 99.9999999 is never shown as 99.

**A rounded table whose payments have 14 digits or more may not balance exactly.** The unrounded table
can then be out by more than rounding can mend. One whose largest payment was 60 trillion had two
accounts out by 3. The run gives no warning when this happens, and `check` refuses such a table. A
larger unit of money avoids it.

Each account still balances to one part in a billion, as in any answer, so one whose payments come to
less than a billion is exact. If even that couldn't be done, the run would print no table and exit
with 4. No run is known to.

## Marked names
In a table that the program prints, a name that a spreadsheet could take for a formula is marked with
an apostrophe, so `+65 households` becomes `'+65 households`. That can happen to a name that starts with
`+`, `-`, `=`, `@` or an apostrophe of its own. Every command reads such a table as having the accounts
that it was printed from. The accounts file, the scenario and the report use the name without the mark.

## How far to trust it
**Proved:**
- A table is accepted as balanced if, and only if, each account's receipts exactly equal its
  payments.
- A scenario is only solved if it fixes as many quantities as the model's list of equations needs. Any
  other is rejected with the number that it fixes and the number needed. That the equations are
  independent is only tested.
- In an answer, each fixed quantity is exactly at its target.
- The warning begins a report, or what `check` says, if and only if the economy is judged unstable. On
  the same condition, it goes to standard error with the other choices of `--show`, and when no
  equilibrium is found. The judging is only tested.
- Each cell of a rounded table is its payment rounded up or rounded down, so it's less than a unit
  away.
- The report and the new table, rounded or not, are made from an answer that passed the checks below.

**Checked on every run,** with a proof that the check is made, to these figures, and can't be skipped:
- Before any shock, the model gives back every payment in the table, to one part in a trillion.
- In an answer, every account pays what it receives, every industry is paid for what it makes and
  sells at cost plus tax, and all the labour and capital on offer is hired. Each holds to one part in
  a billion of that account's own payments, however small they are.
- In an answer, each buyer's duty and VAT are the rate charged times what's taxable, and each tax
  account pays what it receives to the government alone, to one part in a billion.
- In a rounded table, every account pays what it receives, to one part in a billion. The check adds up
  an exact copy of the table. That the copy has the same numbers as are printed is only tested.

**What the proofs leave out.** They start once the files have been read, and stop before anything is
printed. So reading the files is only tested, and so are the digits, the names beside them, the layout
and the wording of messages. The checks rely on the model to say what each payment is, which accounts
are hired and for how much, and what rate each buyer is charged. Apart from duty and VAT, they don't
show that a payment follows the rules in this guide. Nothing proves that an answer will be found.

**Only tested:**
- The payments' rules, the equations for exports, incomes and consumer prices, and the report's
  figures. They're compared with economies solved by hand, and with a separately solved model of the
  Fijian example. A plain model checks every payment, market and figure on generated economies and
  scenarios. Those economies have up to 13 accounts, may lack a government, savings, the world, duty
  or VAT, and may have negative payments.
- That the rate charged is the buyer's rate times the scale, and stays above -100%.
- That a tax account with no payments changes no figure, until a scenario charges that tax.
- Whether an economy is unstable. That's compared with economies worked out by hand, and with small
  shocks that are run on the generated ones.
- That every answer has a rounded table, that it balances exactly where it can, and that no balanced
  rounding is nearer. The last is compared with trying every rounding of small tables.
- That a scenario's lines become the right targets.
- That a shock is answered if it shrinks or ends duty, VAT, or the payments of a government or a world
  that neither buys nor sells.
- That a run with no equilibrium says truly how far it got.
- That there's no answer if the equilibrium ends partway, even if it's back by the end of the shock.
  The solver looks at the middle of each step as well as its end.
- That a new table is read back as the same accounts, on generated names.
- That neither the unit of money nor the number of steps changes the answer, or whether there is
  one, outside the limits below. This is tried on the same economies, with shocks from -99% to +900%,
  and with exports, wages and other quantities fixed in place of the usual ones. There can then be
  several equilibria. The solver is built to stay on the one that it starts from, but it doesn't look
  for others or warn of them.

## Limits
The solver may find no answer though there is one, or call a quantity undetermined, if:
- an elasticity is above 1,000
- the shock leaves an amount ten million times larger or smaller than the payments around it
- the main parts of the economy are linked only by payments a million times smaller than they are
- a freed rate of tax has to reach billions of percent, to make up for a tiny scale
- a rate charged is within a ten-millionth of -100%
- the shock passes very close to a point where the equilibrium ends

In those cases, whether it finds one can depend on `--steps`. An answer that's shown has still been
checked. Two that are shown agree, apart from the rounding of the larger payments around an amount.
If the solver calls a quantity undetermined under the default choice, there's no warning.

## Speed
On four cores, 120 industries that all trade with each other take under a second, and 700 take
about 45 seconds. Half of that goes on judging stability, which `check` does too. Finding that there's
no equilibrium can take some 15 times as long. Rounding the larger table adds about a second.

High elasticities take longer, and nothing is printed meanwhile. These times are for test/large.py's
120 industries, with duty and VAT. Run in an empty folder, with the program's path in `PROGRAM`, that
script leaves table.csv and the accounts for the first three rows. The hardest shocks tried include a
devaluation with fixed wages, and a rise in one industry's productivity.

| Elasticities, for every account | Shock | Seconds |
|-|-|-|
| as in the script's accounts.csv, from 0 to 8 | `change import_price(*) by 10%` | 0.2 |
| `local_or_imported` and `export_demand` 30, as in accounts-30.csv | the same | 0.4 |
| those two 100, as in accounts-100.csv | the same | 0.7 |
| those two 1,000 | the same | 1 |
| all four 100 | the hardest tried | 3 |
| `between_goods` 1,000 | `change demand(*) by -20%` | 0.6 |
| `between_goods` 10,000 | the same | 17 |
| all four 1,000 | the hardest tried | 13 |

With 700 industries, and `local_or_imported` and `export_demand` at 100, the rise in import prices takes
over four minutes.
