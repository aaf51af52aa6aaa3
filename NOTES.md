# Notes

## Open questions
- SPEC.md names no model. This one is a standard single-country model of one year: competitive
  industries, constant elasticities of substitution, and exports that sell less as they get dearer.
- Does "tourism falls by a fifth" mean that demand falls, so that cheaper holidays win some visitors
  back, or that a fifth fewer come whatever the price? A scenario can say either.
- "Clear every market" is taken to include labour, so by default wages move and total jobs don't. A
  scenario can fix a wage and free the jobs instead.
- Should the report warn when an equilibrium is unstable, or may not be the only one? It doesn't. In
  the example, with `export_demand` at 0.3 and `local_or_imported` at 0.2, a fifth less demand for
  tourism raises the unskilled wage by 185%.
- Should an amount be able to reach zero? Today, abolishing all saving, or pricing out an industry
  whose good also comes from stocks, has "no equilibrium". The alternative is to report no investment,
  or an industry that has shut down.
- Rule 6 has a known exception. Near the limits that README.md lists, whether an answer is found can
  depend on `--steps`. Is that acceptable, or should such runs be refused outright?

## Rules that must always hold
1. A table is refused unless each account's whole-number receipts exactly equal its payments.
2. No shock is run until the model reproduces the original table.
3. A scenario that fixes too many or too few quantities is rejected with the count.
4. I'm never shown an answer in which a market doesn't clear or an account doesn't balance.
5. What I fixed stays where I put it, and the whole shock is applied.
6. The answer doesn't depend on the unit of money, or on how many steps the shock took.

## Other rules
- A CSV file may use commas, semicolons, tabs or bars. Rows may come in any order. Names are trimmed,
  and their case matters. No account may be called `*`.
- Lines end with LF or CR LF. A scenario with another kind of line break is refused.
- A payment has to fit in 64 bits. An account with no payments at all is refused.
- A payment that the model has no rule for is refused, such as one from an industry to savings.
- A purchase can't be negative, except that negative investment in a good is a fixed sale from stocks.
- Industries, households and savings have to buy something. Industries, labour and capital need
  receipts above zero, and a household needs some income after tax.
- A good that a buyer didn't buy in the table is never bought, but a tax, saving, transfer or inflow
  of zero can be changed.
- `workers` is given for every account that sells work, or for none. Everyone in one labour account
  is taken to earn the same.
- With no world account, consumer prices are fixed in place of the exchange rate. With no savings
  account, the government's purchases adjust to its budget, or else its largest transfer does.
- A scenario with the right count is still refused if it fixes no price, or if what it fixes leaves
  some quantity undetermined.
- Prices and amounts stay above zero, and a scenario can't set a rate to 100% or more. A shock that
  would take a price or an amount to zero has no equilibrium. So an industry never shuts down, even
  if stocks could supply all of its good.
- A government or a world that neither buys nor sells may shrink to no payments at all. Below a
  ten-thousandth of its size in the table, its balance is measured against that ten-thousandth, at
  the day's consumer prices.
- Where there's more than one equilibrium, the answer is the one that the economy reaches as the shock
  grows, with every change in step. If that one ends partway, none is reported, even if another exists
  under the whole shock.
- Two lines about one quantity are refused, unless the second is an exception to a `*`, or moves what
  the first fixed. Every change is from the table's level.
- The report's real totals add up goods at the table's prices. So a buyer whose `purchases` are fixed
  shows a slight rise when it substitutes.
- A change from a level of zero or less is shown as a difference, and not as a percentage.
- The trade balance, investment and GDP are each a difference of two totals. One that is under a
  trillionth of those totals is shown as zero.
