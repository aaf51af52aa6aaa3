# Notes

## Rules that must always hold
1. A table is refused unless each account's whole-number receipts exactly equal its payments.
2. No shock is run until the model reproduces the original table.
3. A scenario that fixes too many or too few quantities is rejected with the count.
4. I'm never shown an answer in which a market doesn't clear, or in which any account, however small,
   doesn't balance to one part in a billion of its own payments.
5. What I fixed stays where I put it, and the whole shock is applied.
6. The answer doesn't depend on the unit of money, or on how many steps the shock took. Near the
   limits in README.md, one number of steps may find an answer where another finds none, but two
   answers that are shown always agree.
7. I never get an answer about an unstable economy without the warning, or the warning about any
   other. README.md says which economies are unstable, and where the warning goes.
8. In any answer, each buyer pays just the rate of duty and of VAT that's charged, on just what's
   taxable, and all of it reaches the government.
9. Adding a tax account with no payments changes no figure, until a scenario charges that tax.
10. Whenever `--show payments` gives a table, `--show rounded` gives one that keeps rule 4, with every
    cell less than a unit from its payment. If there's no such table, it gives none, since that's
    better than an unbalanced one. Rules 5, 6 and 8 hold of the answer before it's rounded, so a
    rounded tax needn't be just its rate times the rounded purchases.
11. Whatever my accounts are called, a new table's names are read back as the same accounts.

## Other rules

### The table and the accounts
- A CSV file may use commas, semicolons, tabs or bars. Rows may come in any order. Names are trimmed,
  and their case matters. No account may be called `*`.
- An apostrophe in a table's name is only taken for a mark if the accounts file lists the name without
  it, and no other column has that name. A mistake in the table itself is told in the table's spelling.
- A payment has to fit in 64 bits. An account with no payments at all is refused, unless it's for
  duty or VAT.
- A payment that the model has no rule for is refused, naming its payer. Examples are one from an
  industry to savings, and duty or VAT from a buyer with nothing to charge it on.
- A purchase can't be negative, except that negative investment in a good is a fixed sale from stocks.
- Industries, households and savings have to buy something. Industries, labour and capital need
  receipts above zero, and a household needs some income after tax.
- `workers` is given for every account that sells work, or for none. Everyone in one labour account
  is taken to earn the same.

### The scenario
- Lines end with LF or CR LF. A scenario with another kind of line break is refused.
- Two lines about one quantity are refused, unless the second is an exception to a `*`, or moves what
  the first fixed. Every change is from the table's level.
- With no world account, consumer prices are fixed in place of the exchange rate. With no savings
  account, the government's purchases adjust to its budget, or else its largest transfer does.
- A scenario with the right count is still refused if it fixes no price, or if what it fixes leaves
  some quantity undetermined.
- A good that a buyer didn't buy in the table is never bought, but a tax, saving, transfer or inflow
  of zero can be changed. The scale of a tax that nobody pays can be freed, if the scenario sets a
  rate for it.

### The answer
- Where there's more than one equilibrium, the answer is the one that the economy reaches as the shock
  grows, with every change in step. If that one ends partway, none is reported, even if another exists
  under the whole shock.
- Prices and amounts stay above zero, and a scenario can't set a `tax_rate` or a `saving_rate` to 100%
  or more. A shock that would take a price or an amount to zero has no equilibrium. So an industry
  never shuts down, even if stocks could supply all of its good.
- When a rate charged of -100% or lower is refused, the buyer is named. A shock that only passes
  through such a rate has no equilibrium even if it ends the tax, as `set vat_rate(Gov) to -500%` does
  with `set vat_scale to 0`.
- A shock may shrink or end duty, VAT, or all the payments of a government or a world that neither buys
  nor sells. It's answered, unless it would take an amount such as the government's purchases to zero.
  An account that has ended has a blank row and column. If a government's budget was settling something
  else, such as jobs, that's left where it was heading as the payments shrank.

### The output
- The report's real totals add up goods at the table's prices. So a buyer whose `purchases` are fixed
  shows a slight rise when it substitutes.
- A change from a level of zero or less is shown as a difference, and not as a percentage.
- The trade balance, investment and GDP are each a difference of two totals. One that is under a
  trillionth of those totals is shown as zero.
