# Notes

## Open questions
- SPEC.md names no model. This one is a standard single-country model of one year: competitive
  industries, constant elasticities of substitution, and exports that sell less as they get dearer.
- Does "tourism falls by a fifth" mean that demand falls, so that cheaper holidays win some visitors
  back, or that a fifth fewer come whatever the price? A scenario can say either.
- "Clear every market" is taken to include labour, so by default wages move and total jobs don't. A
  scenario can fix a wage and free the jobs instead.

## Rules that must always hold
1. A table is refused unless each account's whole-number receipts exactly equal its payments.
2. No shock is run until the model reproduces the original table.
3. A scenario that fixes too many or too few quantities is rejected with the count.
4. I'm never shown an answer in which a market doesn't clear or an account doesn't balance.
5. What I fixed stays where I put it, and the whole shock is applied.
6. The answer doesn't depend on the unit of money, or on how many steps the shock took.
