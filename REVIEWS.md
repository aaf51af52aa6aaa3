# Reviews

## 2027-01-09, at 6860e16

One bug, a minor one. No wrong figure, panic or slow run was found.

### Bug: `--steps 1` answers a shock whose equilibrium ends partway
Run this scenario on example/taxed-table.csv and example/taxed-accounts.csv:

    set vat_rate(*) to -50%
    set vat_scale to 0

- **The right answer** is exit 4, whatever `--steps` is. On the way, VAT becomes a subsidy that takes
  investment to zero. NOTES.md says that if the equilibrium "ends partway, none is reported, even if
  another exists under the whole shock". Rule 6 lets the steps matter only near README.md's limits,
  and this isn't a near miss: the same scenario written out at 35%, 50% and 70% of its size exits
  with 4, even in one step.
- **What it did.** With 2, 3, 10 or 100 steps it exits with 4, "no equilibrium was found beyond 34% of
  the shock". With `--steps 1` it exits with 0 and prints a full report. The figures are those of
  simply ending VAT, so they aren't wrong in themselves.

It happened in 39 of 3,840 scenarios that moved a tax's rates and its scale together, with duty as
well as VAT, and always with the scale set to 0. It also happened once with a rate of only 10%, on a
generated economy.

### What was tried
- About 90,000 generated economies, each with a scenario, and with payments of up to 18 digits. They
  were rerun with other steps and another unit of money, and each answer's table was added up exactly,
  rounded and not. Two answers that were shown always agreed, and every answer had a rounded table.
- The warning, against a small rise in demand, on thousands more.
- On the second example, every single shock at four sizes, and 12,000 mixed ones at four step counts.
- The time that rounding takes on lopsided tables of small payments, with up to 400 industries.
- Odd account names with each separator, CR LF and a byte-order mark, the table cut short at every
  byte, a link, a line given twice, and the rounded table fed back in.

### For the owner to decide
These are allowed today, but could catch a user out.
- **A rounded table can be out by a few units from 14 digits,** where README.md says "about 15". One
  whose largest payment was 60 trillion had two accounts out by 3. The first example, times 10^13, is
  out by 17 after tourism.txt. Nothing says so when it happens, and `check` would refuse such a table.
  Should the run warn?
- **A name that starts with `-`, `+`, `=` or `@` can gain an apostrophe** in the new table, which keeps
  a spreadsheet from taking it for a formula. So `+65 households` is published as `'+65 households`,
  and `check` then refuses that table with the same accounts file. README.md doesn't mention it.
- **Huge elasticities give a misleading failure.** With all of the first example's set to 1000000, as
  one might write for perfect substitutes, tourism.txt finds "no equilibrium beyond 0% of the shock".
  README.md lists the limit, but the message doesn't point to it.
- **A scale of 1e-9 with a freed rate** can be answered with some step counts and not others, since the
  rate has to reach billions of percent. README.md's limits name amounts that grow so much, but not rates.
