# Reviews

Both bugs below have since been fixed. The owner has also settled the trade balance's label, huge
elasticities, workers abroad and marked names. README.md says what holds now.

## 2027-01-09, at e14cf8a

This one looked where the review below didn't. One bug, of speed. No wrong figure or panic was found.

### Bug: high elasticities make a run take a hundred times as long, or more
Run test/large.py in an empty folder, with `PROGRAM` set. It leaves a table.csv and an accounts.csv of
120 industries. Change a column or two of accounts.csv, for every account, and run a mild shock:

| Elasticities | Scenario | Steps | Time on four cores |
|-|-|-|-|
| as they are | `change import_price(*) by 10%` | 10 | 0.3 s |
| `local_or_imported` and `export_demand` 30 | the same | 73 | 10 s |
| `local_or_imported` and `export_demand` 100 | the same | 252 | 29 s |
| `between_goods` 10000 | `change demand(*) by -20%` | | stopped after 7.5 minutes |

- **The right answer** is a report in a second or so. README.md says that "120 industries that all
  trade with each other take under a second", and allows longer only where there's no equilibrium.
  These elasticities are far below its limit of 100,000. Someone might use them for a small economy
  that takes world prices as given, or for goods that are close substitutes.
- **What it did.** It prints nothing while it works, so it looks hung. On the script's table without
  duty and VAT, the last case did give a report, after 9 minutes and 4,653 steps. There, the third case
  took 30 to 40 seconds with `--steps` from 1 to 10000.

To see it quickly, set every `between_goods` in example/accounts.csv to 10000. tourism.txt then takes
1,386 steps. It doesn't always happen: 300 industries with elasticities of 30 took 15 steps.

### What was tried
- A separate model and solver, in Python, on 25,000 generated tables and scenarios. On 13,000 that both
  answered, every figure of `--show csv` and every payment agreed. On 2,400 with no equilibrium, they
  agreed on how far the shock could go. They differed on about 45, mostly where mine gave up first. The
  seven of those that I read were all but undetermined, or had an amount grow a millionfold.
- On 2,700 answers, the report against `--show csv`, and that the rounded table balances and no balanced
  rounding is nearer, with up to about 80 accounts.
- Both examples with elasticities from 0 to 10000, and each kind of quantity that's fixed by default
  set to extremes from 5e-324 to 1e308.
- The time taken with a capital account for each industry, and with 400 households.
- Names that look like codes, dates or parts of a scenario, other encodings, odd ways to write a number,
  files in the wrong order, and a full disk.

### For the owner to decide
- **The report's trade balance is in foreign money, and nothing says so.** On the first example, run
  `set exchange_rate to 1.25`, `fix wage(*)` and `free jobs(*)`. The report has the deficit shrink from
  910 to 863.7. In the new table, which is in local money, it grows to 1,080. Should the row be labelled?
- **Exports that dwindle to nothing are reported as "no equilibrium".** With every `export_demand` in
  the first example at 10000, `change productivity(Farming) by -9%` is answered, with farm exports of
  0.0. At -10% it exits with 4, though farms would just go on selling at home. README.md's limit on
  amounts that shrink ten million times covers this, but the message doesn't point to it.
- **Workers abroad are counted as local employers' staff.** If the world pays a labour account, as for
  seasonal work, "Jobs by employer" still shares all of its `workers` among local employers. Taking 300
  of the first example's Rural remittances through Unskilled changes no employer's starting jobs.

## 2027-01-09, at 6860e16

One bug, a minor one. No wrong figure, panic or slow run was found.

### Bug: `--steps 1` answers a shock whose equilibrium ends partway
Run this scenario on example/taxed-table.csv and example/taxed-accounts.csv:

    set vat_rate(*) to -50%
    set vat_scale to 0

- **The right answer** is exit 4, whatever `--steps` is. On the way, VAT becomes a subsidy that takes
  investment to zero. NOTES.md says that if the equilibrium "ends partway, none is reported, even if
  another exists under the whole shock". Rule 6 lets the steps matter only near README.md's limits,
  and this isn't a near miss: the same scenario written out at 35%, 50% and 70% of its size exits
  with 4, even in one step.
- **What it did.** With 2, 3, 10 or 100 steps it exits with 4, "no equilibrium was found beyond 34% of
  the shock". With `--steps 1` it exits with 0 and prints a full report. The figures are those of
  simply ending VAT, so they aren't wrong in themselves.

It happened in 39 of 3,840 scenarios that moved a tax's rates and its scale together, with duty as
well as VAT, and always with the scale set to 0. It also happened once with a rate of only 10%, on a
generated economy.

### What was tried
- About 90,000 generated economies, each with a scenario, and with payments of up to 18 digits. They
  were rerun with other steps and another unit of money, and each answer's table was added up exactly,
  rounded and not. Two answers that were shown always agreed, and every answer had a rounded table.
- The warning, against a small rise in demand, on thousands more.
- On the second example, every single shock at four sizes, and 12,000 mixed ones at four step counts.
- The time that rounding takes on lopsided tables of small payments, with up to 400 industries.
- Odd account names with each separator, CR LF and a byte-order mark, the table cut short at every
  byte, a link, a line given twice, and the rounded table fed back in.

### For the owner to decide
These are allowed today, but could catch a user out.
- **A rounded table can be out by a few units from 14 digits,** where README.md says "about 15". One
  whose largest payment was 60 trillion had two accounts out by 3. The first example, times 10^13, is
  out by 17 after tourism.txt. Nothing says so when it happens, and `check` would refuse such a table.
  Should the run warn?
- **A name that starts with `-`, `+`, `=` or `@` can gain an apostrophe** in the new table, which keeps
  a spreadsheet from taking it for a formula. So `+65 households` is published as `'+65 households`,
  and `check` then refuses that table with the same accounts file. README.md doesn't mention it.
- **Huge elasticities give a misleading failure.** With all of the first example's set to 1000000, as
  one might write for perfect substitutes, tourism.txt finds "no equilibrium beyond 0% of the shock".
  README.md lists the limit, but the message doesn't point to it.
- **A scale of 1e-9 with a freed rate** can be answered with some step counts and not others, since the
  rate has to reach billions of percent. README.md's limits name amounts that grow so much, but not rates.
