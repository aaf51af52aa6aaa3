#!/usr/bin/env python3
"""Runs the built program on a large economy, whose industries differ a millionfold in size.

Every industry buys from every other. It's run without duty and VAT, and then with them, and each
new table is rounded too. Last, it's timed with high elasticities. To try another number of
industries, pass it.

It leaves its files in the working folder, for the times in README.md. accounts.csv has the
elasticities that were drawn, and accounts-30.csv and accounts-100.csv have the high ones.
"""
import csv, math, os, pathlib, random, resource, subprocess, sys

count = int(sys.argv[1]) if len(sys.argv) > 1 else 120
rng = random.Random(1)
industries = [f"Industry {n}" for n in range(count)]
factors = [f"Labour {n}" for n in range(6)] + ["Capital", "Land"]
households = [f"Household {n}" for n in range(10)]
kinds = {name: name.split()[0].lower() for name in industries + factors + households}
kinds.update(Land="capital", Government="government", Savings="savings", World="world")
cells = {payee: dict.fromkeys(kinds, 0) for payee in kinds}


def send_round(amount, *circle):
    for payer, payee in zip(circle, circle[1:] + circle[:1]):
        cells[payee][payer] += int(amount)


size = {name: 10 ** rng.uniform(5, 11) for name in industries}
for at, name in enumerate(industries):
    for other in industries[:at]:
        send_round(min(size[name], size[other]) * rng.uniform(1, 20) / count, name, other)
    for household in households:
        send_round(size[name] * rng.uniform(0.5, 1.5), name, rng.choice(factors), household)
    for buyers in [["World"], ["Savings"], ["Government"], ["Government", "Savings"]]:
        send_round(size[name] * rng.uniform(1, 3), name, rng.choice(factors), rng.choice(households), *buyers)
    send_round(size[name], name, "World")
    send_round(size[name], name, "Government")


def shown(choice, accounts="accounts.csv"):
    command = [os.environ["PROGRAM"], "run", "table.csv", accounts, "scenario.txt", "--show", choice]
    _, *rows = csv.reader(subprocess.check_output(command, text=True).splitlines())
    return rows


def check_rounded(after):
    wholes = [[int(cell or 0) for cell in row[1:]] for row in shown("rounded")]
    assert len(wholes) == len(after)
    for at, name in enumerate(kinds):
        assert sum(wholes[at]) == sum(row[at] for row in wholes), name
        assert all(abs(whole - amount) < 1 for whole, amount in zip(wholes[at], after[at])), name


def receipts_after(scenario):
    with open("table.csv", "w") as file:
        csv.writer(file).writerows([["", *kinds]] + [[name, *row.values()] for name, row in cells.items()])
    with open("accounts.csv", "w") as file:
        file.write("account,kind,between_factors,between_goods,local_or_imported,export_demand\n")
        for name, kind in kinds.items():
            file.write(f"{name},{kind},{rng.uniform(0.2, 1.5)},{rng.random()},{rng.uniform(0, 4)},{rng.uniform(2, 8)}\n")
    pathlib.Path("scenario.txt").write_text(scenario)

    rows = shown("payments")
    after = [[float(cell or 0) for cell in row[1:]] for row in rows]
    assert len(after) == len(kinds)
    for at, row in enumerate(after):
        assert math.isclose(sum(row), sum(each[at] for each in after), rel_tol=1e-9), rows[at][0]
    check_rounded(after)
    return dict(zip(kinds, map(sum, after)))


receipts = receipts_after("change demand(*) by -20%\nchange productivity(Industry 0) by -30%\n")
assert receipts["World"] < 0.99 * sum(cells["World"].values()), "imports should have fallen"

kinds.update(Duty="duty", VAT="vat")
cells = {payee: {payer: cells.get(payee, {}).get(payer, 0) for payer in kinds} for payee in kinds}
for name in industries:
    send_round(size[name] * rng.uniform(0, 0.3), name, "Duty", "Government")
    send_round(size[name] * rng.uniform(0, 0.1), name, "VAT", "Government")
for name in households:
    send_round(sum(cells[industry][name] for industry in industries) * 0.1, name, "VAT", "Government")

receipts = receipts_after("set duty_scale to 0\nfix saving(Government)\nfree vat_scale\n")
assert receipts["Duty"] == 0 and receipts["VAT"] > cells["Government"]["VAT"], "VAT should replace duty"


def figures_with(elasticity):
    """Returns the whole economy's changes as imports get dearer, and the processor time they took."""
    with open("accounts.csv") as file:
        header, *rows = csv.reader(file)
    accounts = f"accounts-{elasticity}.csv"
    with open(accounts, "w") as file:
        csv.writer(file).writerows([header] + [row[:4] + [elasticity, elasticity] for row in rows])
    pathlib.Path("scenario.txt").write_text("change import_price(*) by 10%\n")

    start = resource.getrusage(resource.RUSAGE_CHILDREN).ru_utime
    changes = {row[1]: float(row[5] or 0) for row in shown("csv", accounts) if row[0] == "Whole economy"}
    return changes, resource.getrusage(resource.RUSAGE_CHILDREN).ru_utime - start


if count == 120:
    for elasticity, gdp, exports in [(30, -0.7405569998, -71.0320568186), (100, -1.0350418923, -98.8835840608)]:
        changes, seconds = figures_with(elasticity)
        assert math.isclose(changes["Real GDP"], gdp) and math.isclose(changes["Exports"], exports), changes

        # The limit is five seconds on four cores. A clock would also count a busy machine's other work.
        assert seconds < 5 * 4, f"elasticities of {elasticity} took {seconds:.0f} s of processor time"
