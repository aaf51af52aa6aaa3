#!/usr/bin/env python3
"""Checks the built program's new table and main figures against a plain model of the example.

The model is written from README.md with the textbook's formulas. It finds the equilibrium as a
market would, by raising the price of whatever is scarce, and not by Newton's method.
"""
import csv, math, os, pathlib, subprocess

EXAMPLE = pathlib.Path(__file__).resolve().parent.parent / "example"
SCENARIO = """
change demand(Tourism) by -20%
change productivity(Farming) by -10%
change import_price(Transport) by 30%
change inflow(Rural) by 15%
change tax_rate(Hotels) by 2 points
change jobs(Skilled) by -5%
"""


def read_table(lines):
    header, *rows = csv.reader(lines)
    return {(payer, row[0]): float(cell or 0) for row in rows for payer, cell in zip(header[1:], row[1:])}


base = read_table(open(EXAMPLE / "table.csv"))
accounts = {row["account"]: row for row in csv.DictReader(open(EXAMPLE / "accounts.csv"))}
total = {name: sum(base[payer, name] for payer in accounts) for name in accounts}


def of_kind(*kinds):
    return [name for name in accounts if accounts[name]["kind"] in kinds]


industries, factors = of_kind("industry"), of_kind("labour", "capital")
households = of_kind("household")


def choose(parts, elasticity):
    """Each part is its base value, its price and what a unit of it buys from each seller."""
    parts = [part for part in parts if part[0]]
    if not parts:
        return 0, 1, {}
    whole, power = sum(part[0] for part in parts), 1 - elasticity
    price = sum(value / whole * own**power for value, own, _ in parts) ** (1 / power)
    return whole, price, {
        seller: value / whole * (price / own) ** elasticity * amount
        for value, own, amounts in parts
        for seller, amount in amounts.items()
    }


def basket(buyer, prices):
    def elasticity(column):
        return float(accounts[buyer][column] or 0) + 1e-7 * (accounts[buyer][column] == "1")

    def parts(sellers):
        return [(base[buyer, seller], prices[seller], {seller: prices[seller]}) for seller in sellers]

    abroad = 1.3 if buyer == "Transport" else 1
    local = choose(parts(industries), elasticity("between_goods"))
    imports = (base[buyer, "World"], abroad, {"World": abroad})
    goods = choose([local, imports], elasticity("local_or_imported"))
    return choose([choose(parts(factors), elasticity("between_factors")), goods], 0)


def one_round(prices, paid):
    """Everyone spends what they received last round. Returns the new prices and payments."""
    income = {name: sum(paid[payer, name] for payer in accounts) for name in accounts}
    new_prices, new = dict(prices), dict.fromkeys(base, 0.0)
    baskets = {name: basket(name, prices) for name in industries + households + ["Government", "Savings"]}
    cpi = sum(baskets[h][0] * baskets[h][1] for h in households) / sum(baskets[h][0] for h in households)

    def spend(buyer, money):
        _, price, amounts = baskets[buyer]
        for seller, amount in amounts.items():
            new[buyer, seller] = money * amount / price

    for name in industries:
        rate = base[name, "Government"] / total[name] + 0.02 * (name == "Hotels")
        cost = baskets[name][0] / total[name] * baskets[name][1] / (0.9 if name == "Farming" else 1)
        new_prices[name] = cost / (1 - rate)
        new[name, "Government"] = rate * income[name]
        spend(name, (1 - rate) * income[name])
        demand = base["World", name] * (0.8 if name == "Tourism" else 1)
        new["World", name] = demand * prices[name] ** (1 - float(accounts[name]["export_demand"] or 0))
    for name in factors:
        earned = prices[name] * total[name] * (0.95 if name == "Skilled" else 1)
        new_prices[name] *= (income[name] / earned) ** 0.03
        for owner in accounts:
            new[name, owner] = base[name, owner] / total[name] * earned
    for name in households:
        for payee in households + ["Government", "Savings"]:
            new[name, payee] = base[name, payee] / total[name] * income[name]
        spend(name, baskets[name][0] / total[name] * income[name])
        new["Government", name] = base["Government", name] * cpi
    for name in households + ["Government", "Savings"]:
        new["World", name] = base["World", name] * (1.15 if name == "Rural" else 1)
    spend("Government", baskets["Government"][0] * baskets["Government"][1])
    new["Government", "Savings"] = income["Government"] - sum(new["Government", payee] for payee in accounts)
    spend("Savings", income["Savings"])
    return new_prices, new


prices, paid = dict.fromkeys(industries + factors, 1.0), base
for _ in range(5000):
    prices, paid = one_round(prices, paid)

pathlib.Path("scenario.txt").write_text(SCENARIO)
files = [EXAMPLE / "table.csv", EXAMPLE / "accounts.csv", "scenario.txt"]
printed = subprocess.check_output([os.environ["PROGRAM"], "run", *files, "--show", "payments"], text=True)
found = read_table(printed.splitlines())
assert found.keys() == paid.keys()
for cell, expected in paid.items():
    # The formulas here can't take an elasticity of exactly 1, so they're only this close.
    assert math.isclose(found[cell], expected, rel_tol=1e-6), (cell, found[cell], expected)


def figures(prices, paid):
    """The figures that SPEC.md asks for, by their section, row and measure."""
    income = {name: sum(paid[payer, name] for payer in accounts) for name in accounts}
    rows = {}
    for name in industries:
        rows["Output", name, "output"] = income[name] / prices[name]
        rows["Output", name, "price"] = prices[name]
        if base["World", name]:
            rows["Exports", name, "exports"] = paid["World", name] / prices[name]
    for name in of_kind("labour"):
        rows["Jobs", name, "jobs"] = int(accounts[name]["workers"]) * income[name] / prices[name] / total[name]
        rows["Jobs", name, "wage"] = prices[name]
    for name in households:
        after_tax = income[name] - paid[name, "Government"]
        rows["Purchasing power", name, "purchasing power"] = after_tax / basket(name, prices)[1]
    imports = sum(paid[name, "World"] for name in accounts if name not in factors)
    rows["Whole economy", "Trade balance", "level"] = sum(paid["World", name] for name in industries) - imports
    return rows


printed = subprocess.check_output([os.environ["PROGRAM"], "run", *files, "--show", "csv"], text=True)
found = {(row["section"], row["item"], row["measure"]): row for row in csv.DictReader(printed.splitlines())}
for column, state in [("before", (dict.fromkeys(prices, 1.0), base)), ("after", (prices, paid))]:
    for key, expected in figures(*state).items():
        assert math.isclose(float(found[key][column]), expected, rel_tol=1e-6), (found[key], expected)
