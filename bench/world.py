#!/usr/bin/env python3
"""Writes a large company's year and a world table into the current folder, to time the program on.

The tables count in millions. With the defaults, purchases.csv has about 800 MB.
usage: world.py [REGIONS SECTORS DEPARTMENTS SPENDING_ROWS]
"""
import array, multiprocessing, operator, random, sys

regions, sectors, department_count, row_count = map(int, sys.argv[1:] or [49, 200, 2000, 10**6])
size = regions * sectors
rng = random.Random(1)
trades = ["Mining of ores", "Manufacture of goods", "Wholesale trade", "Transport services"]
names = [f"R{at // sectors:02} {trades[at % 4]} sector {at % sectors}" for at in range(size)]
weights = [rng.lognormvariate(0, 1) for _ in range(size)]


def sales(supplier):
    """Returns a supplier's line of the table, and the amounts in it."""
    draw = random.Random(supplier).random
    amounts = array.array("d", [0]) * size
    for buyer in range(size):
        if draw() > 1 / 3:
            least = -2 if buyer // sectors == supplier // sectors else -6
            amounts[buyer] = weights[supplier] * weights[buyer] * 10 ** (least + 3 * (draw() + draw()))
    return names[supplier] + ",%.7g" * size % tuple(amounts) + "\n", amounts


bought = [0] * size
with open("purchases.csv", "w") as file, multiprocessing.get_context("fork").Pool() as pool:
    file.write("supplier," + ",".join(names) + "\n")
    for line, amounts in pool.imap(sales, range(size), 16):
        file.write(line)
        bought = list(map(operator.add, bought, amounts))

with open("industries.csv", "w") as file:
    file.write("industry,output,emissions_kg\n")
    for name, total in zip(names, bought):
        output = total / rng.uniform(0.3, 0.7)
        file.write(f"{name},{output:.7g},{output * 2e5 * rng.lognormvariate(0, 1.2):.7g}\n")

with open("spending.csv", "w") as file:
    file.write("department,industry,amount\n")
    others = ["Catering", "Sundries", "Staff travel", ""]
    suppliers = [rng.sample(names, min(150, size)) + others for _ in range(department_count)]
    spent = {}
    for _ in range(row_count):
        department = rng.randrange(department_count)
        key = department, rng.choice(suppliers[department])
        is_refund = key in spent and rng.random() < 0.04
        cents = -rng.randint(0, spent[key]) if is_refund else int(rng.lognormvariate(11, 1.5))
        spent[key] = spent.get(key, 0) + cents
        file.write(f"Department {department},{key[1]},{cents / 100:.2f}\n")
