#!/usr/bin/env python3
"""Runs $PROGRAM on a large, dense table whose exact answers are known, and audits what it prints.

Each industry's whole footprint for a unit of money is chosen first, and its direct emissions are
worked out backward from that. So the check needs no solver. usage: large.py [INDUSTRIES DEPARTMENTS]
"""
import collections, operator, os, random, re, subprocess, sys, time

size, department_count = map(int, sys.argv[1:] or [2000, 300])
rng = random.Random(1)

# Each supplier's row is one list of amounts, turned by a place, which is quick to write.
amounts = [int(10 ** (6 * rng.random() ** 4)) for _ in range(size)]
largest_first = sorted(range(size), key=lambda offset: -amounts[offset])
whole = [rng.randint(5, 7) for _ in range(size)]
outputs = [int(sum(amounts) * rng.uniform(1.5, 3)) for _ in range(size)]
emissions = [
    whole[buyer] * outputs[buyer] - sum(map(operator.mul, whole[buyer::-1] + whole[:buyer:-1], amounts))
    for buyer in range(size)
]
budgets = [
    {rng.randrange(size): rng.randrange(10**7) for _ in range(200)} for _ in range(department_count)
]

# Those departments' heaviest chains are all in tier 1. With one supplier, they have to go deeper.
budgets += [{rng.randrange(size): 10**9} for _ in range(20)]

with open("industries.csv", "w") as file:
    file.write("industry,output,emissions_kg\n")
    file.writelines(f"I{at},{outputs[at]},{emissions[at]}\n" for at in range(size))
with open("purchases.csv", "w") as file:
    file.write("supplier," + ",".join(f"I{at}" for at in range(size)) + "\n")
    cells = [str(amount) for amount in amounts]
    file.writelines(f"I{at}," + ",".join(cells[-at:] + cells[:-at]) + "\n" for at in range(size))
with open("spending.csv", "w") as file:
    file.write("department,industry,amount\n")
    for at, budget in enumerate(budgets):
        file.writelines(f"D{at},I{industry},{amount}\n" for industry, amount in budget.items())


def run(*options, **settings):
    command = [os.environ["PROGRAM"], "industries.csv", "purchases.csv", "spending.csv", *options]
    return subprocess.check_output(command, text=True, env=os.environ | settings)


def rows(table):
    return [re.split(" {2,}", line.strip().replace(",", "")) for line in table.splitlines()[1:]]


def check_totals(table):
    """Checks that the last three columns add up both ways, and returns them."""
    figures = [[int(cell) for cell in row[-3:]] for row in rows(table)]
    assert all(listed + remainder == total for listed, remainder, total in figures), table
    assert [sum(column) for column in zip(*figures[:-1])] == figures[-1], table
    return figures


def upstream(rates):
    """Returns what each industry's suppliers emit for a unit of its output, at these rates."""
    return [
        sum(map(operator.mul, rates[buyer::-1] + rates[:buyer:-1], amounts)) / outputs[buyer]
        for buyer in range(size)
    ]


def chain_kg(budget, chain):
    flow = budget[chain[0]]
    for buyer, supplier in zip(chain, chain[1:]):
        flow *= amounts[buyer - supplier] / outputs[buyer]
    return flow * emissions[chain[-1]] / outputs[chain[-1]]


def chains_above(budget, kg):
    """Yields every chain that's heavier than kg. A flow never grows, since no need is above 1."""
    dirtiest = max(map(operator.truediv, emissions, outputs))
    unfinished = [([industry], amount) for industry, amount in budget.items()]
    while unfinished:
        chain, flow = unfinished.pop()
        buyer = chain[-1]
        if flow * emissions[buyer] / outputs[buyer] > kg:
            yield chain
        for offset in largest_first:
            passed_on = flow * amounts[offset] / outputs[buyer]
            if passed_on * dirtiest <= kg:
                break
            unfinished.append((chain + [(buyer - offset) % size], passed_on))


def check_chains(budget, listed, count):
    """Checks each chain's weight, and that none is repeated and no heavier one is left out."""
    chains = [[int(name[1:]) for name in names.split(" <- ")] for _, _, names in listed]
    assert len(set(map(tuple, chains))) == len(chains) == count, listed
    for (kg, tier, _), chain in zip(listed, chains):
        assert len(chain) == int(tier) and abs(int(kg) - chain_kg(budget, chain)) < 1.001, chain
    lightest = min(chain_kg(budget, chain) for chain in chains)
    for chain in chains_above(budget, lightest * (1 + 1e-12)):
        assert chain in chains, f"{chain} is left out"


start = time.monotonic()
report = run()
print(f"{size} industries and {len(budgets)} departments in {time.monotonic() - start:.1f} s")

tier_rates = [list(map(operator.truediv, emissions, outputs))]
while len(tier_rates) < 5:
    tier_rates.append(upstream(tier_rates[-1]))

_, summary, *sections = report.split("\n\n")
assert len(sections) == 3 * len(budgets)
for at, (budget, figures) in enumerate(zip(budgets, check_totals(summary))):
    title, tiers, chains = sections[3 * at : 3 * at + 3]
    assert title == f"== D{at} =="
    assert figures[2] == sum(whole[industry] * amount for industry, amount in budget.items()), title
    *by_tier, all_tiers = check_totals(tiers)
    assert all_tiers == figures and len(by_tier) == len(tier_rates) + 1, title
    for (_, _, kg), rates in zip(by_tier, tier_rates):
        expected = sum(rates[industry] * amount for industry, amount in budget.items())
        assert abs(kg - expected) < 1.002, title

    *listed, remainder, total = rows(chains)
    assert [sum(int(row[0]) for row in listed), int(remainder[0]), int(total[0])] == figures, title
    check_chains(budget, listed, 10)

deeper = run("--chains", "100").split("\n\n")[4::3]
assert len(deeper) == len(budgets)
for budget, chains in zip(budgets, deeper):
    check_chains(budget, rows(chains)[:-2], 100)

assert run(STET_CORES="1") == report, "the report depends on the number of cores"

with_company = run("--company")
heading, summary, title, tiers, chains, *sections = with_company.split("\n\n")
assert title == "== All departments ==" and "\n\n".join([heading, summary, *sections]) == report
own_totals = [[total for _, _, total in check_totals(table)] for table in sections[1::3]]
assert [total for _, _, total in check_totals(tiers)] == [sum(kgs) for kgs in zip(*own_totals)]
pooled = collections.Counter()
for budget in budgets:
    pooled.update(budget)
check_chains(pooled, rows(chains)[:-2], 10)
assert run("--company", STET_CORES="1") == with_company, "the company depends on the number of cores"

# Invisible marks around the names change nothing, in files or through a pipe.
marks = ["", " ", "\ufeff", "\u200e", "\u2066 \u200b"]
files = ["industries.csv", "purchases.csv", "spending.csv"]
pasted = {}
for name in files:
    with open(name, "r+", encoding="utf-8") as file:
        pasted[name] = re.sub(r"[ID]\d+", lambda found: found[0].join(rng.choices(marks, k=2)), file.read())
        file.seek(0)
        file.write(pasted[name])
assert run() == report, "marks around names change the report"
for name in files:
    command = [os.environ["PROGRAM"], *["/dev/stdin" if file == name else file for file in files]]
    assert subprocess.check_output(command, input=pasted[name], encoding="utf-8") == report, name
