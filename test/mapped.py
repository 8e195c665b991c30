#!/usr/bin/env python3
"""Runs $PROGRAM --map on a large ledger, and audits the report against a plain model of the map.

Each industry's whole footprint for a unit of money is chosen first, so every category's is known
exactly. usage: mapped.py [ROWS DEPARTMENTS CATEGORIES]
"""
import collections, os, random, re, subprocess, sys, time

row_count, department_count, category_count = map(int, sys.argv[1:] or [10**6, 2000, 3000])
rng = random.Random(1)
size, output = 60, 10**4
whole = {f"I{at}": rng.randint(5, 9) for at in range(size)}
sales = {supplier: [rng.randrange(60) for _ in whole] for supplier in whole}
departments = [f"D{at}" for at in range(department_count)]
named = [f"C{at}" for at in range(category_count)] + ["I1", "I2", "é", "c"]
categories = named + ["", "I3", "Idle", "(excluded)", "No rule"]


def write(name, header, rows):
    with open(name, "w", encoding="utf-8") as file:
        file.write(header + "\n")
        file.writelines(",".join(map(str, row)) + "\n" for row in rows)


def decimal(hundredths):
    return f"{'-' * (hundredths < 0)}{abs(hundredths) // 100}.{abs(hundredths) % 100:02}"


def emissions(at, buyer):
    return whole[buyer] * output - sum(whole[name] * row[at] for name, row in sales.items())


listed = [(name, output, emissions(at, name)) for at, name in enumerate(whole)]
write("industries.csv", "industry,output,emissions_kg", listed + [("Idle", 0, 0)])
table = [(name, *row, 0) for name, row in sales.items()] + [("Idle", *[0] * (size + 1))]
write("purchases.csv", f"supplier,{','.join(whole)},Idle", table)

# Round percents and small amounts make ties for a cent common.
owners = [(name, "") for name in named if rng.random() < 0.9]
owners += [(rng.choice(named), rng.choice(departments)) for _ in range(10 * department_count)]
map_rows = []
for owner in dict.fromkeys(owners):
    left, step = 10_000, rng.choice([1, 1250])
    for target in dict.fromkeys(rng.choices([*whole] + ["Idle", "(excluded)"] * 9, k=rng.randint(1, 4))):
        if left:
            map_rows.append((*owner, target, step * rng.randint(1, left // step)))
            left -= map_rows[-1][-1]
rng.shuffle(map_rows)
rules = collections.defaultdict(list)
for category, department, target, share in map_rows:
    rules[category, department].append((target, share))
write("map.csv", "category,department,industry,percent", ((*row[:3], decimal(row[3])) for row in map_rows))

totals = collections.defaultdict(collections.Counter)
ledger = []
for department, category in zip(rng.choices(departments, k=row_count), rng.choices(categories, k=row_count)):
    cents = int(10 ** (8 * rng.random()) * (rng.random() - 0.05))
    totals[department][category] += cents
    ledger.append((department, category, decimal(cents)))
write("spending.csv", "department,category,amount", ledger)


def split(department, category, cents):
    """Returns each part's target and cents. None stands for what the rule leaves."""
    if cents < 0:
        return [("(excluded)", cents)]
    rule = rules.get((category, department)) or rules.get((category, ""))
    if not rule:
        return [(category if category in whole else None, cents)]
    rule = rule + [(None, 10_000 - sum(share for _, share in rule))]
    parts = [[target, cents * share // 10_000] for target, share in rule]
    by_fraction = sorted(range(len(rule)), key=lambda at: -(cents * rule[at][1] % 10_000))
    for at in by_fraction[: cents - sum(part for _, part in parts)]:
        parts[at][1] += 1
    return parts


def run(*arguments, piped=None, **settings):
    command = [os.environ["PROGRAM"], "industries.csv", "purchases.csv", *arguments]
    return subprocess.check_output(command, input=piped, encoding="utf-8", env=os.environ | settings)


def rows(table):
    """Returns each row's name, and its figures in cents or kilograms."""
    lines = [re.split(" {2,}", line) for line in re.sub("[,.]", "", table).splitlines()[1:]]
    return [(name, list(map(int, figures))) for name, *figures in lines]


def read_categories(table):
    """Checks a table's order and its last line, and returns the figures by name, and their sums."""
    *lines, (label, sums) = rows(table)
    lines = [("" if name == "(no category given)" else name, figures) for name, figures in lines]
    assert lines == sorted(lines, key=lambda line: (-line[1][4], line[0].encode())), table
    assert label == "All categories" and len(dict(lines)) == len(lines), table
    assert sums == [sum(column) for column in zip(*dict(lines).values())], table
    return dict(lines), sums


start = time.monotonic()
report = run("spending.csv", "--map", "map.csv")
print(f"{row_count} rows and {len(map_rows)} rows of rules in {time.monotonic() - start:.1f} s")

_, summary, company_table, *sections = report.split("\n\n")
summary = rows(summary)
assert len(sections) == 4 * len(totals) and [name for name, _ in summary[:-1]] == list(totals)
company, covered_rows = {}, []
for (department, spent), table, (_, overall) in zip(totals.items(), sections[3::4], summary):
    lines, sums = read_categories(table)
    assert lines.keys() == spent.keys() and sums[1:] == overall[:3] + overall[-1:], department
    bought, up, down = collections.Counter(I0=0), [100], [0]
    for category, cents in spent.items():
        expected, hundredths = [cents, 0, 0, 0], 0
        for target, part in split(department, category, cents):
            expected[1 if target in whole else 3 if target == "(excluded)" else 2] += part
            if target in whole:
                bought[target] += part
                hundredths += part * whole[target]

        figures = lines[category]
        assert figures[:4] == expected and abs(100 * figures[4] - hundredths) < 100, (department, category)
        (up if 100 * figures[4] > hundredths else down).append(hundredths % 100)
        company[category] = [a + b for a, b in zip(company.get(category, [0] * 5), figures)]

    assert max(down) <= min(up), f"{department} isn't rounded by largest remainder"
    covered_rows += [(department, industry, decimal(cents)) for industry, cents in bought.items()]

lines, sums = read_categories(company_table)
assert lines == company and sums[1:] == summary[-1][1][:3] + summary[-1][1][-1:]

# The tiers and chains are what the program gives for the covered parts, without a map.
write("covered.csv", "department,industry,amount", covered_rows)
unmapped = run("covered.csv").rstrip("\n").split("\n\n")[2:]
assert unmapped == [part for at, part in enumerate(sections) if at % 4 != 3]

# The company's section follows its categories, and changes nothing else.
start = time.monotonic()
parts = run("spending.csv", "--map", "map.csv", "--company").split("\n\n")
print(f"with --company in {time.monotonic() - start:.1f} s")
assert parts[3] == "== All departments ==" and "\n\n".join(parts[:3] + parts[6:]) == report
own_totals = [[figures[2] for _, figures in rows(table)] for table in sections[1::4]]
assert [figures[2] for _, figures in rows(parts[4])] == [sum(kgs) for kgs in zip(*own_totals)]

# Its chains are those of one department that bought all the covered parts.
write("pooled.csv", "department,industry,amount", (("All", *row[1:]) for row in covered_rows))
assert parts[5].splitlines()[:-2] == run("pooled.csv").split("\n\n")[4].splitlines()[:-2]

with open("spending.csv", encoding="utf-8") as file:
    assert run("/dev/stdin", "--map", "map.csv", piped=file.read(), STET_CORES="1") == report
