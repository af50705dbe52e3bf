#!/usr/bin/env python3
"""Plans for a household of 12 with 20 goals each, in a made-up catalog of 300 procedures."""
import os
import random
import re
import subprocess

PROCEDURES, PAPERS, HELD, OFFICES, PEOPLE, GOALS = 300, 200, 8, 30, 12, 20

rng = random.Random(0)
owners = ["each person" if rng.random() < 0.7 else "household" for _ in range(PAPERS)]
catalog = [f"office o{n}\n name: Amt {n}\n address: Markt {n}" for n in range(OFFICES)]
catalog += [f"paper p{n}\n name: Papier {n}\n for: {owner}" for n, owner in enumerate(owners)]


def choice(result):
    """Mostly an earlier paper, but now and then one that may close a circle."""
    verb = "surrender" if rng.random() < 0.1 else "show"
    return f"{verb} p{rng.randrange(PAPERS if rng.random() < 0.05 else result)}"


for n in range(PROCEDURES):
    result = HELD + n % (PAPERS - HELD)
    catalog.append(f"procedure q{n}\n name: Verfahren {n}\n office: o{rng.randrange(OFFICES)}")
    catalog.append(f" for: {owners[result]}\n {rng.choice(['gives', 'gives', 'posts'])}: p{result}")
    for _ in range(rng.randint(1, 3)):
        catalog.append(" needs: " + " or ".join(choice(result) for _ in range(rng.choice([1, 1, 2]))))

household = ["household Groß", " language: de"]
household += [f" holds: p{n}" for n in range(HELD)]
household += [f" wants: p{n}" for n in rng.sample(range(HELD, PAPERS), GOALS)]
household += [f"adult Person {n}" for n in range(PEOPLE)]

for name, lines in [("catalog.txt", catalog), ("household.txt", household)]:
    with open(name, "w", encoding="utf-8") as file:
        file.write("\n".join(lines))

command = [os.environ["PROGRAM"], "write", "catalog.txt", "household.txt", "--out", "booklet.html"]
run = subprocess.run(command, capture_output=True, encoding="utf-8", timeout=180)
assert (run.returncode, run.stderr) == (0, ""), run

visits = int(re.match(r"Groß: 185 of 185 goals in (\d+) visits\n", run.stdout)[1])
assert visits <= 28, f"{visits} visits, where 28 are known to be enough"
with open("booklet.html", encoding="utf-8") as file:
    assert file.read().count("<section>") == visits

# With an appointment, that office's first visit moves to the front, and the others follow it.
expected = re.findall(r"\d+\. (Amt .*)", run.stdout)
at = next(v for v, visit in enumerate(expected) if visit.startswith("Amt 1:"))
assert at > 0
expected.insert(0, expected.pop(at))
with open("household.txt", "w", encoding="utf-8") as file:
    file.write("\n".join([household[0], " appointment: o1"] + household[1:]))
run = subprocess.run(command, capture_output=True, encoding="utf-8", timeout=180)
assert (run.returncode, run.stderr) == (0, ""), run
assert run.stdout.startswith("Groß: 185 of 185 goals in "), run.stdout
assert re.findall(r"\d+\. (Amt .*)", run.stdout) == expected, run.stdout

command = [os.environ["PROGRAM"], "after", "catalog.txt", "household.txt", "1"]
run = subprocess.run(command, capture_output=True, encoding="utf-8", timeout=180)
assert (run.returncode, run.stderr) == (0, ""), run
assert "appointment" not in run.stdout and "  done: " in run.stdout

# The household comes back after three visits, and half of what it began with is in the post.
command = [os.environ["PROGRAM"], "after", "catalog.txt", "household.txt", "3"]
with open("household.txt", "w", encoding="utf-8") as file:
    file.write(re.sub(r"holds: (p[4-7])", r"awaits: \1", "\n".join(household)))
run = subprocess.run(command, capture_output=True, encoding="utf-8", timeout=180)
assert (run.returncode, run.stderr) == (0, ""), run
assert "  awaits: " in run.stdout and "  done: " in run.stdout

with open("later.txt", "w", encoding="utf-8") as file:
    file.write(run.stdout)
command = [os.environ["PROGRAM"], "write", "catalog.txt", "later.txt", "--out", "booklet.html"]
run = subprocess.run(command, capture_output=True, encoding="utf-8", timeout=180)
assert (run.returncode, run.stderr) == (0, ""), run
assert run.stdout.startswith("Groß: 185 of 185 goals in "), run.stdout
