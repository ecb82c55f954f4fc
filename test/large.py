#!/usr/bin/env python3
"""Runs every command of the built program on a large mine, and compares it with a union-find.

The mine is a square grid of work areas with an exit in one corner. Its side can be given as an
argument. At the default, the index is larger than the page cache.
"""
import os
import random
import subprocess
import sys

SIDE = int(sys.argv[1]) if len(sys.argv) > 1 else 500
PLACES = SIDE * SIDE


def run(*arguments, script=(), timeout=None):
    command = [os.environ["PROGRAM"], "pit", *arguments]
    lines = "\n".join(script)
    done = subprocess.run(command, input=lines, stdout=subprocess.PIPE, text=True, check=True, timeout=timeout)
    return done.stdout


def find_regions(tunnels, closed):
    parent = list(range(PLACES))

    def root(place):
        while parent[place] != place:
            parent[place] = parent[parent[place]]
            place = parent[place]
        return place

    for name, (first, second) in tunnels.items():
        if name not in closed:
            parent[root(first)] = root(second)
    return [root(place) for place in range(PLACES)]


def follow(cut_off, output):
    """Keeps the set of areas that are cut off, from the reports alone."""
    for line in output.splitlines():
        if line.startswith("  cut off: "):
            assert line.split()[-1] not in cut_off, line
            cut_off.add(line.split()[-1])
        elif line.startswith("  reconnected: "):
            cut_off.remove(line.split()[-1])
    return cut_off


def compare(cut_off):
    regions = find_regions(tunnels, closed)
    assert cut_off == {f"p{place}" for place in range(PLACES) if regions[place] != regions[0]}
    assert follow(set(), run("status")) == cut_off

    pairs = [tunnels[name] for name in rng.sample(sorted(closed), min(len(closed), 2000))]
    answers = run("drill", script=[f"connected p{a} p{b}" for a, b in pairs]).splitlines()
    expected = [f"p{a} and p{b} are {'' if regions[a] == regions[b] else 'not '}connected" for a, b in pairs]
    assert answers[:-1] == expected


rng = random.Random(1)
tunnels, closed, survey = {}, set(), ["exit p0"]
for place in range(1, PLACES):
    survey.append(f"area p{place}")
    for name, other, exists in [(f"h{place}", place - 1, place % SIDE), (f"v{place}", place - SIDE, place >= SIDE)]:
        if exists:
            tunnels[name] = (other, place)
            survey.append(f"tunnel {name} p{other} p{place}")

run("init")
reports = run("apply", script=survey)
cut_off = follow(set(), reports)

# Close a line of tunnels right across the middle. The last one has no replacement, which takes a
# search of half the mine to find out.
fault = [f"v{PLACES // 2 // SIDE * SIDE + column}" for column in range(SIDE)]
closed.update(fault)
output = run("apply", script=[f"close {name}" for name in fault[:-1]]) + run("close", fault[-1])
assert output.count("region split") == 1
reports += output
compare(follow(cut_off, output))

# Give the two halves one tunnel, and move it. While it still joins them, nobody is cut off.
bridge, ends = fault[0], tunnels[fault[0]]
reports += run("open", bridge)
for first, second, lines in [(0, PLACES - 1, 0), (0, 1, len(cut_off)), (*ends, len(cut_off))]:
    output = run("move", bridge, f"p{first}", f"p{second}")
    assert output.count("\n") == 1 + lines
    reports += output
reports += run("close", bridge)
assert follow(set(), reports) == cut_off

# Then close and open tunnels at random, which leaves many small pockets.
names, churn = list(tunnels), []
for _ in range(PLACES // 3):
    name = rng.choice(names)
    is_closing = rng.random() < 0.85
    if is_closing != (name in closed):
        closed ^= {name}
        churn.append(f"{'close' if is_closing else 'open'} {name}")

churn += [f"open {name}" for name in fault if name in closed]
closed -= set(fault)
output = run("apply", script=churn)
reports += output
compare(follow(cut_off, output))

# Move tunnels at random, whether they're open or closed.
moves = []
for name in rng.sample(names, PLACES // 25):
    first, second = rng.sample(range(PLACES), 2)
    if {first, second} != set(tunnels[name]):
        tunnels[name] = (first, second)
        moves.append(f"move {name} p{first} p{second}")

output = run("apply", script=moves)
reports += output
compare(follow(cut_off, output))

# Output that nobody is reading, as in a pager, doesn't hold up an edit.
for question in ["journal", "status"]:
    with subprocess.Popen([os.environ["PROGRAM"], "pit", question], stdout=subprocess.PIPE) as reader:
        reader.stdout.read(1)
        assert run("exit", "p0", timeout=60) == "exit p0: already on file\n"
        reader.stdout.read()

assert run("journal") == reports
summary = run("check")
assert summary.endswith(f" {len(set(find_regions(tunnels, closed))):,} regions.\n"), summary

os.remove("pit/index")
run("rebuild")
assert run("check") == summary
