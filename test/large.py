#!/usr/bin/env python3
"""Edits, questions, checks and rebuilds a large mine, and compares it with a union-find.

The mine is a square grid of work areas with an exit in one corner. Its side can be given as an
argument. At the default, the index is larger than the page cache.
"""
import os
import random
import sys

from program import run, start

SIDE = int(sys.argv[1]) if len(sys.argv) > 1 else 500
PLACES = SIDE * SIDE

# A line of tunnels right across the middle.
FAULT = [f"v{PLACES // 2 // SIDE * SIDE + column}" for column in range(SIDE)]


class Mine:
    """The mine `pit` and a plain model of it. Every edit goes to both."""

    def __init__(self):
        run("pit", "init")
        self.tunnels = {}  # the numbers of each one's places
        self.closed = set()
        self.reports = ""
        self.cut_off = set()  # going by the reports alone

    def edit(self, line):
        return self._note([line], run("pit", *line.split()))

    def apply(self, script):
        return self._note(script, run("pit", "apply", script=script))

    def _note(self, script, output):
        for verb, name, *places in map(str.split, script):
            if verb in ("tunnel", "move"):
                self.tunnels[name] = tuple(int(place[1:]) for place in places)
            elif verb == "close":
                self.closed.add(name)
            elif verb == "open":
                self.closed.remove(name)

        for line in output.splitlines():
            if line.startswith("  cut off: "):
                assert line.split()[-1] not in self.cut_off, line
                self.cut_off.add(line.split()[-1])
            elif line.startswith("  reconnected: "):
                self.cut_off.remove(line.split()[-1])

        self.reports += output
        return output

    def find_regions(self):
        parent = list(range(PLACES))

        def root(place):
            while parent[place] != place:
                parent[place] = parent[parent[place]]
                place = parent[place]
            return place

        for name, (first, second) in self.tunnels.items():
            if name not in self.closed:
                parent[root(first)] = root(second)
        return [root(place) for place in range(PLACES)]


def listed_as_cut_off(output):
    return [line.split()[-1] for line in output.splitlines() if line.startswith("  cut off: ")]


def compare_with_model(mine, rng):
    regions = mine.find_regions()
    assert mine.cut_off == {f"p{place}" for place in range(PLACES) if regions[place] != regions[0]}
    assert listed_as_cut_off(run("pit", "status")) == sorted(mine.cut_off)

    pairs = [mine.tunnels[name] for name in rng.sample(sorted(mine.closed), min(len(mine.closed), 2000))]
    answers = run("pit", "drill", script=[f"connected p{a} p{b}" for a, b in pairs]).splitlines()
    expected = [f"p{a} and p{b} are {'' if regions[a] == regions[b] else 'not '}connected" for a, b in pairs]
    assert answers[:-1] == expected


def enter_grid(mine):
    script = ["exit p0"]
    for place in range(1, PLACES):
        script.append(f"area p{place}")
        if place % SIDE:
            script.append(f"tunnel h{place} p{place - 1} p{place}")
        if place >= SIDE:
            script.append(f"tunnel v{place} p{place - SIDE} p{place}")
    mine.apply(script)


def split_in_half(mine):
    """The last tunnel has no replacement, which takes a search of half the mine to find out."""
    output = mine.apply([f"close {name}" for name in FAULT[:-1]]) + mine.edit(f"close {FAULT[-1]}")
    assert output.count("region split") == 1


def move_a_bridge(mine):
    """Gives the two halves one tunnel, and moves it. While it still joins them, nobody is cut off."""
    bridge, ends, half = FAULT[0], mine.tunnels[FAULT[0]], set(mine.cut_off)
    mine.edit(f"open {bridge}")
    for first, second, areas in [(0, PLACES - 1, 0), (0, 1, len(half)), (*ends, len(half))]:
        assert mine.edit(f"move {bridge} p{first} p{second}").count("\n") == 1 + areas
    mine.edit(f"close {bridge}")
    assert mine.cut_off == half


def close_and_open_at_random(mine, rng):
    """This leaves many small pockets, and reopens the fault."""
    names, closed, script = list(mine.tunnels), set(mine.closed), []
    for _ in range(PLACES // 3):
        name = rng.choice(names)
        is_closing = rng.random() < 0.85
        if is_closing != (name in closed):
            closed ^= {name}
            script.append(f"{'close' if is_closing else 'open'} {name}")
    mine.apply(script + [f"open {name}" for name in FAULT if name in closed])


def move_at_random(mine, rng):
    """Moves tunnels whether they're open or closed."""
    script = []
    for name in rng.sample(list(mine.tunnels), PLACES // 25):
        first, second = rng.sample(range(PLACES), 2)
        if {first, second} != set(mine.tunnels[name]):
            script.append(f"move {name} p{first} p{second}")
    mine.apply(script)


def ask_for_ways_out(mine):
    """A union-find only knows who is cut off. ways_out.py checks the rest of these answers."""
    assert listed_as_cut_off(run("pit", "risks")) == sorted(mine.cut_off)
    trapped = min(mine.cut_off)
    assert run("pit", "escape", trapped).startswith(f"{trapped} is cut off\n")
    free = max({f"p{place}" for place in range(PLACES)} - mine.cut_off)
    assert run("pit", "escape", free).startswith(f"{free} has ")


def leave_output_unread():
    """Output that nobody is reading, as in a pager, doesn't hold up an edit."""
    for question in ["journal", "status"]:
        with start("pit", question) as reader:
            reader.stdout.read(1)
            assert run("pit", "exit", "p0", timeout=60) == "exit p0: already on file\n"
            reader.stdout.read()


def check_and_rebuild(mine):
    assert run("pit", "journal") == mine.reports
    summary = run("pit", "check")
    assert summary.endswith(f" {len(set(mine.find_regions())):,} regions.\n"), summary

    os.remove("pit/index")
    run("pit", "rebuild")
    assert run("pit", "check") == summary


def main():
    mine, rng = Mine(), random.Random(1)
    enter_grid(mine)

    split_in_half(mine)
    compare_with_model(mine, rng)
    move_a_bridge(mine)

    close_and_open_at_random(mine, rng)
    compare_with_model(mine, rng)

    move_at_random(mine, rng)
    compare_with_model(mine, rng)

    ask_for_ways_out(mine)
    leave_output_unread()
    check_and_rebuild(mine)


main()
