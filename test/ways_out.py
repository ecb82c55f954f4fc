#!/usr/bin/env python3
"""Runs `risks` and `escape` on mines of 100,000 places and up to 130,000 tunnels, in several shapes.

Each answer has to be right, and to take under two seconds. That's processor time, since other
scripts run beside this one.
"""
import random
import resource

from program import run

PLACES, TUNNELS = 100_000, 130_000
LAST = PLACES - 1
CHAIN = [(place, place + 1) for place in range(LAST)]


def ask(*arguments):
    def seconds_used():
        usage = resource.getrusage(resource.RUSAGE_CHILDREN)
        return usage.ru_utime + usage.ru_stime

    before = seconds_used()
    lines = run(*arguments).splitlines()
    seconds = seconds_used() - before
    print(f"{' '.join(arguments)}: {seconds:.2f} s")
    assert seconds < 2
    return lines


def make(mine, links):
    """Place p0 is the exit, the others are work areas, and tunnel tN is the Nth link."""
    run(mine, "init")
    places = ["exit p0"] + [f"area p{place}" for place in range(1, PLACES)]
    run(mine, "apply", script=places + [f"tunnel t{n} p{a} p{b}" for n, (a, b) in enumerate(links)])


def make_ring(mine):
    make(mine, CHAIN)
    run(mine, "tunnel", "return", f"p{LAST}", "p0")


def down_the_chain(start, mark=lambda tunnel: ""):
    return ["  route to p0"] + [f"    t{n} to p{n}{mark(n)}" for n in reversed(range(start))]


def work_areas(count):
    return f"{count:,} work area{'' if count == 1 else 's'}"


def summary(one_way_out, cut_off):
    return f"{one_way_out} of {work_areas(LAST)} with one way out, {cut_off} cut off"


def test_chain():
    """Every tunnel is critical."""
    make("chain", CHAIN)
    assert ask("chain", "risks") == [
        summary(LAST, 0),
        *(f"  one way out: p{place}, through t{place - 1}" for place in sorted(range(1, PLACES), key=str)),
        *(f"  critical tunnel: t{n}, for {work_areas(LAST - n)}" for n in range(LAST)),
    ]
    route = down_the_chain(LAST, lambda _: " (critical)")
    assert ask("chain", "escape", f"p{LAST}") == [f"p{LAST} has one way out", *route]


def test_ring():
    """No tunnel is critical."""
    make_ring("ring")
    assert ask("ring", "risks") == [summary(0, 0)]
    onward = [f"    t{n} to p{n + 1}" for n in range(40_000, LAST)]
    routes = [*down_the_chain(40_000), "  route to p0", *onward, "    return to p0"]
    assert ask("ring", "escape", "p40000") == ["p40000 has two ways out", *routes]


def test_broken_ring():
    """It's cut twice on one side and once on the other, so the longer route is the better."""
    make_ring("broken")
    run("broken", "apply", script=["close t0", "close t89999", "close return"])
    route = down_the_chain(89_999, lambda tunnel: " (closed)" if tunnel == 0 else "")
    assert ask("broken", "escape", "p89999") == ["p89999 is cut off", *route]
    assert ask("broken", "risks")[0] == summary(0, LAST)


def test_hub():
    """One place has every tunnel, and the first spokes are doubled."""
    doubled = TUNNELS - LAST
    make("hub", [(0, 1 + n % LAST) for n in range(TUNNELS)])
    assert ask("hub", "risks")[0] == summary(LAST - doubled, 0)
    routes = ["  route to p0", "    t0 to p0", "  route to p0", f"    t{LAST} to p0"]
    assert ask("hub", "escape", "p1") == ["p1 has two ways out", *routes]


def drill_each(mine, tunnels):
    """Returns the areas that each tunnel cuts off, if it alone is closed."""
    script = [f"{verb} {name}" for name in tunnels for verb in ["close", "open"]]
    trapped = {}
    for line in run(mine, "drill", script=script).splitlines():
        if line.startswith("close "):
            areas = trapped[line.split()[1].rstrip(":")] = set()
        elif line.startswith("  cut off: "):
            areas.add(line.split()[-1])
    return trapped


def count_routes(mine, place, links, trapped):
    """Follows the routes that `escape` shows, which have to lead out and share no tunnel."""
    lines, at, used = ask(mine, "escape", place)[1:], "p0", set()
    for name, _, to, *mark in map(str.split, lines):
        if name == "route":
            assert at == "p0"
            at = place
            continue
        assert {f"p{end}" for end in links[int(name[1:])]} == {at, to} and name not in used
        assert name not in trapped or bool(mark) == (place in trapped[name])
        at, used = to, used | {name}
    assert at == "p0"
    return lines.count("  route to p0")


def test_maze():
    """A random tree with extra tunnels, added in no order, so that every lookup is far from the last."""
    rng = random.Random(1)
    links = [(rng.randrange(place), place) for place in range(1, PLACES)]
    links += [tuple(rng.sample(range(PLACES), 2)) for _ in range(TUNNELS - LAST)]
    rng.shuffle(links)
    make("maze", links)
    risks = [line.replace(",", "").split() for line in ask("maze", "risks")[1:]]
    through = {words[3]: words[5] for words in risks if words[0] == "one"}
    counts = {words[2]: int(words[4]) for words in risks if words[0] == "critical"}

    # A drill of a tunnel cuts off as many areas as `risks` gave for it, and of any other cuts off none.
    drilled = list(counts)[:100] + [f"t{n}" for n in rng.sample(range(TUNNELS), 1000)]
    trapped = drill_each("maze", drilled)
    assert all(len(trapped[name]) == counts.get(name, 0) for name in drilled)
    assert all(area in trapped[name] for area, name in through.items() if name in trapped)

    safe = next(f"p{place}" for place in reversed(range(PLACES)) if f"p{place}" not in through)
    assert count_routes("maze", min(trapped[drilled[0]]), links, trapped) == 1
    assert count_routes("maze", safe, links, trapped) == 2


test_chain()
test_ring()
test_broken_ring()
test_hub()
test_maze()
