#!/usr/bin/env python3
"""Compares each capped plan with every other plan or stage that the program offers for the same airline.

It takes several minutes. Run it in an empty folder, with the built program as $PROGRAM.
"""
import os
import random
import sys

sys.dont_write_bytecode = True
sys.path.insert(0, os.path.join(os.path.dirname(__file__), "../test"))
from airline import DenseAirline, SlotAirline
from program import Options, read_report, run

CAPS = [2, 3, 4, 6, 10]


def offers(airline, options):
    """Returns the flights moved and the gain, with no stages and after each."""
    report = read_report(run(airline, options, "--stages"))
    return [(0, 0)] + [(stage.moved, stage.after - report.before) for stage in report.stages]


def shares(airline):
    """Maps each cap to its plan's gain, as a share of the best that fits."""
    capped = {cap: offers(airline, Options(max_moved=cap)) for cap in CAPS}
    others = sum([*capped.values(), *(offers(airline, Options(min_gain=gain)) for gain in (1, 8))], [])
    best = {cap: max(gain for moved, gain in others if moved <= cap) for cap in CAPS}
    return {cap: capped[cap][-1][1] / best[cap] if best[cap] else 1 for cap in CAPS}


results = []
for seed in range(40):
    rng = random.Random(seed)
    kind, sizes = (SlotAirline, (25, 50)) if seed % 2 else (DenseAirline, (45, 75))
    airline = kind(seed, city_count=rng.choice([14, 20]), aircraft_count=rng.randrange(*sizes))
    results += [(round(share, 2), kind.__name__, seed, cap) for cap, share in shares(airline).items()]
short = sorted(result for result in results if result[0] < 0.8)
print(f"{len(results)} plans gained {sum(result[0] for result in results) / len(results):.1%} of the best, and the worst {min(results)}")
assert not short, short
