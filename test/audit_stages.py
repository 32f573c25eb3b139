#!/usr/bin/env python3
"""Checks the built program's stages, cap and least gain against the model in audit.py."""
import copy
import re
import sys
from collections import Counter

sys.dont_write_bytecode = True
from airline import Airline, DenseAirline, RoundTheClockAirline, SlotAirline, busiest_span
from audit import Options, audit, check_schedule, connections, read_report, run, short_turns

STAGE = re.compile(
    r"Stage (\d+): passengers (\d+) -> (\d+) \(\+(\d+)\), flights moved (\d+) -> (\d+)\n"
    r"  Moves: (.+)\n  Gain a connection: (.+)\n  Lose a connection: (.+)\n")


def audit_stages(airline, options):
    """Returns the flights moved and the passengers, as supplied and after each stage."""
    *tables, section, summary = run(airline, options, "--stages").stdout.split("\n\n")
    assert "\n\n".join([*tables, summary]) == run(airline, options).stdout
    stages = list(STAGE.finditer(section + "\n"))
    assert section + "\n" == "Stages\n" + ("".join(stage[0] for stage in stages) or "None\n")

    rows = [row.split() for row in tables[0].splitlines()[2:]]
    waiting = {row[0]: row[-1] for row in rows if row[-1] not in ("fixed", "0")}
    revised = check_schedule(airline, rows, options.step)
    old_total, _, total, _ = summary.split()[-4:]
    stops, had = [(0, int(old_total))], Counter(key[:2] for key in connections(airline, airline.flights, options))
    for n, stage in enumerate(stages, 1):
        number, before, after, gain, moved_before, moved = map(int, stage.groups()[:6])
        moves = stage[7].split(", ")
        assert moves == [f"{flight} {shift}" for flight, shift in waiting.items() if f"{flight} {shift}" in moves]
        waiting = {flight: shift for flight, shift in waiting.items() if f"{flight} {shift}" not in moves}
        assert (number, (moved_before, before)) == (n, stops[-1])
        assert moved == moved_before + len(moves) and gain == after - before >= max(options.min_gain * len(moves), 1)

        flights = [old if old["flight"] in waiting else new for old, new in zip(airline.flights, revised)]
        assert short_turns(airline, flights) == []
        assert all(busiest_span(limit, flights) <= limit["limit"] for limit in airline.limits)
        has = Counter(key[:2] for key in connections(airline, flights, options))
        for listed, pairs in [(stage[8], has - had), (stage[9], had - has)]:
            assert listed == (", ".join(f"{a} to {b}" for a, b in airline.demand if (a, b) in pairs) or "None")
        stops.append((moved, after))
        had = has
    assert not waiting and stops[-1][1] == int(total)
    return stops


def audit_terms(airline, options):
    """Audits the stages, and then a plan that's capped at the middle one. Returns how many there are."""
    stops = audit_stages(airline, options)
    cap, passengers = stops[len(stops) // 2]
    capped = options._replace(max_moved=cap)
    audit(airline, capped)
    moved, total = audit_stages(airline, capped)[-1]
    assert total - options.min_gain * moved >= passengers - options.min_gain * cap
    return len(stops) - 1


def audit_weak_moves(airline, options):
    """Puts each moved flight back, and has the program count what's lost, if that can be flown."""
    schedule, *_, summary = read_report(run(airline, options))
    revised = check_schedule(airline, schedule, options.step)
    assert revised != airline.flights
    for old, new in zip(airline.flights, revised):
        if old == new:
            continue
        fixed = copy.copy(airline)
        fixed.flights = [{**(old if f is new else f), "earlier": 0, "later": 0} for f in revised]
        if (result := run(fixed)).returncode != 1:
            assert int(read_report(result)[-1].split()[-2]) <= int(summary.split()[-2]) - options.min_gain, old


if __name__ == "__main__":
    for airline, options in [
        (Airline(2, city_count=30, aircraft_count=62), Options()),
        (Airline(0, city_count=20, aircraft_count=40), Options(min_gain=4)),
        (RoundTheClockAirline(0, city_count=12, aircraft_count=15), Options(step=7, min_gain=2)),
        (SlotAirline(0, city_count=14, aircraft_count=40), Options()),
    ]:
        assert audit_terms(airline, options) >= 2, f"too few stages to test {options}"

    # Even following chains, one of this airline's moves seems to carry passengers, and doesn't.
    audit_weak_moves(DenseAirline(4, city_count=20, aircraft_count=60), Options(min_gain=2))

    # The stages that fit gain 214 here, and the next takes them to 247 with one flight too many.
    before, after = audit(Airline(1, city_count=30, aircraft_count=62), Options(max_moved=12))
    assert after - before > 225, (before, after)
