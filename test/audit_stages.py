#!/usr/bin/env python3
"""Checks the built program's stages, cap and least gain against the model in audit.py."""
import copy
import sys
from collections import Counter

sys.dont_write_bytecode = True
from airline import Airline, DenseAirline, RoundTheClockAirline, SlotAirline, busiest_span
from audit import audit, check_schedule, connections, short_turns
from program import Options, read_report, run


def audit_stages(airline, options):
    """Returns the flights moved and the passengers, as supplied and after each stage."""
    result = run(airline, options, "--stages")
    report = read_report(result)
    *tables, _, totals = result.stdout.split("\n\n")
    assert "\n\n".join([*tables, totals]) == run(airline, options).stdout

    waiting = {row[0]: row[-1] for row in report.schedule if row[-1] not in ("fixed", "0")}
    revised = check_schedule(airline, report.schedule, options.step)
    stops, had = [(0, report.before)], Counter(key[:2] for key in connections(airline, airline.flights, options))
    for n, stage in enumerate(report.stages, 1):
        moves = stage.moves
        assert moves == [f"{flight} {shift}" for flight, shift in waiting.items() if f"{flight} {shift}" in moves]
        waiting = {flight: shift for flight, shift in waiting.items() if f"{flight} {shift}" not in moves}
        assert (stage.number, (stage.moved_before, stage.before)) == (n, stops[-1])
        assert stage.moved == stage.moved_before + len(moves)
        assert stage.gain == stage.after - stage.before >= max(options.min_gain * len(moves), 1)

        flights = [old if old["flight"] in waiting else new for old, new in zip(airline.flights, revised)]
        assert short_turns(airline, flights) == []
        assert all(busiest_span(limit, flights) <= limit["limit"] for limit in airline.limits)
        has = Counter(key[:2] for key in connections(airline, flights, options))
        for listed, pairs in [(stage.gains, has - had), (stage.losses, had - has)]:
            assert listed == (", ".join(f"{a} to {b}" for a, b in airline.demand if (a, b) in pairs) or "None")
        stops.append((stage.moved, stage.after))
        had = has
    assert not waiting and stops[-1][1] == report.after
    return stops


def audit_terms(airline, options):
    """Audits the stages, and then a plan that's capped at the middle one. Returns how many there are."""
    stops = audit_stages(airline, options)
    cap, passengers = stops[len(stops) // 2]
    capped = options._replace(max_moved=cap)
    audit(airline, capped)
    moved, total = audit_stages(airline, capped)[-1]
    assert total - options.min_gain * moved >= passengers - options.min_gain * cap
    return len(stops) - 1


def audit_weak_moves(airline, options):
    """Puts each moved flight back, and has the program count what's lost, if that can be flown."""
    report = read_report(run(airline, options))
    revised = check_schedule(airline, report.schedule, options.step)
    assert revised != airline.flights
    for old, new in zip(airline.flights, revised):
        if old == new:
            continue
        fixed = copy.copy(airline)
        fixed.flights = [{**(old if f is new else f), "earlier": 0, "later": 0} for f in revised]
        if (result := run(fixed)).returncode != 1:
            assert read_report(result).after <= report.after - options.min_gain, old


if __name__ == "__main__":
    for airline, options in [
        (Airline(2, city_count=30, aircraft_count=62), Options()),
        (Airline(0, city_count=20, aircraft_count=40), Options(min_gain=4)),
        (RoundTheClockAirline(0, city_count=12, aircraft_count=15), Options(step=7, min_gain=2)),
        (SlotAirline(0, city_count=14, aircraft_count=40), Options()),
    ]:
        assert audit_terms(airline, options) >= 2, f"too few stages to test {options}"

    # Even following chains, one of this airline's moves seems to carry passengers, and doesn't.
    audit_weak_moves(DenseAirline(4, city_count=20, aircraft_count=60), Options(min_gain=2))

    # The stages that fit gain 214 here, and the next takes them to 247 with one flight too many.
    before, after = audit(Airline(1, city_count=30, aircraft_count=62), Options(max_moved=12))
    assert after - before > 225, (before, after)
