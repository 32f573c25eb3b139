#!/usr/bin/env python3
"""Runs the built program on made-up airlines, and checks all that it prints against SPEC.md."""
import copy
import math
import sys
from collections import Counter

sys.dont_write_bytecode = True
from airline import DAY, HUB, MIN_WAITS, Airline, RoundTheClockAirline, SlotAirline, busiest_span, clock, distance
from program import Options, read_report, run


def connections(airline, flights, options):
    """Maps each connection to its wait."""
    found, at = {}, airline.cities
    departures = [f for f in flights if f["from"] == HUB]
    for a in (f for f in flights if f["to"] == HUB):
        for d in departures:
            origin, destination = a["from"], d["to"]
            wait = (d["departs"] - a["arrives"]) % DAY
            min_wait = MIN_WAITS[a["terminal"], d["terminal"]]
            if (origin, destination) in airline.demand and min_wait <= wait <= options.max_wait:
                flown = distance(at[origin], at[HUB]) + distance(at[HUB], at[destination])
                if 100 * flown <= (100 + options.max_detour) * distance(at[origin], at[destination]):
                    found[origin, destination, a["flight"], d["flight"]] = wait
    return found


def next_day(airline, aircraft):
    """Returns the aircraft whose sequence this one flies tomorrow, or None."""
    if aircraft.next_day:
        return next(other for other in airline.aircraft if other.name == aircraft.next_day)
    legs = [f for f in airline.flights if f["flight"] in aircraft.legs]
    return aircraft if legs[-1]["to"] == legs[0]["from"] else None


def ever_flown_by(airline, sequence):
    """Returns each aircraft that flies this one's sequence, in the order that they get to it."""
    found = [sequence]
    while behind := [a for a in airline.aircraft if a.next_day == found[-1].name and a not in found]:
        found += behind
    return found


def short_turns(airline, flights):
    """Describes each turn that's too short, in the program's words."""
    found, by_number = [], {f["flight"]: f for f in flights}
    for sequence in airline.aircraft:
        aircraft = max(ever_flown_by(airline, sequence), key=lambda a: a.turnaround)
        departures = [(leg, by_number[leg]["departs"]) for leg in sequence.legs[1:]]
        if tomorrow := next_day(airline, sequence):
            departures.append((tomorrow.legs[0], by_number[tomorrow.legs[0]]["departs"] + DAY))
        for inbound, (outbound, departs) in zip(sequence.legs, departures):
            if departs - by_number[inbound]["arrives"] < aircraft.turnaround:
                found.append(
                    f"aircraft {aircraft.name} needs {aircraft.turnaround} minutes between {inbound} and {outbound}")
    return found


def check_schedule(airline, rows, step):
    """Returns the revised flights."""
    assert len(rows) == len(airline.flights)
    revised = {}
    for flight, (*shown, shift) in zip(airline.flights, rows):
        assert (shift == "fixed") == (flight["earlier"] == flight["later"] == 0), shown
        shift = 0 if shift == "fixed" else int(shift)
        assert -flight["earlier"] <= shift <= flight["later"] and shift % step == 0, shown
        f = {**flight, "departs": flight["departs"] + shift, "arrives": flight["arrives"] + shift}
        assert shown == [f["flight"], f["from"], f["to"], clock(f["departs"]), clock(f["arrives"])]
        revised[f["flight"]] = f
    flights = list(revised.values())
    assert short_turns(airline, flights) == []
    for limit in airline.limits:
        assert busiest_span(limit, flights) <= limit["limit"], limit
    return flights


def check_passengers(airline, after, rows):
    """Returns the passengers of each city pair."""
    assert len(rows) == len(after) and {tuple(row[:4]): int(row[4]) for row in rows} == after
    on_flight, in_pair = Counter(), Counter()
    for origin, destination, arrival, departure, _, passengers in rows:
        assert int(passengers) >= 0
        on_flight[arrival] += int(passengers)
        on_flight[departure] += int(passengers)
        in_pair[origin, destination] += int(passengers)
    seats_left = {f["flight"]: f["seats"] - on_flight[f["flight"]] for f in airline.flights}
    demand_left = {pair: demand - in_pair[pair] for pair, demand in airline.demand.items()}
    assert min(seats_left.values()) >= 0 and min(demand_left.values()) >= 0
    for origin, destination, arrival, departure in after:  # Nobody is left behind who had room.
        assert 0 in (seats_left[arrival], seats_left[departure], demand_left[origin, destination])
    return in_pair


def check_changes(airline, before, after, in_pair, gains, losses, others):
    """Returns the sum of the lists' changes in passengers."""
    had, has = Counter(key[:2] for key in before), Counter(key[:2] for key in after)
    for rows, expected in [(gains, has - had), (losses, had - has)]:
        assert sorted(tuple(row[:2]) for row in rows) == sorted(expected)
    assert len({tuple(row[:2]) for row in others}) == len(others)
    assert all(row[2] == row[4] and row[5] != row[7] for row in others)
    order = {pair: n for n, pair in enumerate(airline.demand)}
    for rows in gains, losses, others:
        assert rows == sorted(rows, key=lambda row: (-abs(int(row[7]) - int(row[5])), order[tuple(row[:2])]))
        for origin, destination, old, _, new, old_passengers, _, passengers, demand in rows:
            pair = origin, destination
            assert (int(old), int(new)) == (had[pair], has[pair])
            assert (int(passengers), int(demand)) == (in_pair[pair], airline.demand[pair])
            assert int(old_passengers) <= (airline.demand[pair] if had[pair] else 0)
    return sum(int(row[7]) - int(row[5]) for row in gains + losses + others)


def count_unmoved(airline, before, options):
    """Returns the program's count of the supplied schedule, checked connection by connection."""
    fixed = copy.copy(airline)
    fixed.flights = [{**f, "earlier": 0, "later": 0} for f in airline.flights]
    return sum(check_passengers(fixed, before, read_report(run(fixed, options)).connections).values())


def audit(airline, options=Options(), max_fall=math.inf):
    """Returns the connecting passengers before and after. The pairs may lose `max_fall` between them."""
    result = run(airline, options)
    report = read_report(result)
    flights = check_schedule(airline, report.schedule, options.step)
    before, after = connections(airline, airline.flights, options), connections(airline, flights, options)
    in_pair = check_passengers(airline, after, report.connections)
    rise = check_changes(airline, before, after, in_pair, report.gains, report.losses, report.others)
    assert sum(max(int(row[5]) - int(row[7]), 0) for row in report.gains + report.losses + report.others) <= max_fall
    warned = [line.split()[3] for line in result.stderr.splitlines()]
    assert warned == [aircraft.name for aircraft in airline.aircraft if not next_day(airline, aircraft)]

    moved = sum(old != new for old, new in zip(airline.flights, flights))
    assert (report.moved, report.flight_count, report.stages) == (moved, len(flights), None)
    assert report.after == sum(in_pair.values()) == report.before + rise
    assert report.after > report.before if moved else report.after == report.before
    assert options.max_moved is None or moved <= options.max_moved
    assert report.after - report.before >= options.min_gain * moved
    assert report.before >= count_unmoved(airline, before, options)
    assert report.before >= sum(int(row[5]) for row in report.connections if tuple(row[:4]) in before)
    return report.before, report.after


def audit_refusals(airline):
    """Tightens the limits until the supplied schedule breaks them, and checks that each breach is named."""
    tight = copy.copy(airline)
    tight.aircraft = [aircraft._replace(turnaround=aircraft.turnaround + 1) for aircraft in airline.aircraft]
    tight.limits = [{**limit, "limit": max(limit["limit"] - 1, 0)} for limit in airline.limits]
    expected = short_turns(tight, tight.flights)
    for limit in tight.limits:
        if busiest_span(limit, tight.flights) > limit["limit"]:
            movements = limit["movements"].replace("both", "movements")
            expected.append(
                f"{limit['airport']} has more than {limit['limit']} {movements} in the {limit['minutes']} minutes")
    result = run(tight)
    assert (result.returncode, result.stdout) == (1, "")
    *breaches, _ = result.stderr.splitlines()
    assert [line.removeprefix("hubtime: ").split(" from ")[0] for line in breaches] == expected


if __name__ == "__main__":
    for seed in range(12):
        audit(Airline(seed, city_count=8, aircraft_count=4 + 3 * seed))

    OPTIONS = [
        Options(), Options(step=1), Options(step=7, max_wait=75), Options(step=15, max_detour=10),
        Options(max_wait=DAY - 1, max_detour=20), Options(step=4, max_wait=400, max_detour=300),
    ]
    for n, options in enumerate(OPTIONS):
        gains = 0
        for size in range(6):
            airline = RoundTheClockAirline(6 * n + size, city_count=12, aircraft_count=5 + 2 * size)
            before, after = audit(airline, options)
            gains += after > before
            audit_refusals(airline)
        # With a whole day's wait, nearly every route connects already, so there's seldom anything to gain.
        assert gains >= 3 or options.max_wait == DAY - 1, f"too few schedules changed to test {options}"

    # No flight at the hub can move here, except by trading its slot. Not every airline has a trade that pays.
    totals = [audit(SlotAirline(seed, city_count=14, aircraft_count=30 + 8 * seed)) for seed in range(5)]
    assert sum(after > before for before, after in totals) >= 4, totals

    # About the size of India's largest airline. The search gained 7.5% when this was written. Its pairs
    # had to lose 41 passengers between them, and two separate counts would have shown them losing 1,182.
    before, after = audit(Airline(1, city_count=90, aircraft_count=400), max_fall=60)
    assert after > 1.07 * before, (before, after)
