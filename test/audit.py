#!/usr/bin/env python3
"""Runs the built program on made-up airlines, and checks all that it prints against SPEC.md."""
import os
import subprocess
import sys
from collections import Counter

sys.dont_write_bytecode = True
from airline import DAY, HUB, MIN_WAITS, Airline, busiest_span, clock, distance


def connections(airline, flights):
    """Maps each connection to its wait, with the default limits of 180 minutes and 50%."""
    found, at = {}, airline.cities
    departures = [f for f in flights if f["from"] == HUB]
    for a in (f for f in flights if f["to"] == HUB):
        for d in departures:
            origin, destination = a["from"], d["to"]
            wait = (d["departs"] - a["arrives"]) % DAY
            if (origin, destination) in airline.demand and MIN_WAITS[a["terminal"], d["terminal"]] <= wait <= 180:
                flown = distance(at[origin], at[HUB]) + distance(at[HUB], at[destination])
                if flown <= 1.5 * distance(at[origin], at[destination]):
                    found[origin, destination, a["flight"], d["flight"]] = wait
    return found


def check_schedule(airline, rows):
    """Returns the revised flights."""
    assert len(rows) == len(airline.flights)
    revised = {}
    for flight, (*shown, shift) in zip(airline.flights, rows):
        assert (shift == "fixed") == (flight["earlier"] == flight["later"] == 0), shown
        shift = 0 if shift == "fixed" else int(shift)
        assert -flight["earlier"] <= shift <= flight["later"] and shift % 5 == 0, shown
        f = {**flight, "departs": flight["departs"] + shift, "arrives": flight["arrives"] + shift}
        assert shown == [f["flight"], f["from"], f["to"], clock(f["departs"]), clock(f["arrives"])]
        revised[f["flight"]] = f
    for name, turnaround, legs in airline.aircraft:
        next_departures = [revised[leg]["departs"] for leg in legs[1:]] + [revised[legs[0]]["departs"] + DAY]
        for leg, departs in zip(legs, next_departures):
            assert departs - revised[leg]["arrives"] >= turnaround, (name, leg)
    flights = list(revised.values())
    for limit in airline.limits:
        assert busiest_span(limit, flights) <= limit["limit"], limit
    return flights


def check_passengers(airline, after, rows):
    """Returns the passengers of each city pair."""
    assert len(rows) == len(after) and {tuple(row[:4]): int(row[4]) for row in rows} == after
    on_flight, in_pair = Counter(), Counter()
    for origin, destination, arrival, departure, _, passengers in rows:
        assert int(passengers) >= 0
        on_flight[arrival] += int(passengers)
        on_flight[departure] += int(passengers)
        in_pair[origin, destination] += int(passengers)
    seats_left = {f["flight"]: f["seats"] - on_flight[f["flight"]] for f in airline.flights}
    demand_left = {pair: demand - in_pair[pair] for pair, demand in airline.demand.items()}
    assert min(seats_left.values()) >= 0 and min(demand_left.values()) >= 0
    for origin, destination, arrival, departure in after:  # Nobody is left behind who had room.
        assert 0 in (seats_left[arrival], seats_left[departure], demand_left[origin, destination])
    return in_pair


def check_changes(airline, before, after, in_pair, gains, losses):
    had, has = Counter(key[:2] for key in before), Counter(key[:2] for key in after)
    for rows, expected in [(gains, has - had), (losses, had - has)]:
        assert sorted(tuple(row[:2]) for row in rows) == sorted(expected)
        for origin, destination, old, _, new, old_passengers, _, passengers, demand in rows:
            pair = origin, destination
            assert (int(old), int(new)) == (had[pair], has[pair])
            assert (int(passengers), int(demand)) == (in_pair[pair], airline.demand[pair])
            assert int(old_passengers) <= (airline.demand[pair] if had[pair] else 0)


def audit(airline):
    """Returns the connecting passengers before and after."""
    airline.write("in")
    command = [os.environ["PROGRAM"], "in", "--hub", HUB, "--connections"]
    *tables, summary = subprocess.check_output(command, text=True).split("\n\n")
    schedule, gains, losses, listed = ([row.split() for row in table.splitlines()[2:]] for table in tables)
    flights = check_schedule(airline, schedule)
    before, after = connections(airline, airline.flights), connections(airline, flights)
    in_pair = check_passengers(airline, after, listed)
    check_changes(airline, before, after, in_pair, gains, losses)

    moved = sum(old != new for old, new in zip(airline.flights, flights))
    old_total, _, total, _ = summary.split()[-4:]
    assert summary.startswith(f"Flights moved: {moved} of {len(flights)}\n")
    assert int(total) == sum(in_pair.values())
    assert int(total) > int(old_total) if moved else total == old_total
    return int(old_total), int(total)


for seed in range(12):
    audit(Airline(seed, city_count=8, aircraft_count=4 + 3 * seed))

# About the size of India's largest airline. The search gained 7.5% when this was written.
before, after = audit(Airline(1, city_count=90, aircraft_count=400))
assert after > 1.07 * before, (before, after)
