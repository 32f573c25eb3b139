#!/usr/bin/env python3
"""Plans made-up airlines in rounds, each from the flights.csv that the last one saved."""
import copy
import csv
import os
import re
import sys

sys.dont_write_bytecode = True
from airline import DAY, Airline, RoundTheClockAirline, clock
from audit import check_schedule, next_day
from program import FOLDER, Options, read_report, run_on_folder

FLIGHTS = f"{FOLDER}/flights.csv"


def read_saved():
    with open(FLIGHTS, newline="") as file:
        return list(csv.DictReader(file))


def plan_in_rounds(airline, rounds, options=Options()):
    """Returns the flights that moved in each round, and whether a refused save cut the rounds short."""
    for n, flight in enumerate(airline.flights):
        flight["Our remark"] = ["", 'The "early", bird', "two\nlines", " 007 "][n % 4]
    airline.write(FOLDER)
    names, moves, current = sorted(os.listdir(FOLDER)), [], copy.copy(airline)
    for _ in range(rounds):
        had = read_saved()
        result = run_on_folder(options, "--save", FLIGHTS)
        is_refused = "would misread" in result.stderr
        printed = read_report(result, exit_code=3 if is_refused else 0).schedule

        # The model's times run on from round to round, so this checks the turns as they'll really be flown.
        flights = check_schedule(current, printed, options.step)
        for first, flight in zip(airline.flights, flights):
            drift = flight["departs"] - first["departs"]
            assert -first["earlier"] <= drift <= first["later"]
            flight["earlier"], flight["later"] = first["earlier"] + drift, first["later"] - drift
        moves.append(sum(old != new for old, new in zip(current.flights, flights)))
        current.flights = flights

        saved = read_saved()
        assert sorted(os.listdir(FOLDER)) == names
        assert is_refused == changes_day(current), result.stderr
        if is_refused:
            assert saved == had and re.search(r"so that F\d+ ", result.stderr), result.stderr
            return moves, True
        assert [(row["departs"], row["arrives"]) for row in saved] == [(row[3], row[4]) for row in printed]
        assert [list(row.items()) for row in saved] == [
            [(key, clock(value) if key in ("departs", "arrives") else str(value)) for key, value in flight.items()]
            for flight in flights
        ]
    return moves, False


def changes_day(airline):
    """Whether a sequence now spans 24 hours, or begins on another day than the one that follows it."""
    departs = {flight["flight"]: flight["departs"] for flight in airline.flights}
    for aircraft in airline.aircraft:
        starts, tomorrow = departs[aircraft.legs[0]], next_day(airline, aircraft)
        if departs[aircraft.legs[-1]] - starts >= DAY or tomorrow and departs[tomorrow.legs[0]] // DAY != starts // DAY:
            return True
    return False


results = [
    plan_in_rounds(RoundTheClockAirline(seed, city_count=12, aircraft_count=12), 3, Options(max_moved=4))
    for seed in range(20)
]
assert sum(sum(moves[1:]) > 0 for moves, _ in results) >= 10, f"too few later rounds moved a flight: {results}"
assert any(is_refused for _, is_refused in results), "no sequence crossed midnight"

# About the size of India's largest airline. Its first round moved 69 flights when this was written.
moves, is_refused = plan_in_rounds(Airline(1, city_count=90, aircraft_count=400), 2)
assert moves[0] > 50 and not is_refused, moves
