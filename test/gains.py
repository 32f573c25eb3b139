#!/usr/bin/env python3
"""Audits the plans for airlines on which a better plan is known than a quick search finds."""
import sys

sys.dont_write_bytecode = True
from airline import DenseAirline, RoundTheClockAirline, SlotAirline, SpokeAirline
from audit import audit
from program import Options

# Each of these totals takes a single move or a trade whose gain the running count misses.
for airline, least in [
    (SpokeAirline(1487, city_count=14, aircraft_count=37), 4098),
    (RoundTheClockAirline(341, city_count=14, aircraft_count=23), 2639),
    (SlotAirline(220, city_count=14, aircraft_count=32), 3474),
]:
    _, after = audit(airline)
    assert after >= least, (len(airline.flights), after, least)

# Another plan that fits each of these caps gains this much. With one flight, that's the most there is.
for airline, known in [
    (SlotAirline(29, city_count=20, aircraft_count=25), {6: 17}),
    (DenseAirline(50, city_count=20, aircraft_count=55), {1: 36, 2: 63}),
    (DenseAirline(0, city_count=14, aircraft_count=70), {3: 86, 6: 139}),
    (SlotAirline(402, city_count=30, aircraft_count=115), {6: 75}),
]:
    for cap, gain in known.items():
        before, after = audit(airline, Options(max_moved=cap))
        assert after - before >= (gain if cap == 1 else 0.8 * gain), (len(airline.flights), cap, after - before)
