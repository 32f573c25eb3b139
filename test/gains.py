#!/usr/bin/env python3
"""Audits the plans for airlines on which a better plan is known than a quick search finds."""
import sys

sys.dont_write_bytecode = True
from airline import RoundTheClockAirline, SlotAirline, SpokeAirline
from audit import audit

# Each of these totals takes a single move or a trade whose gain the running count misses.
for airline, least in [
    (SpokeAirline(1487, city_count=14, aircraft_count=37), 4098),
    (RoundTheClockAirline(341, city_count=14, aircraft_count=23), 2639),
    (SlotAirline(220, city_count=14, aircraft_count=32), 3474),
]:
    _, after = audit(airline)
    assert after >= least, (len(airline.flights), after, least)
