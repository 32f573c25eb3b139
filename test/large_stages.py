#!/usr/bin/env python3
"""Audits the stages of a large airline, with a cap and a least gain."""
import sys

sys.dont_write_bytecode = True
from airline import Airline
from audit_stages import audit_stages
from program import Options

# About the size of India's largest airline. It gained 387 in 18 stages when this was written.
stops = audit_stages(Airline(1, city_count=90, aircraft_count=400), Options(max_moved=40, min_gain=1))
assert len(stops) > 12 and stops[-1][0] <= 40 and stops[-1][1] - stops[0][1] > 370, stops
