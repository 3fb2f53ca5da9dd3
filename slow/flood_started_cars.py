#!/usr/bin/env python3
"""Keeps many requests about started cars open in plants of 250,000 lines, and times the other cars.

Run it in an empty folder, with PROGRAM and PORT set as for the scripts in test/.
"""
import pathlib
import sys
import time

sys.path.insert(0, str(pathlib.Path(__file__).resolve().parent.parent / "test"))
from support.floods import SteadyFlood, expect_plant_to_carry_on, round_robin
from support.plants import grid_plant

# Stations, positions, rules, the limit on memory, and the requests that are kept open.
CASES = [
    (40, 25, 249, "260M", 200, "preview"),
    (40, 25, 249, "260M", 160, "ask"),
    (10, 50, 499, None, 600, "preview"),
    (400, 25, 24, "260M", 1_600, "ask"),
    (1, 50, 4_990, "780M", 200, "preview"),
]

for stations, positions, rules, memory, count, verb in CASES:
    callers = [round_robin(verb, range(1, 11), stations)] * count
    with grid_plant(stations, positions, rules, memory) as server, SteadyFlood(server, callers):
        time.sleep(3)
        expect_plant_to_carry_on(server, corrected_car=103, parts=positions)
