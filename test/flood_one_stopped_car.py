#!/usr/bin/env python3
"""Checks that 400 stations which keep asking about one stopped car don't shut out the rest of the plant."""
import time

from support.floods import SteadyFlood, each_station_asks, expect_plant_to_carry_on, round_robin
from support.plants import grid_plant

stations = each_station_asks([5001] * 400)

# Each has a new tag every second.
with grid_plant(400, 4, 9) as server, SteadyFlood(server, stations, pace=1, patience=None):
    time.sleep(15)
    expect_plant_to_carry_on(server, corrected_car=5001, parts=4)

# Each waits for its answer, and the office keeps previews open too.
previews = [round_robin("preview", range(500, 510), 400)] * 200
with grid_plant(400, 4, 9) as server, SteadyFlood(server, stations, patience=1), SteadyFlood(server, previews):
    time.sleep(15)
    expect_plant_to_carry_on(server, corrected_car=5001, parts=4)
