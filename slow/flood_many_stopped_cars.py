#!/usr/bin/env python3
"""Has stations keep asking about stopped cars in a plant of 250,000 lines, and times the other cars.

Run it in an empty folder, with PROGRAM and PORT set as for the scripts in test/.
"""
import pathlib
import sys
import time

sys.path.insert(0, str(pathlib.Path(__file__).resolve().parent.parent / "test"))
from support.floods import SteadyFlood, each_station_asks, expect_in_time, expect_plant_to_carry_on
from support.plants import GOOD, HITCH, TOWING, grid_plant, release
from support.server import timed


def keep_asking_about(server, cars):
    with SteadyFlood(server, each_station_asks(cars), pace=1, patience=1) as flood:
        timed("  each has had its stop", lambda: flood.wait_until_each_hears("stop", 60))
        expect_in_time(server, "ask 203 s0", "fit 203 s0 25")
        expect_in_time(server, f"order {cars[49]} 2 {GOOD}", "ok")
        expect_in_time(server, f"ask {cars[49]} s49", f"fit {cars[49]} s49 25")


with grid_plant(400, 25, 24) as server:
    with SteadyFlood(server, each_station_asks([5001] * 150), pace=1, patience=None):
        time.sleep(15)
        expect_plant_to_carry_on(server, corrected_car=5001, parts=25)

with grid_plant(400, 25, 24) as server:
    keep_asking_about(server, range(5001, 5101))

    # These stop at every station, which is quick to find even the first time.
    with SteadyFlood(server, each_station_asks(range(5101, 5401)), pace=1, patience=1):
        time.sleep(1)
        expect_in_time(server, "ask 204 s0", "fit 204 s0 25")

# These cars have just one problem, so each inspection goes through the whole rule book.
with grid_plant(399, 25, 24) as server:
    release(server, "bad", [HITCH], "from 6001")
    server.load([f"order {car} 1 {TOWING}" for car in range(6001, 6101)])
    keep_asking_about(server, range(6001, 6101))
