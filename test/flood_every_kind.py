#!/usr/bin/env python3
"""Draws floods of every kind, and checks that none keeps out a correction or a good car.

An argument is the seed.
"""
import contextlib
import itertools
import random
import sys
import time

from support.floods import SteadyFlood, expect_in_time
from support.plants import GOOD, HITCH, TOWING, grid_plant, release

STATIONS = 400
STARTED_CARS = range(11, 21)
SPORTY_CARS = range(5_001, 5_401)
TOWING_CARS = range(6_001, 6_201)

# What a flood can be made of.
SUBJECTS = {
    "asks about one stopped car": ("ask {car} {station}", TOWING_CARS[:1]),
    "asks about many stopped cars": ("ask {car} {station}", TOWING_CARS),
    "asks about cars that stop everywhere": ("ask {car} {station}", SPORTY_CARS),
    "asks about cars with no order": ("ask {car} {station}", range(7_001, 7_401)),
    "asks about started cars": ("ask {car} {station}", STARTED_CARS),
    "previews of started cars": ("preview {car} {station}", STARTED_CARS),
    "previews of waiting cars": ("preview {car} {station}", range(500, 600)),
    "previews that try a request": ("preview {car} {station} if cancel 999 2", STARTED_CARS),
    "checks": ("check from {car}", range(1, 999)),
}
MANNERS = {
    "a new tag each second": dict(pace=1, patience=None),
    "five new tags each second": dict(pace=0.2, patience=None),
    "one at a time": dict(pace=1, patience=1),
    "as fast as they're answered": dict(),
}

rng = random.Random(int(sys.argv[1]) if sys.argv[1:] else 1)


def commands(form, cars, stations, seed):
    draws = random.Random(seed)
    while True:
        yield form.format(car=draws.choice(cars), station=f"s{draws.randrange(stations)}")


def draw_flood(server, subject):
    count, stations = rng.choice([600, 1_500, 3_000]), rng.choice([1, 40, STATIONS])
    manner = rng.choice(list(MANNERS))
    print(f"{count} {subject} at {stations} stations, {manner}", flush=True)
    return SteadyFlood(server, [commands(*SUBJECTS[subject], stations, rng.random())] * count, **MANNERS[manner])


def expect_corrections_and_starts(server, turn):
    """A new car starts, and so does a stopped one once its order is corrected."""
    expect_in_time(server, f"line other{turn} 1 s1 mat required when MATS", "ok")
    if rng.random() < 0.5:
        expect_in_time(server, f"release other{turn} 1 lines 1 from 5001 through {TOWING_CARS[-turn]}", "ok")
    expect_in_time(server, f"cancel {900 + turn} 2", "ok")
    expect_in_time(server, f"ask {100 + turn} s1", f"fit {100 + turn} s1 4")
    expect_in_time(server, f"order {TOWING_CARS[-turn]} 2 {GOOD}", "ok")
    expect_in_time(server, f"ask {TOWING_CARS[-turn]} s1", f"fit {TOWING_CARS[-turn]} s1 4")


with grid_plant(STATIONS, 4, 9, memory="140M") as server:
    # Station s0 has half of the lines.
    release(server, "spares", ["s0 spare fit WHEEL 1 - when SPARE"] * 16_000, "from 11")
    release(server, "bad", [HITCH], "from 11")
    server.load([f"order {car} 1 {TOWING}" for car in TOWING_CARS])

    for car in STARTED_CARS:
        assert server.station(f"ask {car} s1").startswith("fit ")

    # Until a car has been inspected once, nothing tells it from a good one.
    for car in TOWING_CARS:
        assert server.station(f"ask {car} s1") == f"stop {car} s1 1\nno-match s99 hitch"
    for car in SPORTY_CARS:
        assert server.station(f"ask {car} s1").startswith(f"stop {car} s1 50\n")

    # With no flood, nobody is turned away or has to ask twice.
    for verb, reply in [("ask", "fit"), ("ask", "fit"), ("preview", "preview")]:
        callers = [itertools.repeat(f"{verb} 50 s{station}") for station in range(STATIONS)]
        with SteadyFlood(server, callers, pace=60, patience=60) as at_once:
            at_once.wait_until_each_hears(reply, 20)

    for turn, subject in enumerate(SUBJECTS, start=1):
        with contextlib.ExitStack() as floods:
            for each in [subject, rng.choice(list(SUBJECTS))]:
                floods.enter_context(draw_flood(server, each))
            time.sleep(2)
            expect_corrections_and_starts(server, turn)
