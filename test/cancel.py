#!/usr/bin/env python3
"""Cancels a long run of cars on the built server, and checks past them before and after a kill."""
from support.server import OFFICE, STATION, Server, timed

CARS = 20_000
LAST_CAR, LAST_VERSION = 999_999_999_999, 2**63 - 1
MOST_OPTIONS = " ".join(f"{i:03X}" for i in range(2_000))
KEPT, CANCELLED = [1, CARS], range(2, CARS)


def all_stop(cars):
    """What a check finds if just these cars are waiting, since no rule matches any car."""
    return len(cars), 0, [f"{car} stops no-match seats driver" for car in cars]


with Server() as server:
    server.load(["line base 1 seats driver required", "release base 1 lines 1 from 1"])
    server.load([f"order {car} 1 LHD" for car in range(1, CARS + 1)] + [f"order {LAST_CAR} 1 {MOST_OPTIONS}"])
    server.load([f"cancel {car} 2" for car in CANCELLED] + [f"cancel {LAST_CAR} {LAST_VERSION}"])

    for _ in range(2):
        assert timed("check past them", lambda: server.check(1)) == all_stop(KEPT)
        assert set(server.exchange(STATION, [f"ask {car} seats" for car in CANCELLED])) == {"error unknown-car"}
        assert set(server.exchange(OFFICE, [f"order {car} 1 LHD" for car in CANCELLED])) == {"error stale 2"}
        assert server.office(f"order {LAST_CAR} {LAST_VERSION}") == f"error stale {LAST_VERSION}"

        tried = f"if cancel 1 2 if cancel {CARS} 2" + "".join(f" if order {car} 3" for car in range(2, 8))
        assert server.check(1, tried) == all_stop(range(2, 8))

        server.kill()
        server.start()
