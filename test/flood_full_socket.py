#!/usr/bin/env python3
"""Checks that quick requests which come faster than they're answered don't drown others in the socket."""
import time

from support.floods import SteadyFlood, expect_in_time, round_robin
from support.plants import grid_plant, release

with grid_plant(400, 4, 9) as server:
    # An answer for s0 now takes about a millisecond, which is too short to be interrupted.
    release(server, "spares", ["s0 spare fit WHEEL 1 - when SPARE"] * 1_000, "from 11")
    assert server.station("ask 11 s0").startswith("fit ")

    for turn, (verb, cars) in enumerate([("ask", [11]), ("preview", [11]), ("ask", range(5_001, 5_401))]):
        with SteadyFlood(server, [round_robin(verb, cars, 1)] * 1_000, pace=0.05, patience=None):
            time.sleep(3)
            for car in range(100 + 10 * turn, 105 + 10 * turn):
                expect_in_time(server, f"order {car} 2 LHD V2", "ok")
                expect_in_time(server, f"ask {car} s1", f"fit {car} s1 4")

    # It notices a signal too, though its socket is seldom empty.
    with SteadyFlood(server, [round_robin("ask", [11], 1)] * 1_000, pace=0.01, patience=None):
        time.sleep(1)
        server.process.terminate()
        assert server.process.wait(10) == 0
