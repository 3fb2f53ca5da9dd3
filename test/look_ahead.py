#!/usr/bin/env python3
"""Checks 2,801 cars against a change of 20 lines in a plant of 16,200, on the built server."""
import random
import time

from support.server import OFFICE, Server

STATIONS, POSITIONS, CARS = 60, 30, 2_801
CODES = [f"O{i}" for i in range(40)]


def base_actions():
    """Each position has eight rules, of which every car meets just one."""
    for station in range(STATIONS):
        for position in range(POSITIONS):
            yield f"s{station} p{position} required"
            codes = [CODES[(station + position + 7 * bit) % len(CODES)] for bit in range(3)]
            for rule in range(8):
                tests = [code if rule >> bit & 1 else f"not {code}" for bit, code in enumerate(codes)]
                yield f"s{station} p{position} fit P{rule} 1 45Nm when {' and '.join(tests)}"


def change_actions():
    """A new part at each of ten stations. The last one's rule forgets the cars with O0."""
    for station in range(10):
        yield f"s{station} new required"
        yield f"s{station} new fit CLIP 1 -" + (" when not O0" if station == 9 else "")


with Server() as server:
    lines = [f"line base {i + 1} {action}" for i, action in enumerate(base_actions())]
    server.load(lines + [f"line EC-1 {i + 1} {action}" for i, action in enumerate(change_actions())])
    server.load([f"release base 1 lines {len(lines)} from 1"])

    rng = random.Random(1)
    orders = {car: [code for code in CODES if rng.random() < 0.1] for car in range(1, CARS + 1)}
    server.load([f"order {car} 1 {' '.join(codes)}" for car, codes in orders.items()])

    began = time.monotonic()
    server.exchange(OFFICE, [f"preview {car} s0" for car in range(1, 281)])
    previewing = (time.monotonic() - began) * CARS / 280

    release = "release EC-1 1 lines 20 from 1"
    broken = [car for car, codes in orders.items() if "O0" in codes]
    began = time.monotonic()
    found = server.check(1, f"if {release}")
    checking = time.monotonic() - began
    assert found == (CARS, CARS - len(broken), [f"{car} breaks no-match s9 new" for car in broken])
    print(f"checking took {checking:.1f} s, and previewing would take {previewing:.1f} s")
    assert checking < previewing

    # The stations then get what was foretold.
    server.load([release])
    for car in range(1, 101):
        expected = f"stop {car} s0 1\nno-match s9 new" if car in broken else f"fit {car} s0 31\nnew CLIP "
        assert server.station(f"ask {car} s0").startswith(expected)
