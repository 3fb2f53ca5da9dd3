#!/usr/bin/env python3
"""Checks that a car with the most options takes about as long to check as one with a single option."""
import collections
import shutil
import time

from support.server import Server

LINES = 20_000
MOST_OPTIONS = " ".join(f"{i:03X}" for i in range(2_000))

# Each is a way for a rule book to be large, and gives line i's change, station and position.
SHAPES = {
    "stations": lambda i: ("base", f"s{i}", "p"),
    "positions": lambda i: ("base", "s0", f"p{i}"),
    "rules": lambda i: ("base", "s0", "p"),
    "changes": lambda i: (f"EC-{i}", "s0", "p"),
}


def slowdown(shape):
    """How many times as long the large order takes, at the best of five tries."""
    counts, lines = collections.Counter(), []
    for change, station, position in map(shape, range(LINES)):
        counts[change] += 1
        lines.append(f"line {change} {counts[change]} {station} {position} fit P 1 - when ZZZ")

    with Server() as server:
        server.load(lines)
        server.load([f"release {change} 1 lines {count} from 1" for change, count in counts.items()])
        server.load(["order 1 1 000", f"order 2 1 {MOST_OPTIONS}"])
        seconds = {1: [], 2: []}
        for car in [1, 2] * 5:
            began = time.monotonic()
            assert server.office(f"preview {car} s0") == f"preview {car} s0 0"
            seconds[car].append(time.monotonic() - began)

    shutil.rmtree("data")
    return min(seconds[2]) / min(seconds[1])


for name, shape in SHAPES.items():
    factor = slowdown(shape)
    assert factor < 5, f"with many {name}, the large order took {factor:.0f} times as long"
