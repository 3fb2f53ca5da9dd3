#!/usr/bin/env python3
"""Checks that a car with the most options takes about as long to check as one with a single option."""
import time

from plant import Server

LINES = 20_000
MOST_OPTIONS = " ".join(f"{i:03X}" for i in range(2_000))


def slowdown(server, change, actions, car):
    """How many times as long the large order takes, at the best of five tries."""
    server.load([f"line {change} {i + 1} {action}" for i, action in enumerate(actions)])
    server.load([f"release {change} 1 lines {len(actions)} from {car} through {car + 1}"])
    server.load([f"order {car} 1 000", f"order {car + 1} 1 {MOST_OPTIONS}"])

    seconds = {car: [], car + 1: []}
    for each in list(seconds) * 5:
        began = time.monotonic()
        assert server.office(f"preview {each} s0") == f"preview {each} s0 0"
        seconds[each].append(time.monotonic() - began)
    return min(seconds[car + 1]) / min(seconds[car])


with Server() as server:
    factor = slowdown(server, "base", [f"s{i} p required when ZZZ" for i in range(LINES)], 1)
    assert factor < 5, f"the large order took {factor:.0f} times as long"
