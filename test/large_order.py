#!/usr/bin/env python3
"""Checks that a car with the most options takes about as long to check as one with a single option."""
import time

from support.plants import SHAPES, draft_shape, release_drafts
from support.server import Server

LINES = 20_000
MOST_OPTIONS = " ".join(f"{i:03X}" for i in range(2_000))


def slowdown(shape):
    """How many times as long the large order takes, at the best of five tries."""
    with Server() as server:
        release_drafts(server, draft_shape(server, shape, LINES, "ZZZ"))
        server.load(["order 1 1 000", f"order 2 1 {MOST_OPTIONS}"])
        seconds = {1: [], 2: []}
        for car in [1, 2] * 5:
            began = time.monotonic()
            assert server.office(f"preview {car} s0") == f"preview {car} s0 0"
            seconds[car].append(time.monotonic() - began)

    return min(seconds[2]) / min(seconds[1])


for name, shape in SHAPES.items():
    factor = slowdown(shape)
    assert factor < 5, f"with the shape `{name}`, the large order took {factor:.0f} times as long"
