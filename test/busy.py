#!/usr/bin/env python3
"""Checks that requests which take long to work out don't hold up the rest of the plant.

It counts the answers that go ahead of a request, so the machine's speed doesn't matter.
"""
from plant import OFFICE, STATION, Server

STATIONS = 100


def actions():
    """Enough rules that checking a whole car takes many times as long as any other request."""
    for station in range(STATIONS):
        for position in range(20):
            yield f"s{station} p{position} required"
            for rule in range(19):
                yield f"s{station} p{position} fit P{rule} 1 - when V{rule} and not SPORT"


with Server() as server:
    lines = [f"line base {i + 1} {action}" for i, action in enumerate(actions())]
    server.load(lines)
    server.load([f"release base 1 lines {len(lines)} from 1", "order 1 1 SPORT"])

    # A station keeps asking about a stopped car, with a new tag each time.
    replies = server.burst([(STATION, "ask 1 s0")] * 60 + [(OFFICE, "order 1 2 V1")])
    stops = sum(reply.startswith("stop ") for _, reply in replies)
    assert stops <= 5, f"the correction waited for {stops} stops"
    assert server.station("ask 1 s0").startswith("fit 1 s0 20\n")
