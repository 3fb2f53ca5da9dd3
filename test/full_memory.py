#!/usr/bin/env python3
"""Fills the server's memory with lines, and checks that a car can still be stopped and corrected."""
from support.server import OFFICE, Server

RULE = "fit P 1 - when " + "Z or " * 150 + "A"

with Server(memory="60M") as server:
    server.load(["line base 1 seats driver required when SEATS"])
    server.load(["release base 1 lines 1 from 1", "order 1 1 SEATS"])
    for first in range(1, 20_000, 100):
        replies = server.exchange(OFFICE, [f"line draft {first + i} s{i} p {RULE}" for i in range(100)])
        if "error unavailable" in replies:
            break
    else:
        raise AssertionError("memory never filled up")

    for _ in range(2):
        assert server.station("ask 1 seats") == "stop 1 seats 1\nno-match seats driver"
    assert server.office("order 1 2") == "ok"
    assert server.station("ask 1 seats") == "fit 1 seats 0"
