#!/usr/bin/env python3
"""Checks that more look aheads than the server lets wait don't keep out a correction or a start.

Like flood_fair_turns.py, it counts the answers that go ahead of a request, and not seconds.
"""
from support.floods import UNAVAILABLE, Flood
from support.plants import release
from support.server import Server

WAVES, WAVE_SIZE = 12, 100
FLOODS = {
    "checks": ["check from 1"],
    "previews": ["preview 1 s0"],
    "both": ["check from 1 if withdraw base 1", "preview 1 s0 if order 1 2"],
}


def answers_ahead(flood, commands, car):
    """Adds a wave to the flood, and then corrects and starts the car, with no retries."""
    for i in range(WAVE_SIZE):
        flood.send(commands[i % len(commands)])
    order, ask = flood.send(f"order {car} 2"), None
    count = 0
    while True:
        tag, reply = flood.receive()
        if tag == order:
            assert reply == "ok", reply
            ask = flood.send(f"ask {car} s0")
        elif tag == ask:
            assert reply == f"fit {car} s0 0", reply
            return count
        elif reply != UNAVAILABLE:
            assert reply.startswith(("checked ", "preview ")), reply
            count += 1


for name, commands in FLOODS.items():
    with Server(open_files=1_024) as server, Flood(server) as flood:
        release(server, "c", [f"s{i % 100} p{i % 7} fit P 1 - when SPORT" for i in range(60_000)], "from 1")
        server.load(["line base 1 s0 p0 required"])
        server.load([f"order {car} 1 SPORT" for car in range(1_000, 1_000 + WAVES)])
        server.load([f"order {car} 1" for car in range(1, 1_000)])

        for car in range(1_000, 1_000 + WAVES):
            count = answers_ahead(flood, commands, car)
            assert count < WAVE_SIZE // 2, f"car {car} waited for {count} {name}"
