#!/usr/bin/env python3
"""Looks ahead in the rule books that are slowest to check, each of all 250,000 lines, and times it.

Run it in an empty folder, with PROGRAM and PORT set as for the scripts in test/. With the argument
`worst`, every condition is as long as it can be, and is evaluated to its end.
"""
import pathlib
import sys
import time

sys.path.insert(0, str(pathlib.Path(__file__).resolve().parent.parent / "test"))
from support.floods import Flood
from support.plants import SHAPES, draft_shape, release_drafts
from support.server import Server, timed

LINES, CARS = 250_000, 4
PADDING = "Z or " * 159 if sys.argv[1:] == ["worst"] else ""


def look_ahead(server, shape):
    counts = draft_shape(server, shape, LINES, f"{PADDING}A")
    server.load([f"order {car} 1" for car in range(1, CARS + 1)] + ["order 100 1"])

    drafts = " ".join(f"if withdraw c{i} 1" for i in range(3))
    reply = timed("  try withdrawing drafts", lambda: server.office(f"check from 1 through 1 {drafts}"))
    assert reply == "checked 1 changed 0 listed 1 end\n1 stops no-lines"

    # Every station is touched, and every rule matches car 1.
    release_drafts(server, counts)
    moves = [f"if release c{i % 3} {i + 2} lines {counts[f'c{i % 3}']} from 1 through 999" for i in range(7)]
    server.socket.settimeout(60)
    tried = " ".join(moves) + " if order 1 2 A"
    assert timed("  preview", lambda: server.office(f"preview 2 s0 {tried}")) == "preview 2 s0 0"
    assert timed("  one reply", lambda: server.office(f"check from 2 {tried}")).startswith("checked ")
    checked, changed, listed = timed("  every car", lambda: server.check(1, f"through {CARS} {tried}"))
    assert (checked, changed) == (CARS, 0) and len(listed) == 1
    assert listed[0].startswith("1 breaks not-required s0 p")

    with Flood(server) as flood:
        for _ in range(50):
            flood.send(f"check from 1 {tried}")
            flood.send(f"preview 1 s0 {tried}")
        time.sleep(0.5)
        began = time.monotonic()
        assert timed("  correct a car meanwhile", lambda: server.office("order 100 2 B")) == "ok"
        assert timed("  start it", lambda: server.station("ask 100 s0")) == "fit 100 s0 0"
        assert time.monotonic() - began < 8

    status = pathlib.Path(f"/proc/{server.process.pid}/status").read_text()
    print("  most memory:", status.split("VmHWM:")[1].split("\n")[0].strip())


for name, shape in SHAPES.items():
    print(name, flush=True)
    with Server() as server:
        look_ahead(server, shape)
