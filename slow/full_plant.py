#!/usr/bin/env python3
"""Fills the server with all the 250,000 lines that it holds, and times it.

Run it in an empty folder, with PROGRAM and PORT set as for the scripts in test/. With the argument
`worst`, every condition is as long as it can be, and is evaluated to its end.
"""
import pathlib
import sys
import time

sys.path.insert(0, str(pathlib.Path(__file__).resolve().parent.parent / "test"))
from support.floods import Flood
from support.plants import GOOD, TOWING, grid, release
from support.server import STATION, Server, timed

STATIONS, POSITIONS, RULES = 400, 25, 24
CHANGES = 5
PADDING = "Z or " * 153 if sys.argv[1:] == ["worst"] else ""


def upload(server, change):
    """There's no room for another line, so a towing car gets its one problem from a grid's rules."""
    actions = [
        action.replace("LHD", "not TOW") if action.startswith("s99 p0 ") else action
        for action in grid(range(change, STATIONS, CHANGES), POSITIONS, RULES, PADDING)
    ]
    release(server, f"c{change}", actions, "from 1")


with Server() as server, Flood(server) as flood:
    server.load([f"line junk {i} s0 p0 required" for i in range(1, 100_000)])
    assert timed("withdraw the largest draft", lambda: server.office("withdraw junk 1")) == "ok"

    timed("upload", lambda: [upload(server, change) for change in range(CHANGES)])
    assert server.office("line extra 1 s0 p0 required") == "error full"

    others = " ".join(f"X{i}" for i in range(200))
    server.load([f"order {car} 1 LHD V{car % RULES} {others}" for car in range(1, 10_001)])
    server.load(["order 19999 1 SPORT", f"order 20000 1 {TOWING}"])

    parts = timed("start a car", lambda: server.station("ask 1 s0"))
    assert parts.startswith(f"fit 1 s0 {POSITIONS}\np0 P1 1 45Nm c0/3 when ")
    assert timed("stop a car", lambda: server.station("ask 20000 s0")) == "stop 20000 s0 1\nno-match s99 p0"
    assert timed("stop it everywhere", lambda: server.station("ask 19999 s0")).startswith("stop 19999 s0 50\n")

    asks = [f"ask 1 s{station}" for station in range(STATIONS)]
    replies = timed("ask at every station", lambda: server.exchange(STATION, asks))
    assert all(reply.startswith("fit 1 ") for reply in replies)

    flood.send("ask 2 s0")
    assert timed("ask while another car starts", lambda: server.station("ask 1 s0")) == parts

    server.kill()
    timed("restart", server.start)
    assert server.station("ask 1 s0") == parts

    # A station that keeps asking about a stopped car mustn't hold up its correction.
    tag = flood.send("ask 20000 s0")
    for _ in range(99):
        flood.send("ask 20000 s0", tag)
    began = time.monotonic()
    assert timed("correct the car", lambda: server.office(f"order 20000 2 {GOOD}")) == "ok"
    assert time.monotonic() - began < 8
    assert timed("start it", lambda: server.station("ask 20000 s0")).startswith("fit 20000 s0 ")

    # Nor if it asks faster than it's answered, with new tags, for longer than a request may wait.
    server.load([f"order 20001 1 {TOWING}"])
    for _ in range(150):
        flood.send("ask 20001 s0")
        time.sleep(0.1)
    began = time.monotonic()
    assert timed("start another car meanwhile", lambda: server.station("ask 3 s0")).startswith("fit 3 ")
    assert timed("correct that car", lambda: server.office(f"order 20001 2 {GOOD}")) == "ok"
    assert time.monotonic() - began < 8
