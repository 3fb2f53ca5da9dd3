#!/usr/bin/env python3
"""Checks the built server on real sockets: the largest datagrams, a kill, and a shutdown."""
import os
import subprocess

from support.server import OFFICE, STATION, Server

LAST_CAR = 999_999_999_999


def longest(name):
    return name.ljust(32, "x")


def largest_change(change, station):
    """As many parts as a station can have, each with the longest rule."""
    condition = "A or " * 159 + "ABCDE"
    for i in range(64):
        place = f"{station} {longest(f'p{i}-')}"
        yield f"line {change} {2 * i + 1} {place} required"
        yield f"line {change} {2 * i + 2} {place} fit {longest('part')} 999999 {'t' * 64} when {condition}"


def clashing_actions(station):
    """Too many clashes for a datagram to list, one of them among too many rules to list."""
    for i in range(150):
        place = f"{station} {longest(f'q{i:03}-')}"
        yield f"{place} required when CLASH"
        yield from [f"{place} fit CLIP 1 - when CLASH"] * (2_000 if i == 0 else 12)


with Server() as server:
    change, station = longest("change"), longest("station")
    server.load(list(largest_change(change, station)))
    server.load([f"release {change} 1 lines 128 from 1"])

    # A request of 8,192 bytes is answered.
    order = f"order {LAST_CAR} 1 A " + " ".join(f"{i:03X}" for i in range(2_030))
    envelope = f"{server.last_tag + 1} {OFFICE} "
    assert server.office(order.ljust(8_192 - len(envelope))) == "ok"

    # The largest reply fits in a datagram.
    parts = server.station(f"ask {LAST_CAR} {station}")
    assert parts.startswith(f"fit {LAST_CAR} {station} 64\n") and len(parts) > 62_000

    # So does a stop, however much is wrong.
    clash, actions = longest("clash"), list(clashing_actions(station))
    server.load([f"line {clash} {i + 1} {action}" for i, action in enumerate(actions)])
    server.load([f"release {clash} 1 lines {len(actions)} from 500 through 500", "order 500 1 A CLASH"])
    heading, *problems = server.station(f"ask 500 {station}").split("\n")
    assert heading == f"stop 500 {station} 50"
    assert [len(problem.split()) for problem in problems] == [3 + 10] * 50

    # And so does a check that lists 100 cars, each with the longest kind of problem.
    first = LAST_CAR - 200
    server.load([f"order {car} 1 A CLASH" for car in range(first, LAST_CAR - 99)])
    tried = f"if release {clash} 2 lines {len(actions)} from {first} through {LAST_CAR - 1}"
    checked, _, listed = server.check(first, tried)
    assert checked == 101 and listed == [f"{first + i} breaks {problems[0]}" for i in range(101)]

    # Two requests that start the same car get the same parts.
    server.load([f"order {car} 1 A" for car in range(1, 101)])
    for car in range(1, 101):
        replies = server.exchange(STATION, [f"ask {car} {station}"] * 2)
        assert replies == [parts.replace(str(LAST_CAR), str(car), 1)] * 2

    second = subprocess.run(server.command, env=server.env, timeout=30)
    assert second.returncode == 3, "a second server used the same data"

    # The data is read back after a kill, from the folder that --data names.
    server.kill()
    os.rename("data", "moved")
    server.command += ["--data", "moved"]
    server.start()
    assert server.office(f"withdraw {change} 2") == f"error started {LAST_CAR}"
    assert server.station(f"ask {LAST_CAR} {station}") == parts

    server.process.terminate()
    assert server.process.wait(10) == 0
