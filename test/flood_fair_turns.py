#!/usr/bin/env python3
"""Checks that a request waits for only its fair share of the asks and previews that came before it.

It counts the answers that go ahead of a request, and not seconds, which depend on the machine.
"""
from support.floods import Flood
from support.plants import GOOD, HITCH, TOWING, grid_plant, release

FLOOD = 60  # requests
SLACK = 5  # stops that may be worked out while the server is still reading the flood


def send_together(server, commands):
    """Returns each command's index and reply, in the order that the server answers them."""
    with Flood(server) as flood:
        with server.paused():
            indexes = {flood.send(command): index for index, command in enumerate(commands)}
        replies = [flood.receive() for _ in commands]
    return [(indexes[tag], reply) for tag, reply in replies]


def floods(stopped):
    """Each way to have the server go through whole cars over and over, and how many cars then wait."""
    car = stopped[0]
    yield "one station about one car", [f"ask {car} s0"] * FLOOD, 1
    yield "many stations about one car", [f"ask {car} s{i}" for i in range(FLOOD)], 1
    few = [f"ask {stopped[i % 3]} s{i % 7}" for i in range(FLOOD)]
    yield "a few stations about a few cars", few, 3
    yield "one station about many cars", [f"ask {each} s0" for each in stopped[:25]], 25
    yield "previews of one car", [f"preview {car} s{i}" for i in range(FLOOD)], 0
    yield "previews of many cars", [f"preview {each} s0" for each in stopped], 0


def faults(server, flood, waiting_cars, new_car):
    """Says which requests a flood holds up. A car may wait for each other car once."""
    # Previews carry on for as long as the disk takes over a write, which mustn't wait for them all.
    saving = 0 if waiting_cars else FLOOD - 2 * SLACK
    others = [
        ("ask 1 s0", "fit ", SLACK),
        (f"order {new_car + 2_000} 1", "ok", SLACK + saving),
        (f"ask {new_car} s0", "fit ", SLACK + saving + waiting_cars),
    ]
    stops = 0
    for index, reply in send_together(server, flood + [command for command, *_ in others]):
        if index < len(flood):
            stops += reply.startswith("stop ")
            continue
        command, expected, max_stops = others[index - len(flood)]
        if not reply.startswith(expected) or stops > max_stops:
            yield f"`{command}` got `{reply.splitlines()[0]}` after {stops} stops"
    if stops == 0:
        yield "nobody was told to stop"


# There are enough rules that inspecting a whole car takes many times as long as any other request.
with grid_plant(100, 20, 19) as server:
    release(server, "bad", [HITCH], "from 11")
    server.load([f"order {car} 1 {TOWING}" for car in range(6_000, 6_001 + FLOOD)])

    # A station keeps asking about a stopped car, with a new tag each time.
    replies = send_together(server, ["ask 6000 s0"] * FLOOD + [f"order 6000 2 {GOOD}"])
    stops = sum(reply.startswith("stop ") for _, reply in replies)
    found = [f"the correction waited for {stops} stops"] if stops > SLACK else []
    assert server.station("ask 6000 s0").startswith("fit 6000 s0 20\n")

    stopped = range(6_001, 6_001 + FLOOD)
    for new_car, (name, flood, waiting_cars) in enumerate(floods(stopped), start=11):
        found += [f"{name}: {fault}" for fault in faults(server, flood, waiting_cars, new_car)]

    assert not found, "\n".join(found)
