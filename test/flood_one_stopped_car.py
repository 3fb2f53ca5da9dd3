#!/usr/bin/env python3
"""Has all 400 stations keep asking about one stopped car, and times the requests that mend the line."""
import time

from support.floods import Flood, each_station_asks, expect_in_time, round_robin
from support.plants import grid_plant


def expect_line_to_move(server, parts):
    time.sleep(15)
    expect_in_time(server, "order 5001 2 LHD V1", "ok")
    expect_in_time(server, "cancel 30 2", "ok")
    expect_in_time(server, "ask 20 s0", f"fit 20 s0 {parts}")
    expect_in_time(server, "ask 1 s0", f"fit 1 s0 {parts}")


if __name__ == "__main__":
    stations = each_station_asks([5001] * 400)

    # Each has a new tag every second.
    with grid_plant(400, 4, 9) as server, Flood(server, stations, pace=1, patience=None):
        expect_line_to_move(server, 4)

    # Each waits for its answer, and the office keeps previews open too.
    previews = [round_robin("preview", range(500, 510), 400)] * 200
    with grid_plant(400, 4, 9) as server, Flood(server, stations, patience=1), Flood(server, previews):
        expect_line_to_move(server, 4)
