#!/usr/bin/env python3
"""Damages the built server's data, and copies and restores it, as README.md describes."""
import pathlib
import shutil
import subprocess

from support.server import Server

BEFORE_COPY = [
    "line base 1 seats driver required",
    "line base 2 seats driver fit SEAT-A 1 -",
    "release base 1 lines 2 from 1",
    *[f"order {car} 1" for car in [104, 105, 106, 107, 1002]],
    "cancel 1002 2",
]
AFTER_COPY = [
    "line EC-1 1 seats driver retire base/2",
    "line EC-1 2 seats driver fit SEAT-B 1 -",
    "release EC-1 1 lines 2 from 105",
    "cancel 106 2",
    "cancel 107 2",
]


def send_in_order(server, commands):
    return [server.office(command) for command in commands]


def stop(server):
    server.process.terminate()
    assert server.process.wait(10) == 0


def put_back():
    shutil.rmtree("data", ignore_errors=True)
    subprocess.run(["cp", "-a", "copy", "data"], check=True)


def damage_log(edit):
    """The records are in just one of the log's two files."""
    log = max(pathlib.Path("data").glob("state.[01]"), key=lambda file: file.stat().st_size)
    log.write_bytes(edit(log.read_bytes().rstrip(b"\0")))


def cut_log():
    damage_log(lambda records: records[:-150])


def exit_code(server):
    return subprocess.run(server.command, env=server.env, timeout=30).returncode


with Server() as server:
    assert set(send_in_order(server, BEFORE_COPY)) == {"ok"}
    assert server.station("ask 104 seats").startswith("fit ")
    server.env["DATA_THERE"] = "1"
    stop(server)
    subprocess.run(["cp", "-a", "data", "copy"], check=True)

    # After a clean stop, the server won't start on a log that's cut short, changed or missing.
    cut_log()
    assert exit_code(server) == 4
    put_back()
    damage_log(lambda records: records.replace(b"SEAT-A", b"SEAT-X"))
    assert exit_code(server) == 4
    shutil.rmtree("data")
    assert exit_code(server) == 2

    # The copy has all that was confirmed.
    put_back()
    server.start()
    assert server.office("cancel 104 4") == "error started 104"
    assert server.office("preview 1002 seats") == "error unknown-car"

    # After a kill it does start on a log that's cut short, and has lost a cancellation.
    assert set(send_in_order(server, AFTER_COPY[:3])) == {"ok"}
    parts = server.station("ask 105 seats")
    assert set(send_in_order(server, AFTER_COPY[3:])) == {"ok"}
    server.kill()
    cut_log()
    server.start()
    assert server.office("preview 107 seats").startswith("preview ")

    # Sending the writes again and asking about the started cars mends that, and an old copy too.
    for is_restored in [False, True]:
        if is_restored:
            stop(server)
            put_back()
            server.start()
        assert set(send_in_order(server, BEFORE_COPY + AFTER_COPY)) == {"ok", "error stale 2"}
        assert server.station("ask 105 seats") == parts
        assert server.office("withdraw EC-1 2") == "error started 105"
        assert server.check(1) == (0, 0, [])
