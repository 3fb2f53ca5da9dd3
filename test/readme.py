#!/usr/bin/env python3
"""Runs README.md's bash blocks in one shell, and expects what its text blocks show."""
import contextlib
import os
import pathlib
import re
import signal
import subprocess

README = (pathlib.Path(__file__).resolve().parent.parent / "README.md").read_text()


def blocks(kind):
    return "".join(re.findall(rf"^```{kind}\n(.*?)^```$", README, re.DOTALL | re.MULTILINE))


# The server has already been built, and has a port of its own.
steps = blocks("bash").replace("stet build\n", "").replace("7070", os.environ["PORT"])
os.mkdir("tmp")
os.symlink(os.environ["PROGRAM"], "tmp/main")

# README.md ends by putting a copy back, in which car 101 has to have started.
steps += "office cancel 101 2\nkill $server\nwait $server\n"
expected = blocks("text") + "t1 error started 101\n"

shell = subprocess.Popen(["bash", "-ec", steps], stdout=subprocess.PIPE, text=True, start_new_session=True)
try:
    printed = shell.communicate(timeout=120)[0]
finally:
    with contextlib.suppress(ProcessLookupError):
        os.killpg(shell.pid, signal.SIGKILL)

shown = [line for line in printed.splitlines() if line != "t1 ok" and not line.startswith("listening on ")]
assert shown == expected.splitlines(), printed
assert shell.returncode == 0
