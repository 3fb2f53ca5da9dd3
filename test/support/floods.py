"""Floods for the scripts that keep the built server busy, and the requests that have to get through."""
import collections
import contextlib
import itertools
import socket
import threading
import time

from support.plants import GOOD
from support.server import OFFICE, STATION

UNAVAILABLE = "error unavailable"


def connect(server):
    client = socket.socket(socket.AF_INET, socket.SOCK_DGRAM)
    client.setsockopt(socket.SOL_SOCKET, socket.SO_RCVBUF, 4 << 20)
    client.connect(server.socket.getpeername())
    return client


def datagram(tag, command):
    return f"{tag} {STATION if command.startswith('ask ') else OFFICE} {command}".encode()


class Flood:
    """Sends requests without waiting for their replies, from a socket of its own."""

    def __init__(self, server):
        self.socket, self.tags = connect(server), itertools.count()

    def __enter__(self):
        return self

    def __exit__(self, *_):
        self.socket.close()

    def send(self, command, tag=None):
        """Returns the request's tag. That's a new one, unless an earlier one is given for a retry."""
        if tag is None:
            tag = next(self.tags)
        self.socket.send(datagram(tag, command))
        return tag

    def receive(self, seconds=30):
        """Returns the next tag and reply, in the order that the server answers."""
        self.socket.settimeout(seconds)
        tag, reply = self.socket.recv(65536).decode().split(" ", 1)
        return int(tag), reply.removesuffix("\n")


class SteadyFlood(Flood):
    """A flood that callers keep up until the `with` ends. Each is an iterator of commands.

    A caller sends at most one datagram in `pace` seconds. Until it's answered it sends the same one
    again every `patience` seconds, or with no patience it doesn't wait for answers at all.
    """

    def __init__(self, server, callers, pace=0, patience=2):
        super().__init__(server)
        self.callers, self.pace, self.patience = callers, pace, patience
        self.heard = collections.defaultdict(set)  # the callers who have had each kind of reply
        self.caller_of = {}  # by tag
        self.open = {}  # each caller's unanswered command and tag
        self.sent_at, self.is_over = [-pace] * len(callers), False

    def __enter__(self):
        self.thread = threading.Thread(target=self.run, daemon=True)
        self.thread.start()
        return self

    def __exit__(self, *_):
        self.is_over = True
        self.thread.join()
        super().__exit__()

    def send_if_due(self, caller):
        is_retry = caller in self.open and self.patience is not None
        if time.monotonic() - self.sent_at[caller] < (self.patience if is_retry else self.pace):
            return
        self.sent_at[caller] = time.monotonic()
        command, tag = self.open[caller] if is_retry else (next(self.callers[caller]), None)
        tag = self.send(command, tag)
        self.open[caller], self.caller_of[tag] = (command, tag), caller

    def take_reply(self):
        tag, reply = self.receive(0.02)
        caller = self.caller_of[tag]
        self.heard[reply.split(" ", 1)[0]].add(caller)
        if caller in self.open and self.open[caller][1] == tag:
            del self.open[caller]
            self.send_if_due(caller)

    def run(self):
        with contextlib.suppress(ConnectionRefusedError):  # The server has stopped.
            while not self.is_over:
                for caller in range(len(self.callers)):
                    self.send_if_due(caller)
                until = time.monotonic() + 0.05
                while time.monotonic() < until:
                    try:
                        self.take_reply()
                    except socket.timeout:
                        pass

    def wait_until_each_hears(self, kind, seconds):
        deadline = time.monotonic() + seconds
        while (left := len(self.callers) - len(self.heard[kind])) > 0:
            assert time.monotonic() < deadline, f"after {seconds} s, {left} callers had had no `{kind}`"
            time.sleep(0.1)


def round_robin(verb, cars, stations):
    """A caller whose requests go round the cars and the stations."""
    return (f"{verb} {cars[i % len(cars)]} s{i % stations}" for i in itertools.count())


def each_station_asks(cars):
    """A caller for each car. The first is s0 asking about the first car, the next s1, and so on."""
    return [itertools.repeat(f"ask {car} s{station}") for station, car in enumerate(cars)]


def expect_in_time(server, command, heading, seconds=5):
    """Sends the request each second until it has a real answer, which has to begin with this line."""
    began = time.monotonic()
    with connect(server) as client:
        for second in range(1, seconds + 1):
            client.send(datagram("timed", command))
            while (left := began + second - time.monotonic()) > 0:
                client.settimeout(left)
                try:
                    reply = client.recv(65536).decode().removeprefix("timed ").split("\n")[0]
                except socket.timeout:
                    break
                if reply != UNAVAILABLE:
                    print(f"  {command}: {time.monotonic() - began:.2f} s", flush=True)
                    assert reply == heading, f"`{command}` got `{reply}`"
                    return
    raise AssertionError(f"`{command}` had no real answer in {seconds} s")


def expect_plant_to_carry_on(server, corrected_car, parts):
    """In a `grid_plant`, times a correction, a cancellation, a good car's start and a started car's ask."""
    expect_in_time(server, f"order {corrected_car} 2 {GOOD}", "ok")
    expect_in_time(server, "cancel 30 2", "ok")
    expect_in_time(server, "ask 20 s0", f"fit 20 s0 {parts}")
    expect_in_time(server, "ask 1 s0", f"fit 1 s0 {parts}")
