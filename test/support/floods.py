"""Floods for the scripts that keep the built server busy."""
import collections
import contextlib
import itertools
import socket
import threading
import time

from support.server import OFFICE, STATION

UNAVAILABLE = "error unavailable"


def connect(server):
    client = socket.socket(socket.AF_INET, socket.SOCK_DGRAM)
    client.setsockopt(socket.SOL_SOCKET, socket.SO_RCVBUF, 4 << 20)
    client.connect(server.socket.getpeername())
    return client


def datagram(tag, command):
    return f"{tag} {STATION if command.startswith('ask ') else OFFICE} {command}".encode()


def round_robin(verb, cars, stations):
    """Endless requests that go round the cars and the stations."""
    return (f"{verb} {cars[i % len(cars)]} s{i % stations}" for i in itertools.count())


def each_station_asks(cars):
    """Callers for a flood. The first is s0 asking about the first car, the next s1, and so on."""
    return [itertools.repeat(f"ask {car} s{station}") for station, car in enumerate(cars)]


class Flood:
    """Callers who keep sending until the `with` ends. Each is an iterator of commands.

    A caller sends at most one datagram in `pace` seconds. Until it's answered it sends the same one
    again every `patience` seconds, or with no patience it doesn't wait for answers at all.
    """

    def __init__(self, server, callers, pace=0, patience=2):
        self.socket, self.callers, self.pace, self.patience = connect(server), callers, pace, patience
        self.heard = collections.defaultdict(collections.Counter)  # for each kind of reply, by caller
        self.open, self.sent_at = {}, [-pace] * len(callers)
        self.tags, self.is_over = itertools.count(), False

    def __enter__(self):
        self.thread = threading.Thread(target=self.run, daemon=True)
        self.thread.start()
        return self

    def __exit__(self, *_):
        self.is_over = True
        self.thread.join()
        self.socket.close()

    def send_if_due(self, caller):
        waited = time.monotonic() - self.sent_at[caller]
        if caller not in self.open or self.patience is None:
            if waited < self.pace:
                return
            self.open[caller] = datagram(f"{caller}.{next(self.tags)}", next(self.callers[caller]))
        elif waited < self.patience:
            return
        self.sent_at[caller] = time.monotonic()
        self.socket.send(self.open[caller])

    def run(self):
        with contextlib.suppress(ConnectionRefusedError):  # The server has stopped.
            self.keep_sending()

    def keep_sending(self):
        self.socket.settimeout(0.02)
        while not self.is_over:
            for caller in range(len(self.callers)):
                self.send_if_due(caller)
            until = time.monotonic() + 0.05
            while time.monotonic() < until:
                try:
                    tag, reply = self.socket.recv(65536).split(b" ", 1)
                except socket.timeout:
                    continue
                caller = int(tag.split(b".")[0])
                kind = reply.strip() if reply.startswith(b"error ") else reply.split(b" ", 1)[0]
                self.heard[kind.decode()][caller] += 1
                if self.open.get(caller, b"").startswith(tag + b" "):
                    del self.open[caller]
                    self.send_if_due(caller)

    def wait_until_each_hears(self, kind, seconds):
        deadline = time.monotonic() + seconds
        while (left := len(self.callers) - len(self.heard[kind])) > 0:
            assert time.monotonic() < deadline, f"after {seconds} s, {left} callers had had no `{kind}`"
            time.sleep(0.1)


def expect_in_time(server, command, heading, seconds=5):
    """Sends the request each second until it has a real answer, which has to begin with this line."""
    began = time.monotonic()
    with connect(server) as client:
        for second in range(1, seconds + 1):
            client.send(datagram("timed", command))
            while (left := began + second - time.monotonic()) > 0:
                client.settimeout(left)
                try:
                    reply = client.recv(65536).decode().removeprefix("timed ").split("\n")[0]
                except socket.timeout:
                    break
                if reply != UNAVAILABLE:
                    print(f"  {command}: {time.monotonic() - began:.2f} s", flush=True)
                    assert reply == heading, f"`{command}` got `{reply}`"
                    return
    raise AssertionError(f"`{command}` had no real answer in {seconds} s")
