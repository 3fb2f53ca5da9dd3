"""Starts the built server and talks to it, for the scripts in test/ and slow/."""
import contextlib
import os
import resource
import shutil
import signal
import socket
import subprocess
import time

STATION = "station-0123456789"
OFFICE = "office-0123456789"
WINDOW = 32  # requests in flight at once


class Server:
    """Runs the program that PROGRAM names on the port in PORT.

    Its data is in ./data, which is removed when the `with` ends. `open_files` is a hard limit, and
    holds for the rest of the script too.
    """

    def __init__(self, memory=None, open_files=None):
        self.env = dict(os.environ, STATION_TOKEN=STATION, OFFICE_TOKEN=OFFICE)
        if memory:
            self.env["STET_MEMORY"] = memory
        if open_files:
            resource.setrlimit(resource.RLIMIT_NOFILE, (open_files, open_files))

    def __enter__(self):
        assert not os.path.exists("data"), "run this in an empty folder"
        port = int(os.environ["PORT"])
        self.command = [os.environ["PROGRAM"], "--listen", f"127.0.0.1:{port}"]
        self.socket = socket.socket(socket.AF_INET, socket.SOCK_DGRAM)
        self.socket.connect(("127.0.0.1", port))
        self.socket.settimeout(2)
        self.last_tag = 0
        self.start()
        return self

    def __exit__(self, *_):
        self.kill()
        shutil.rmtree("data", ignore_errors=True)

    def start(self):
        self.process = subprocess.Popen(self.command, env=self.env, stdout=subprocess.PIPE)
        assert self.process.stdout.readline().startswith(b"listening"), "the server didn't start"

    def kill(self):
        self.process.kill()
        self.process.wait()

    @contextlib.contextmanager
    def paused(self):
        """Whatever is sent meanwhile arrives all at once."""
        self.process.send_signal(signal.SIGSTOP)
        yield
        self.process.send_signal(signal.SIGCONT)

    def exchange(self, token, commands):
        """Returns each command's reply, sending again any that hasn't had one in time."""
        replies, waiting = [None] * len(commands), {}
        sent, silences = 0, 0
        while sent < len(commands) or waiting:
            while sent < len(commands) and len(waiting) < WINDOW:
                self.last_tag += 1
                datagram = f"{self.last_tag} {token} {commands[sent]}".encode()
                waiting[str(self.last_tag)] = (sent, datagram)
                self.socket.send(datagram)
                sent += 1
            try:
                tag, reply = self.socket.recv(65536).decode().split(" ", 1)
            except socket.timeout:
                silences += 1
                assert silences < 15, "the server has stopped answering"
                for _, datagram in waiting.values():
                    self.socket.send(datagram)
                continue
            silences = 0
            if tag in waiting:
                replies[waiting.pop(tag)[0]] = reply.removesuffix("\n")
        return replies

    def office(self, command):
        return self.exchange(OFFICE, [command])[0]

    def station(self, command):
        return self.exchange(STATION, [command])[0]

    def check(self, first, rest=""):
        """Follows `next` to the end. Returns how many cars were checked and changed, and the lines."""
        checked, changed, listed = 0, 0, []
        while True:
            heading, *lines = self.office(f"check from {first} {rest}").split("\n")
            words = heading.split()
            assert words[0] == "checked" and int(words[5]) == len(lines), heading
            checked, changed, listed = checked + int(words[1]), changed + int(words[3]), listed + lines
            if words[6:] == ["end"]:
                return checked, changed, listed
            assert int(words[1]) >= 1 and int(words[7]) > first, heading
            first = int(words[7])

    def load(self, commands):
        assert set(self.exchange(OFFICE, commands)) == {"ok"}


def timed(label, work):
    began = time.monotonic()
    result = work()
    print(f"{label}: {time.monotonic() - began:.3f} s", flush=True)
    return result
