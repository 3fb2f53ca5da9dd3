"""The large rule books that several scripts load."""
import collections
import contextlib

from support.server import Server

# Orders. In a grid, a sporty car has no part anywhere, so its inspection ends early.
GOOD, SPORTY, TOWING = "LHD V1", "LHD V1 SPORT", "LHD V1 TOW"

# This is a towing car's only problem. The station comes last by name, so an inspection reads every line.
HITCH = "s99 hitch required when TOW"

# Each is a way for a rule book to be large, and gives line i's change, station and position.
SHAPES = {
    "equal shares": lambda i: (f"c{i % 3}", f"s{i % 400}", f"p{i // 400 % 25}"),
    "stations": lambda i: (f"c{i % 3}", f"s{i}", "p"),
    "positions": lambda i: (f"c{i % 3}", "s0", f"p{i}"),
    "rules": lambda i: (f"c{i % 3}", "s0", "p"),
    "changes": lambda i: (f"c{i}", "s0", "p"),
}


def draft_shape(server, shape, size, condition):
    """Sends this many rules, all with one condition. Returns the number of lines in each draft."""
    counts, lines = collections.Counter(), []
    for change, station, position in map(shape, range(size)):
        counts[change] += 1
        lines.append(f"line {change} {counts[change]} {station} {position} fit P 1 - when {condition}")
    server.load(lines)
    return counts


def release_drafts(server, counts):
    server.load([f"release {change} 1 lines {count} from 1" for change, count in counts.items()])


def release(server, change, actions, cars):
    """Sends a change with a line for each action, and releases it."""
    server.load([f"line {change} {i + 1} {action}" for i, action in enumerate(actions)])
    server.load([f"release {change} 1 lines {len(actions)} {cars}"])


def grid(stations, positions, rules, padding=""):
    """The actions for these stations. Each position is required, and its rule k is for code Vk."""
    fits = [f"fit P{k} 1 45Nm when {padding}V{k} and LHD and not SPORT" for k in range(rules)]
    return [
        f"s{station} p{position} {action}"
        for station in stations
        for position in range(positions)
        for action in ["required"] + fits
    ]


@contextlib.contextmanager
def grid_plant(stations, positions, rules, memory=None):
    """A server where cars 1 to 10 have started, 11 to 999 are good, and 5001 to 5400 are sporty."""
    print(f"{stations} stations, {positions} positions, {rules} rules", flush=True)
    with Server(memory, open_files=1_024) as server:
        actions = grid(range(stations), positions, rules)
        for first in range(0, len(actions), 90_000):
            release(server, f"c{first}", actions[first : first + 90_000], "from 1")
        server.load([f"order {car} 1 {GOOD}" for car in range(1, 1_000)])
        server.load([f"order {car} 1 {SPORTY}" for car in range(5_001, 5_401)])
        for car in range(1, 11):
            assert server.station(f"ask {car} s0").startswith("fit ")
        yield server
