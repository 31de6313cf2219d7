#!/usr/bin/env python3
"""Measures how often the built program misses a senior, or moves girls needlessly, in dormitories.

Run it as `PROGRAM=tmp/main slow/moves.py`. It takes about ten minutes for 200 hostels of each kind,
or give it another number.
"""
import itertools
import os
import random
import re
import subprocess
import sys
import tempfile
from collections import Counter, namedtuple
from concurrent.futures import ProcessPoolExecutor

Room = namedtuple("Room", "beds low is_ground")
Girl = namedtuple("Girl", "year role low ground home")

# The fewest and the most of each thing. A loner is a girl who's kept apart from a group, and her
# allies are kept from it too.
Kind = namedtuple("Kind", "rooms seniors loners allies", defaults=[(0, 0)])
KINDS = {
    "requests": Kind(rooms=(2, 3), seniors=(0, 0), loners=(1, 3)),
    "seniors": Kind(rooms=(2, 6), seniors=(1, 4), loners=(0, 0)),
    "both": Kind(rooms=(2, 4), seniors=(1, 3), loners=(1, 2)),
    "groups": Kind(rooms=(2, 3), seniors=(0, 1), loners=(1, 1), allies=(1, 5)),
}

# These are too hard to work out exactly, so each is built around a plan that moves this many girls.
TANGLES = {"tangles": (4, 16), "bad tangles": (17, 60)}


def draw_rooms(rng, count):
    sizes = [rng.choice([8, 12, 16, 20, 24, 30, 40]) for _ in range(count)]
    return [Room(size, rng.choice([size, size // 2]), rng.random() < 0.6) for size in sizes]


def draw(rng, kind):
    """Returns the rooms, the girls, and a map from each loner to the girls whom she's kept from."""
    rooms = draw_rooms(rng, rng.randint(*kind.rooms))
    seniors, need = rng.randint(*kind.seniors), rng.choice([0, 0.1, 0.3])
    girls, empty = [], []
    for home, room in enumerate(rooms):
        spare = rng.choice([0, 1, 2, rng.randint(0, room.beds), room.beds] if seniors else [0, 1, 2, 3, 5])
        for bed in rng.sample(range(room.beds), room.beds):
            needs = (bed < room.low and rng.random() < need, room.is_ground and rng.random() < need)
            if spare > 0:
                empty.append(needs)
            else:
                girls.append(Girl(rng.choice([2, 3]), "", *needs, home))
            spare -= 1
    for at in rng.sample(range(len(girls)), min(seniors, len(girls))):
        girls[at] = girls[at]._replace(role="senior", year=rng.choice([4, 6, 6]))

    rng.shuffle(empty)
    apart = {}
    for _ in range(rng.randint(*kind.loners)):
        home = rng.randrange(len(rooms))
        group = [at for at, girl in enumerate(girls) if girl.home == home and at not in apart]
        if empty and rng.random() < 0.5:
            girls.append(Girl(2, "", *empty.pop(), None))
            group.append(len(girls) - 1)
        else:
            rng.shuffle(group)
        if len(group) > 1:
            loner = group.pop()
            apart[loner] = rng.sample(group, min(len(group), rng.randint(3, 12)))
            for ally in [other for other in group if other not in apart[loner]][: rng.randint(*kind.allies)]:
                apart[ally] = apart[loner]
    if seniors:
        late = rng.choice([0, 0.25])
        for needs in empty[: round(len(empty) * rng.uniform(0.5, 1))]:
            girls.append(Girl(5 if rng.random() < late else 1, "new", *needs, None))
    return rooms, girls, apart


def draw_tangle(rng, stray_counts):
    """Draws a plan for many dormitories, and requests that it keeps. Then it says that some girls
    live in each other's rooms. Returns the hostel as `draw` does, and each girl's room in the plan."""
    rooms = draw_rooms(rng, rng.randint(3, 10))
    girls, room_of = [], []
    for home, room in enumerate(rooms):
        senior_year = rng.choice([0, 0, 4, 6])
        for bed in range(room.beds - rng.randint(0, 2)):
            needs = (bed < room.low and rng.random() < 0.1, room.is_ground and rng.random() < 0.1)
            if senior_year and bed == 0:
                girls.append(Girl(senior_year, "senior", *needs, home))
            elif senior_year and rng.random() < 0.7:
                girls.append(Girl(rng.choice([1, 1, senior_year - 1]), "new", *needs, None))
            else:
                girls.append(Girl(2, "", *needs, home))
            room_of.append(home)
    settled = [at for at, girl in enumerate(girls) if girl.home is not None]
    strays = rng.sample(settled, min(len(settled), rng.randint(*stray_counts)))
    for at, other in zip(strays, strays[1:] + strays[:1]):
        girls[at] = girls[at]._replace(home=room_of[other])
    apart = {}
    for loner in strays + rng.sample(range(len(girls)), min(len(girls), rng.randint(10, 40))):
        others = [at for at, room in enumerate(room_of) if room != room_of[loner]]
        at_home = [at for at in others if room_of[at] == girls[loner].home]
        apart[loner] = rng.sample(at_home or others, rng.randint(1, 5))
    return (rooms, girls, apart), room_of


def harm(girls, room_of):
    """Counts the newcomers who have no senior, and the settled girls who change rooms."""
    seniors = [(room, girl.year) for girl, room in zip(girls, room_of) if girl.role == "senior"]
    return (
        sum(
            girl.role == "new" and not any(hers == room and year > girl.year for hers, year in seniors)
            for girl, room in zip(girls, room_of)
        ),
        sum(girl.home not in (None, room) for girl, room in zip(girls, room_of)),
    )


def cheapest_flow(edges, amount):
    """Returns the least cost of sending `amount` from "source" to "sink", or None."""
    arcs = [arc for a, b, left, cost in edges for arc in ([a, b, left, cost], [b, a, 0, -cost])]
    total = 0
    while amount:
        cost_to, via, is_changed = {"source": 0}, {}, True
        while is_changed:
            is_changed = False
            for at, (a, b, left, cost) in enumerate(arcs):
                if left and a in cost_to and cost_to[a] + cost < cost_to.get(b, 10**9):
                    cost_to[b], via[b], is_changed = cost_to[a] + cost, at, True
        if "sink" not in via:
            return None
        path = [via["sink"]]
        while arcs[path[-1]][0] != "source":
            path.append(via[arcs[path[-1]][0]])
        sent = min(amount, *(arcs[at][2] for at in path))
        for at in path:
            arcs[at][2] -= sent
            arcs[at ^ 1][2] += sent
        amount, total = amount - sent, total + sent * cost_to["sink"]
    return total


def least_harm(rooms, girls, apart):
    """Tries every room for each senior and loner. The best for the others is then a flow."""
    keys = [at for at, girl in enumerate(girls) if girl.role == "senior" or at in apart]
    pairs = [pair for loner, group in apart.items() for other in group for pair in ((loner, other), (other, loner))]
    found = []
    for places in itertools.product(range(len(rooms)), repeat=len(keys)):
        placed = dict(zip(keys, places))
        barred = {(other, placed[key]) for key, other in pairs if key in placed}
        if any((key, room) in barred or (girls[key].ground and not rooms[room].is_ground) for key, room in placed.items()):
            continue
        edges, senior_year = [], []
        for at, room in enumerate(rooms):
            inside = [girls[key] for key in keys if placed[key] == at]
            senior_year.append(max([0] + [girl.year for girl in inside if girl.role == "senior"]))
            edges.append(((at, True), (at, False), room.low - sum(girl.low for girl in inside), 0))
            edges.append(((at, False), "sink", room.beds - len(inside), 0))
        if any(capacity < 0 for _, _, capacity, _ in edges):
            continue
        alike = Counter(
            (girl._replace(year=girl.year * (girl.role == "new")), tuple(r for r in range(len(rooms)) if (at, r) not in barred))
            for at, girl in enumerate(girls)
            if at not in placed
        )
        for node, ((girl, open_rooms), count) in enumerate(alike.items()):
            edges.append(("source", node, count, 0))
            for at in open_rooms:
                if rooms[at].is_ground or not girl.ground:
                    is_alone = girl.role == "new" and girl.year >= senior_year[at]
                    edges.append((node, (at, girl.low), count, 1000 * is_alone + (girl.home not in (None, at))))
        cost = cheapest_flow(edges[::-1], len(girls) - len(keys))
        if cost is not None:
            found.append(cost + sum(girls[key].home not in (None, room) for key, room in placed.items()))
    return divmod(min(found), 1000) if found else None


def run(rng, rooms, girls, apart, allowed, most_wishes):
    """Returns each girl's room in the program's plan, or None if it gave up."""
    sheets = {"beds": ["room,floor,bed,bunk"], "pupils": [], "apart": ["pupil,apart from"]}
    for at, room in enumerate(rooms):
        sheets["beds"] += [f"R{at},{int(not room.is_ground)},{bed},{'low' if bed < room.low else 'high'}" for bed in range(room.beds)]
    for at, girl in enumerate(girls):
        needs = ";".join(["low"] * girl.low + ["ground"] * girl.ground)
        wishes = ";".join(f"G{other}" for other in rng.sample(range(len(girls)), min(len(girls), rng.randint(0, most_wishes))) if other != at)
        sheets["pupils"].append(f"G{at},{girl.year},{girl.role},,{needs},{wishes},{'' if girl.home is None else f'R{girl.home}'},")
    rng.shuffle(sheets["pupils"])
    sheets["pupils"].insert(0, "name,year,role,study,needs,wishes,room,bed")
    sheets["apart"] += [f"G{loner},G{other}" for loner, group in apart.items() for other in group]
    with tempfile.TemporaryDirectory() as folder:
        for name, rows in sheets.items():
            with open(f"{folder}/{name}", "w") as file:
                file.write("\n".join(rows))
        command = [os.path.abspath(os.environ["PROGRAM"]), *sheets, "--moves", str(allowed)]
        done = subprocess.run(command, cwd=folder, capture_output=True, text=True)
    if done.returncode == 1 and "there may be one" in done.stderr:
        return None
    assert done.returncode == 0, done.stderr
    parts = done.stdout.split("REPORT")[0].split("\nRoom R")[1:]
    room_of = {int(girl): int(part.split()[0]) for part in parts for girl in re.findall(r"bed \d+ +\w+ +G(\d+)", part)}
    return [room_of[at] for at in range(len(girls))]


def trial(name, seed):
    """Returns how many more newcomers lack a senior, and how many more girls move, than is needed."""
    rng = random.Random(f"{name} {seed}")
    if name in TANGLES:
        hostel, known = draw_tangle(rng, TANGLES[name])
        least = harm(hostel[1], known)
    else:
        least = None
        while least is None or not hostel[1]:
            hostel = draw(rng, KINDS[name])
            least = least_harm(*hostel)
    allowed, most_wishes = rng.choice([0, 2, 10, 30]), rng.choice([0, 3])
    room_of = run(rng, *hostel, allowed, most_wishes)
    if room_of is None:
        return None
    without_senior, moves = harm(hostel[1], room_of)
    assert name in TANGLES or (without_senior, moves) >= least, f"{name} {seed} beats the best plan"
    if without_senior > least[0]:
        return without_senior - least[0], 0

    # The allowance is for wishes, so with none, any move that isn't needed is needless.
    return 0, max(0, moves - max(least[1], allowed if most_wishes else 0))


if __name__ == "__main__":
    count = int(sys.argv[1]) if len(sys.argv) > 1 else 200
    with ProcessPoolExecutor() as pool:
        for name in [*KINDS, *TANGLES]:
            results = list(pool.map(trial, [name] * count, range(count)))
            seniors, moves = zip(*filter(None, results))
            print(
                f"{name}: of {count}, {results.count(None)} gave up,",
                f"{sum(map(bool, seniors))} missed a senior (at most for {max(seniors)}),",
                f"and {sum(map(bool, moves))} had needless moves (at most {max(moves)})",
                flush=True,
            )
