#!/usr/bin/env python3
"""Plans a large hostel with the built program, and checks what it prints against the sheets.

It takes the number of girls, and then "fixed" to have the matron fix some and close some beds.
"""
import os
import random
import re
import subprocess
import sys

count = int(sys.argv[1]) if len(sys.argv) > 1 else 600
rng = random.Random(1)

beds = {}  # From (room, bed) to its floor and its bunk.
for room in range(count):
    if len(beds) < count:
        for bed in range(rng.choice([2, 3, 4, 6, 8])):
            beds[f"R{room}", str(bed + 1)] = (room % 3, "high" if bed % 2 else "low")

girls = {}
for number, home in enumerate(rng.sample(sorted(beds), count)):
    year = 1 + number * 5 // count
    is_new = year == 1 or rng.random() < 0.02
    near = [other for other in range(number - 4, number + 5) if other != number and 0 <= other < count]
    girls[f"G{number}"] = {
        "year": year,
        "role": "new" if is_new else "senior" if year > 2 and rng.random() < 0.3 else "",
        "study": rng.choice(["19:00-21:00", "19:00-22:30", "5:00-6:30;19:00-21:00", ""]),
        "needs": rng.choice([[]] * 20 + [["low"], ["ground"], ["low", "ground"]]),
        "wishes": [f"G{other}" for other in rng.sample(near, rng.randrange(5))],
        "home": ("", "") if is_new or rng.random() < 0.2 else home,
    }
apart = [(name, girl["wishes"][0]) for name, girl in girls.items() if girl["wishes"] and rng.random() < 0.1]

closed, fixes = set(), {}  # A fix is a room, and a bed or "".
if sys.argv[2:] == ["fixed"]:
    # A whole room and some single beds are closed, and an annex makes up for them.
    closed = {place for place in beds if place[0] == "R1" or rng.random() < 0.01}
    beds.update({(f"R{count}", str(bed + 1)): (0, "low") for bed in range(len(closed))})
    for name, girl in girls.items():
        place = girl["home"] if girl["home"][0] and rng.random() < 0.9 else rng.choice(sorted(beds))
        fixed_there = [other for other, fix in fixes.items() if fix[0] == place[0]]
        if rng.random() < 0.1 and not girl["needs"] and place not in closed and not fixed_there:
            fixes[name] = (place[0], rng.choice([place[1], ""]))


def write(name, heading, rows):
    with open(name, "w") as file:
        file.write(heading + "\n" + "".join(",".join(map(str, row)) + "\n" for row in rows))


write("beds.csv", "room,bed,floor,bunk,closed", [
    (*place, *kind, "yes" if place in closed else "") for place, kind in beds.items()
])
write("apart.csv", "pupil,apart from", apart)
write("pupils.csv", "name,year,role,study,needs,wishes,room,bed,fixed room,fixed bed", [
    (name, girl["year"], girl["role"], girl["study"], ";".join(girl["needs"]), ";".join(girl["wishes"]), *girl["home"])
    + fixes.get(name, ("", ""))
    for name, girl in girls.items()
])
command = [os.environ["PROGRAM"], "beds.csv", "pupils.csv", "apart.csv"]
lists, report = subprocess.run(command, check=True, stdout=subprocess.PIPE, text=True).stdout.split("REPORT")

placed = []
for part in lists.split("\nRoom ")[1:]:
    placed += [(name, (part.split()[0], bed)) for bed, name in re.findall(r"bed (\d+) +\w+ +(G\d+)", part)]
assert sorted(name for name, _ in placed) == sorted(girls), "a girl doesn't have exactly one bed"
assert len({place for _, place in placed}) == count, "a bed is shared"
for name, place in placed:
    floor, bunk = beds[place]
    assert "low" not in girls[name]["needs"] or bunk == "low", name
    assert "ground" not in girls[name]["needs"] or floor == 0, name
    assert place not in closed, name
    assert name not in fixes or fixes[name] in (place, (place[0], "")), name
assert lists.count("(closed)") == len(closed)

room_of = {name: place[0] for name, place in placed}
assert all(room_of[one] != room_of[other] for one, other in apart), "a request was broken"


def reported(title):
    return re.findall(r"G\d+", next(part for part in report.split("\n\n") if part.startswith(title)))


def has_senior(name):
    return any(
        room_of[other] == room_of[name] and girl["role"] == "senior" and girl["year"] > girls[name]["year"]
        for other, girl in girls.items()
    )


def would_rather(name, friend):
    wishes = girls[name]["wishes"]
    return friend in wishes and all(room_of[wish] != room_of[name] for wish in wishes[: wishes.index(friend) + 1])


alone = {name for name, girl in girls.items() if girl["role"] == "new" and not has_senior(name)}
assert set(reported("Rooms with newcomers")) == alone
assert all(girls[name]["year"] == 5 for name in alone), "there were seniors enough for all but the last year"

pairs = reported("Pairs who would")
assert {frozenset(pair) for pair in zip(pairs[::2], pairs[1::2])} == {
    frozenset((name, friend))
    for name, girl in girls.items()
    for friend in girl["wishes"]
    if would_rather(name, friend) and would_rather(friend, name)
} - {frozenset(pair) for pair in apart}


def beds_for(name):
    needs = girls[name]["needs"]
    return [
        place
        for place, (floor, bunk) in beds.items()
        if place not in closed
        and ("low" not in needs or bunk == "low")
        and ("ground" not in needs or floor == 0)
        and (name not in fixes or fixes[name] in (place, (place[0], "")))
    ]


def standing(name, friend):
    hers, others = beds_for(name), beds_for(friend)
    return "waiting" if any(a != b and a[0] == b[0] for a in hers for b in others) else "cannot share"


# The wall has those who are kept apart too, as if they weren't.
friends = [
    f"{name} ({room_of[name]}) and {friend} ({room_of[friend]}) {standing(name, friend)}"
    for at, name in enumerate(girls)
    for friend in list(girls)[at + 1 :]
    if would_rather(name, friend) and would_rather(friend, name)
]
heading, *rows = lists.strip().split("\n\n")[-1].split("\n")
assert heading == f"Friends who asked to share: {len(friends)}"
assert [" ".join(row.split()) for row in rows] == friends

settled = [name for name, girl in girls.items() if girl["home"][0]]
moved = {name for name in settled if girls[name]["home"][0] != room_of[name]}
assert set(reported("Settled girls who change rooms")) == moved
assert len(moved) <= len(settled) // 10, f"{len(moved)} of {len(settled)} settled girls were moved"
assert reported("Girls fixed") == list(fixes)
