#!/usr/bin/env python3
"""Converts a large grid city with the built program, and checks its shortest routes.

The expected distances come from a search of the export itself, which remembers a car's last two
streets. Pass a number to try a grid of another width.
"""
import heapq
import json
import os
import random
import subprocess
import sys
from collections import defaultdict

rng = random.Random(1)


def grid_city(width):
    """Each block has a bend in the middle, and every third row is one-way."""
    streets = []
    for x in range(width):
        for y in range(width):
            for dx, dy in [(1, 0), (0, 1)]:
                if x + dx == width or y + dy == width:
                    continue
                ends = [f"{x},{y}", f"{x + dx / 2},{y + dy / 2}", f"{x + dx},{y + dy}"]
                if dx and y % 2:
                    ends.reverse()
                for start, end in zip(ends, ends[1:]):
                    streets.append({"id": f"s{len(streets)}", "from": start, "to": end,
                                    "meters": rng.randrange(20, 90),
                                    "one_way": dx == 1 and y % 3 == 0})

    ends = street_ends(streets)
    restrictions = []
    for n in range(len(streets) // 8):
        at = rng.choice(streets)["to"]
        first, _ = rng.choice(ends[at])
        names, junction = [first["id"]], at
        for _ in range(rng.choice([1, 1, 2])):
            street, junction = rng.choice(ends[junction])
            names.append(street["id"])
        kind = "mandatory" if len(names) == 2 and len(ends[at]) > 2 and n % 5 == 0 else "ban"
        restrictions.append({"id": f"r{n}", "kind": kind, "streets": names, "at": at})

    return {
        "streets": streets,
        "barriers": rng.sample(sorted(ends), len(ends) // 100),
        "restrictions": restrictions,
        "pickups": [{"id": f"p{n}", "street": street["id"], "meters": rng.randrange(20)}
                    for n, street in enumerate(rng.choices(streets, k=len(streets) // 10))],
    }


def with_local_laws(city):
    """The same city with only listed U-turns, and a side for most pickups."""
    junctions = sorted(street_ends(city["streets"]))
    return {
        **city,
        "drive_on": "right",
        "u_turns": "listed",
        "turnarounds": rng.sample(junctions, len(junctions) // 20),
        "pickups": [{**it, "side": rng.choice(["left", "right"])} if n % 5 else it
                    for n, it in enumerate(city["pickups"])],
    }


def with_closures(city):
    """The same city with one street in fifty closed."""
    closed = rng.sample(city["streets"], len(city["streets"]) // 50)
    return {**city, "closed_streets": [street["id"] for street in closed]}


def street_ends(streets):
    """For each junction, its streets and where they lead."""
    ends = defaultdict(list)
    for street in streets:
        ends[street["from"]].append((street, street["to"]))
        ends[street["to"]].append((street, street["from"]))
    return ends


def shortest(starts, next_steps):
    best, queue = {}, sorted(starts)
    while queue:
        meters, state = heapq.heappop(queue)
        if state not in best:
            best[state] = meters
            for length, following in next_steps(state):
                heapq.heappush(queue, (meters + length, following))
    return best


def distances_on_map(city, origin):
    """A state is the start of a street: (the street before, the street, the junction between)."""
    streets = {street["id"]: street for street in city["streets"]}
    ends, barriers = street_ends(city["streets"]), set(city["barriers"])
    bans, required = set(), defaultdict(set)
    for it in city["restrictions"]:
        if it["kind"] == "ban":
            bans.add((it["at"], *it["streets"]))
        else:
            required[it["at"], it["streets"][0]].add(it["streets"][1])

    turnarounds = set(city.get("turnarounds", []))
    closed = set(city.get("closed_streets", []))

    def may_leave(at, street):
        return street["id"] not in closed and (street["from"] == at or not street["one_way"])

    def may_turn_around(at, name):
        if at in turnarounds or name in required.get((at, name), []):
            return True
        if all(it["id"] == name or not may_leave(at, it) for it, _ in ends[at]):
            return True
        is_bend = len(ends[at]) == 2 and not any(it["one_way"] for it, _ in ends[at])
        return city.get("u_turns") != "listed" and not is_bend

    def next_steps(state):
        before, name, start = state
        street = streets[name]
        at = street["to"] if start == street["from"] else street["from"]
        for following, _ in ends[at]:
            into = following["id"]
            if not may_leave(at, following):
                continue
            if (into != name) if at in barriers else (into == name and not may_turn_around(at, name)):
                continue
            if (at, name, into) in bans or (start, before, name, into) in bans:
                continue
            if required.get((at, name), {into}) == {into}:
                yield street["meters"], (name, into, at)

    def along(pickup, start):
        street = streets[pickup["street"]]
        return pickup["meters"] if start == street["from"] else street["meters"] - pickup["meters"]

    def serves(pickup, start):
        street = streets[pickup["street"]]
        return ("side" not in pickup or street["one_way"]
                or (pickup["side"] == city["drive_on"]) == (start == street["from"]))

    home = streets[origin["street"]]
    starts = [home["from"]] if home["one_way"] else [home["from"], home["to"]]
    starts = [it for it in starts if serves(origin, it) and may_leave(it, home)]
    best = shortest([(-along(origin, it), ("", home["id"], it)) for it in starts], next_steps)

    pickups_on, found = defaultdict(list), {}
    for pickup in city["pickups"]:
        pickups_on[pickup["street"]].append(pickup)
    for (_, name, start), meters in best.items():
        for pickup in pickups_on[name]:
            total = meters + along(pickup, start)
            if total >= 0 and serves(pickup, start):
                found[pickup["id"]] = min(total, found.get(pickup["id"], total))
    return found


def distances_in_graph(graph, origin):
    links = defaultdict(list)
    for link in graph["links"]:
        links[link["from"]].append((link["meters"], link["to"]))
    best = shortest([(0, origin["depart"])], lambda point: links[point])
    return {it["id"]: best[it["arrive"]] for it in graph["pickups"] if it["arrive"] in best}


def convert(city):
    with open("city.json", "w") as file:
        json.dump(city, file)
    subprocess.run([os.environ["PROGRAM"], "city.json", "--out", "graph.json"],
                   check=True, capture_output=True, timeout=60)
    with open("graph.json") as file:
        return json.load(file)


def check_grid(city):
    graph = convert(city)
    stranded = {it["pickup"] for it in graph["stranded"]}
    served = {it["id"] for it in city["pickups"]} - stranded
    assert 0 < len(stranded) < len(served) / 10, len(stranded)

    closed = set(city.get("closed_streets", []))
    assert not any(it["street"] in closed for link in graph["links"] for it in link["streets"])
    assert all(it["id"] in stranded for it in city["pickups"] if it["street"] in closed)

    for index in rng.sample(range(len(city["pickups"])), 3):
        origin = city["pickups"][index]
        expected = distances_on_map(city, origin)
        assert distances_in_graph(graph, graph["pickups"][index]) == expected, origin
        assert origin["id"] in stranded or served <= expected.keys(), origin


def check_long_road(count):
    """One ban spans the whole road, and many pickups crowd its middle."""
    longest = 2**32 - 1
    names = [f"s{n}" for n in range(count)]
    graph = convert({
        "streets": [{"id": name, "from": f"{n}", "to": f"{n + 1}", "meters": longest, "one_way": True}
                    for n, name in enumerate(names)],
        "restrictions": [{"id": "all", "kind": "ban", "streets": names, "at": "1"}],
        "pickups": [{"id": name, "street": name, "meters": 0} for name in names[:2] + names[-2:]]
        + [{"id": f"p{n}", "street": names[count // 2], "meters": n} for n in range(count)],
    })
    from_first = distances_in_graph(graph, graph["pickups"][0])
    assert from_first[names[-2]] == (count - 2) * longest and names[-1] not in from_first
    assert distances_in_graph(graph, graph["pickups"][1])[names[-1]] == (count - 2) * longest


grid = grid_city(int(sys.argv[1]) if len(sys.argv) > 1 else 150)
check_grid(grid)
check_grid(with_local_laws(grid))
check_grid(with_closures(grid))
check_grid(with_closures(with_local_laws(grid_city(60))))
check_long_road(30_000)
