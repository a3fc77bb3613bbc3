#!/usr/bin/env python3
# Runs the built program on a network far larger than the Caribbean's, with two years of notices.
# It compares every period, and the notices named for it, with a model that looks at each hour.
import collections
import datetime
import itertools
import json
import random
import re

import partner

rng = random.Random(1)
hour_count = 2 * 365 * 24
origin = datetime.datetime(2027, 3, 1)
times = [f"{origin + datetime.timedelta(hours=n):%Y-%m-%dT%H:%M:%SZ}" for n in range(hour_count + 48)]

stations = [f"S{n}" for n in range(200)]
cables = {f"C{n}": rng.sample(stations, 2) for n in range(600)}
leases = {f"L{n}": rng.sample(list(cables), 2) for n in range(300)}
routes = [*cables, *leases]
circuits = {
    f"K{n}": [rng.sample(routes, 2) for _ in range(rng.randint(1, 3))] for n in range(2000)
}
# A few islands have hundreds of circuits, and the rest have so few that they do get cut off.
island_of = {name: f"I{n // 2 if n < 200 else 1000 + n % 5}" for n, name in enumerate(circuits)}

history = []
for n in range(10_000):
    for revision in range(1, rng.randint(2, 5)):
        start = rng.randrange(hour_count)
        history.append({
            "id": f"N{n}",
            "revision": revision,
            "status": rng.choice(["scheduled", "scheduled", "postponed", "cancelled"]),
            "start": times[start],
            "end": times[start + rng.randint(1, 24)],
            "equipment": rng.sample(stations + routes + ["X1", "X2"], rng.randint(1, 2)),
        })

latest = {notice["id"]: notice for notice in history}.values()
rng.shuffle(history)


def beneath(names):
    return set(names).union(*(beneath(cables.get(name) or leases.get(name) or []) for name in names))


hour_of = {time: n for n, time in enumerate(times)}
work_on = collections.defaultdict(set)
for notice in latest:
    if notice["status"] != "cancelled":
        for name in notice["equipment"]:
            work_on[name].add((notice["id"], hour_of[notice["start"]], hour_of[notice["end"]]))


# Yields (is_outage, start, end, notices) for each period of trouble.
def model(paths):
    closed = collections.defaultdict(set)
    busy = collections.defaultdict(set)
    for at, path in enumerate(paths):
        for name in beneath(path):
            for notice, start, end in work_on[name]:
                for hour in range(start, end):
                    closed[hour].add(at)
                    busy[hour].add(notice)

    hours = sorted(hour for hour in closed if len(closed[hour]) >= len(paths) - 1)
    for (_, down), run in itertools.groupby(enumerate(hours), lambda h: (h[1] - h[0], closed[h[1]])):
        run = [hour for _, hour in run]
        notices = frozenset().union(*(busy[hour] for hour in run))
        yield len(down) == len(paths), times[run[0]], times[run[-1] + 1], notices


expected = collections.Counter()
island_paths = collections.defaultdict(list)
for name, paths in circuits.items():
    island_paths[island_of[name]] += paths
    for is_outage, *period in model(paths):
        expected[("Circuit outages" if is_outage else "Periods without backup", name, *period)] += 1
for name, paths in island_paths.items():
    expected.update(("Islands cut off", name, *period) for is_outage, *period in model(paths) if is_outage)
for notice in latest:
    expected.update(("For review", notice["id"], name) for name in notice["equipment"] if name[0] == "X")

with open("inventory.json", "w") as file:
    json.dump({
        "stations": [{"id": name} for name in stations],
        "cables": [{"id": name, "between": ends} for name, ends in cables.items()],
        "leases": [{"id": name, "over": over} for name, over in leases.items()],
        "circuits": [
            {
                "id": name,
                "customer": "Customer",
                "island": island_of[name],
                "paths": [{"name": f"P{at}", "via": via} for at, via in enumerate(paths)],
            }
            for name, paths in circuits.items()
        ],
    }, file)

with partner.serving(history, page_size=500):
    result = partner.run_program("inventory.json")
assert result.returncode == 1, result.stderr

reported = collections.Counter()
for section in result.stdout.split("\n\n"):
    heading, *entries = re.split(r"\n  (?! )", section)
    title = heading.split(":")[0]
    assert entries, f"nothing tests the section {title}"
    for entry in entries:
        if title == "For review":
            reported[(title, *re.match(r'(\w+) .* unknown equipment "(\w+)"', entry).groups())] += 1
        else:
            period = re.match(r"(\w+).*?: (\S+Z) to (\S+Z)", entry).groups()
            reported[(title, *period, frozenset(re.findall(r"\n    (\w+)", entry)))] += 1

assert reported == expected, (list(reported - expected)[:3], list(expected - reported)[:3])
