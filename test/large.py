#!/usr/bin/env python3
# Runs the built program on a network far larger than the Caribbean's, with two years of untidy
# notices. Its whole report has to match, line for line, that of a model that looks at each hour.
import collections
import dataclasses
import datetime
import itertools
import json
import random
import re

import partner

rng = random.Random(1)
hour_count = 2 * 365 * 24
from_hour = 30 * 24
origin = datetime.datetime(2027, 3, 1, tzinfo=datetime.timezone.utc)


def written(hour, offset_minutes=0):
    zone = datetime.timezone(datetime.timedelta(minutes=offset_minutes))
    moment = origin + datetime.timedelta(hours=hour)
    return moment.astimezone(zone).isoformat().replace("+00:00", "Z")


# The network. The model works with these ids, and the program only sees them as `spelled`.
stations = [f"S{n}" for n in range(200)]
cables = {f"C{n}": rng.sample(stations, 2) for n in range(600)}
leases = {f"L{n}": rng.sample(list(cables), 2) for n in range(300)}
known = [*stations, *cables, *leases]
aliases = {name: [f"{name}-{letter}" for letter in "ÉB"[:rng.randint(0, 2)]] for name in known}
circuits = {
    f"K{n}": [rng.sample(known, 2) for _ in range(rng.randint(1, 3))] for n in range(2000)
}
# A few islands have hundreds of circuits, and the rest have so few that they do get cut off.
island_of = {name: f"I{n % 100 if n < 200 else 1000 + n % 5}" for n, name in enumerate(circuits)}


def respelled(name):
    return rng.choice([name, name.lower(), f" {name} "])


def spelled(names):
    return [respelled(rng.choice([name, *aliases[name]])) if name in aliases else name for name in names]


def inventory():
    def item(name, **beneath):
        return {"id": name, "aliases": aliases[name], **beneath}

    return {
        "stations": [item(name) for name in stations],
        "cables": [item(name, between=spelled(ends)) for name, ends in cables.items()],
        "leases": [item(name, over=spelled(over)) for name, over in leases.items()],
        "circuits": [
            {
                "id": name,
                "customer": f"Owner of {name}",
                # An island is shown as its first circuit spells it.
                "island": island_of[name] if n < 100 else respelled(island_of[name]),
                "paths": [{"name": f"P{at}", "via": spelled(via)} for at, via in enumerate(paths)],
            }
            for n, (name, paths) in enumerate(circuits.items())
        ],
    }


# One version of a revision. An exact repeat is the same object.
@dataclasses.dataclass(eq=False)
class Notice:
    id: str
    revision: int
    status: str
    start: int | None
    end: int | None
    equipment: list
    summary: str = ""

    def __post_init__(self):
        self.names = spelled(self.equipment)

    def entry(self):
        entry = {"id": self.id, "revision": self.revision, "status": self.status}
        entry |= {"equipment": self.names, "summary": self.summary or None, "ship": rng.random()}
        for field, hour in [("start", self.start), ("end", self.end)]:
            if hour is not None:
                entry[field] = written(hour, rng.choice([0, -240, -300, 330, 840]))
        return entry


def random_notice(id, revision):
    status = rng.choices(["scheduled", "postponed", "cancelled", "tentative"], [50, 30, 19, 1])[0]
    start = rng.randrange(hour_count)
    end = start + rng.randint(1, 24)
    dates = [(start, end), (None, None), (start, None), (start, start)]
    dates = rng.choices(dates, [100, 1 if status == "scheduled" else 25, 1, 1])[0]
    equipment = rng.sample(known + ["X1", "X2"], rng.choices([0, 1, 2], [1, 100, 100])[0])
    return Notice(id, revision, status, *dates, equipment, rng.choice(["", "Splice"]))


history = []
for n in range(10_000):
    for revision in range(8, rng.randint(9, 12)):
        history.append(random_notice(f"N{n}", revision))
        if rng.random() < 0.02:
            history.append(history[-1])
        if rng.random() < 0.02:
            history.append(dataclasses.replace(random_notice(f"N{n}", revision), summary="Rival"))

# Each of these stations has work that ends at --from, runs across it or starts at it.
for station, hours in zip(stations, [(-2, 0), (-2, 2), (0, 2)]):
    start, end = (from_hour + hour for hour in hours)
    history.append(Notice(f"Edge{station}", 1, "scheduled", start, end, [station]))

# A None stands for an entry with no revision.
history += [None] * 3
rng.shuffle(history)
unidentified = {"id": "N0", "status": "cancelled"}

# The model. Where the rules leave an order open, it's the order of the feed.
notices = [notice for notice in dict.fromkeys(history) if notice]
highest = collections.defaultdict(int)
for notice in notices:
    highest[notice.id] = max(highest[notice.id], notice.revision)
latest = [notice for notice in notices if notice.revision == highest[notice.id]]
versions = collections.Counter(notice.id for notice in latest)


# Returns whether the work goes ahead, and what's wrong with the notice.
def judged(notice):
    dates = (notice.start, notice.end)
    if notice.status == "cancelled" or (notice.status == "postponed" and dates == (None, None)):
        return False, None
    if None in dates:
        return False, f"has no {'start' if notice.start is None else 'end'}, so it isn't counted"
    if notice.end <= notice.start:
        return False, "doesn't end after it starts, so it isn't counted"
    if not notice.equipment:
        return True, "names no equipment"
    if notice.status == "tentative":
        return True, 'has the unknown status "tentative", so it\'s counted as going ahead'
    return True, None


def reviews():
    for notice in latest:
        concerns = [f'names unknown equipment "{name}"' for name in notice.equipment if name[0] == "X"]
        concerns.append(judged(notice)[1])
        if versions[notice.id] > 1:
            concerns.append("came in different versions, so all of them are counted")
        yield from (f"{notice.id} revision {notice.revision} {text}" for text in concerns if text)
    for position, notice in enumerate(history, 1):
        if not notice:
            yield f"entry {position} of the feed can't be read (…): {json.dumps(unidentified)}"


jobs = sorted((notice for notice in latest if judged(notice)[0]), key=lambda job: job.start)
rank = {job: at for at, job in enumerate(jobs)}
work_on = collections.defaultdict(list)
for job in jobs:
    for name in job.equipment:
        work_on[name].append(job)


def beneath(names):
    return set(names).union(*(beneath(cables.get(name) or leases.get(name) or []) for name in names))


# Yields (is_outage, start, entry) for each period of trouble. `paths` maps a name to its `via`.
def periods(subject, paths):
    equipment = {path: beneath(via) for path, via in paths.items()}
    used = set().union(*equipment.values())
    closed = collections.defaultdict(set)
    busy = collections.defaultdict(set)
    for path in paths:
        for job in {job for name in equipment[path] for job in work_on[name]}:
            for hour in range(job.start, job.end):
                closed[hour].add(path)
                busy[hour].add(job)

    def has_lone_cause(hour):
        named = collections.defaultdict(set)
        for job in busy[hour]:
            named[job.id].update(job.equipment)
        return any(all(equipment[path] & names for path in paths) for names in named.values())

    hours = sorted(hour for hour in closed if len(closed[hour]) >= len(paths) - 1)
    for (_, down), run in itertools.groupby(enumerate(hours), lambda h: (h[1] - h[0], closed[h[1]])):
        run = [hour for _, hour in run]
        if run[-1] < from_hour:
            continue

        causes = sorted(set().union(*(busy[hour] for hour in run)), key=rank.get)
        left = paths.keys() - down
        if left:
            remark = f", only on {min(left)}"
        elif all(has_lone_cause(hour) for hour in run):
            remark = ""
        elif any(has_lone_cause(hour) for hour in run):
            remark = ", partly because jobs overlap"
        else:
            remark = ", because jobs overlap"

        lines = [f"{subject}: {written(run[0])} to {written(run[-1] + 1)}{remark}"]
        for job in causes:
            closes = ", ".join(name for name in job.equipment if name in used)
            lines.append(
                f"{job.id} revision {job.revision} closes {closes}"
                f" from {written(job.start)} to {written(job.end)}{job.summary and ': '}{job.summary}"
            )
        yield not left, run[0], "\n    ".join(lines)


def section(title, entries):
    return f"{title}: {len(entries)}\n" + "".join(f"  {entry}\n" for entry in entries)


def by_start(found, is_outage):
    return [entry for kind, _, entry in sorted(found, key=lambda each: each[1]) if kind == is_outage]


circuit_periods = []
islands = collections.defaultdict(dict)
for name, routes in circuits.items():
    paths = {f"P{at}": via for at, via in enumerate(routes)}
    circuit_periods += periods(f"{name} (Owner of {name})", paths)
    islands[island_of[name]] |= {(name, path): via for path, via in paths.items()}
island_periods = [period for name, paths in islands.items() for period in periods(name, paths)]

expected = "\n".join([
    section("Islands cut off", by_start(island_periods, is_outage=True)),
    section("Circuit outages", by_start(circuit_periods, is_outage=True)),
    section("For review", list(dict.fromkeys(reviews()))),
    section("Periods without backup", by_start(circuit_periods, is_outage=False)),
])

# A change to the random choices mustn't quietly leave one of these cases out.
assert any(notice.status == "postponed" and notice.start is None for notice in latest)
for case in [
    "\n  I", ", because jobs overlap", ", partly because", "only on P2", ": Rival", "EdgeS1", "EdgeS2",
    "unknown equipment", "unknown status", "no equipment", "no start", "no end", "doesn't end",
    "different versions",
]:
    assert case in expected, f"nothing tests {case!r}"

with open("inventory.json", "w") as file:
    json.dump(inventory(), file)

with partner.serving([notice.entry() if notice else unidentified for notice in history], page_size=500):
    result = partner.run_program("inventory.json", since=written(from_hour, -240))
assert result.returncode == 1, result.stderr

# Only the JSON library's own words for what's missing are left out.
reported = re.sub(r"(of the feed can't be read )\(.*\): ", r"\1(…): ", result.stdout)
lines = itertools.zip_longest(reported.split("\n"), expected.split("\n"))
for number, (got, wanted) in enumerate(lines, 1):
    assert got == wanted, f"line {number} is {got!r}, and should be {wanted!r}"
