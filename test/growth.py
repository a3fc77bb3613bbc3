#!/usr/bin/env python3
# Checks that the built program's work grows in step with the feed, whatever its shape.
import datetime
import pathlib
import resource

import partner

inventory = pathlib.Path(__file__).resolve().parent.parent / "example" / "inventory.json"


def written(hour):
    return (datetime.datetime(2027, 3, 1) + datetime.timedelta(hours=hour)).isoformat() + "Z"


def notice(id, start, equipment="Little Bay", revision=1):
    dates = {"start": written(start), "end": written(start + 1)}
    return {"id": id, "revision": revision, "status": "scheduled", "equipment": [equipment], **dates}


# Each shape has a feed's nth entry, and some of the report on `count` of them.
shapes = {
    "separate outages": (lambda n: notice(f"N{n}", 2 * n), "Islands cut off: {count}\n"),
    "one long outage": (lambda n: notice(f"N{n}", n), "Islands cut off: 1\n"),
    "jobs all at once": (lambda n: notice(f"N{n}", 0), "Islands cut off: 1\n"),
    "jobs in reverse": (lambda n: notice(f"N{n}", 10**6 - 2 * n), "Islands cut off: {count}\n"),
    "alternating paths": (
        lambda n: notice(f"N{n}", n, ["MNI-ANU", "WAVE-17"][n % 2]), "without backup: {count}\n"
    ),
    "revisions": (lambda n: notice("N", n, revision=n + 1), "N revision {count} closes"),
    "versions": (lambda n: notice("N", 2 * n), "Islands cut off: {count}\n"),
    "unknown equipment": (lambda n: notice(f"N{n}", 0, f"X{n}"), "For review: {count}\n"),
    "damaged entries": (lambda n: notice(f"N{n}", n) | {"summary": n}, "For review: {count}\n"),
    "entries with no id": (lambda n: notice(None, n), "For review: {count}\n"),
}


# This is processor time, which other work on the machine hardly changes.
def seconds_for(count, entry, reported):
    with partner.serving([entry(n) for n in range(count)], page_size=5000):
        before = resource.getrusage(resource.RUSAGE_CHILDREN)
        result = partner.run_program(inventory)
        after = resource.getrusage(resource.RUSAGE_CHILDREN)
    assert reported.format(count=count) in result.stdout, (reported, result.stderr)
    return after.ru_utime + after.ru_stime - before.ru_utime - before.ru_stime


# With 16 times the entries, quadratic work takes 256 times as long.
too_slow = []
for name, shape in shapes.items():
    small, large = (seconds_for(count, *shape) for count in [2_500, 40_000])
    if large > 64 * max(small, 0.01):
        too_slow.append(f"{name} took {small:.2f} s, and then {large:.2f} s")
assert not too_slow, too_slow
