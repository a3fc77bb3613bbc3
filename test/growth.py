#!/usr/bin/env python3
# Checks that the built program's work grows in step with the feed.
import datetime
import pathlib
import resource

import partner

inventory = pathlib.Path(__file__).resolve().parent.parent / "example" / "inventory.json"


def written(hour):
    return (datetime.datetime(2027, 3, 1) + datetime.timedelta(hours=hour)).isoformat() + "Z"


def notice(id, start, equipment="Little Bay", revision=1):
    dates = {"start": written(start), "end": written(start + 1)}
    return {"id": id, "revision": revision, "status": "scheduled", "equipment": [equipment], **dates}


# Each shape has a feed's nth entry, and some of the report on `count` of them.
shapes = {
    "separate outages": (lambda n: notice(f"N{n}", 2 * n), "Islands cut off: {count}\n"),
}


# This is processor time, which other work on the machine hardly changes.
def seconds_for(count, entry, reported):
    with partner.serving([entry(n) for n in range(count)], page_size=5000):
        before = resource.getrusage(resource.RUSAGE_CHILDREN)
        result = partner.run_program(inventory)
        after = resource.getrusage(resource.RUSAGE_CHILDREN)
    assert reported.format(count=count) in result.stdout, (reported, result.stderr)
    return after.ru_utime + after.ru_stime - before.ru_utime - before.ru_stime


# With 16 times the entries, quadratic work takes 256 times as long.
for name, shape in shapes.items():
    small, large = (seconds_for(count, *shape) for count in [2_500, 40_000])
    assert large < 64 * max(small, 0.01), f"{name} took {small:.2f} s, and then {large:.2f} s"
