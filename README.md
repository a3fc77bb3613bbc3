# Cablewatch

Reads a partner's feed of planned maintenance, joins it to your cable inventory, and reports when
the work would cut off an island, take a circuit down or leave it without backup. Each period comes
with the notices responsible, and a notice that it can't account for is raised for review.

## Running it

    stet build    # writes tmp/main
    python3 -m http.server 8765 --bind 127.0.0.1 --directory example/partner &    # a stand-in partner
    sleep 1
    PARTNER_URL=http://127.0.0.1:8765 tmp/main example/inventory.json --from 2027-03-01T00:00:00Z
    kill $!

That prints [example/report.txt](example/report.txt), in which a postponement has moved one job on
top of another:

    Islands cut off: 1
      Montserrat: 2027-03-02T06:00:00Z to 2027-03-02T08:00:00Z, because jobs overlap
        PW-101 revision 1 closes MNI-ANU from 2027-03-02T02:00:00Z to 2027-03-02T08:00:00Z: Shore-end repair
        PW-102 revision 2 closes GLP-ANU from 2027-03-02T06:00:00Z to 2027-03-02T10:00:00Z: Repeater swap

Periods that are over by `--from`, or by now if it's left out, aren't listed. Times are printed in
UTC. If `PARTNER_TOKEN` is set, it's sent as a bearer token, which takes https unless the partner is
on the same machine. Each run reads the whole feed and saves nothing, so run it on a schedule.

| Exit code | Meaning |
|-|-|
| 0 | No outage and nothing to review. There may be periods without backup |
| 1 | An outage is expected. There may be notices to review too |
| 2 | An option, a setting or the inventory is wrong |
| 3 | The feed couldn't be read to its end, so there's no report |
| 4 | No outage was found, but something needs review |
| 5 | The report couldn't be written |

## The inventory

It's a JSON file such as [example/inventory.json](example/inventory.json), with these lists:

| List | Fields |
|-|-|
| `stations` | `id` |
| `cables` | `id`, and the two stations that it's `between`. List each segment of a branched system |
| `leases` (optional) | `id`, and the cables that it runs `over` |
| `circuits` | `id`, `customer`, the `island` that it serves, and `paths` |

A path has a `name`, and goes `via` a list of cables, leases and stations. It's unusable while any of
those is closed, or any cable or station beneath them. A station, a cable or a lease may have
`aliases`, for the partner's names for it.

## The feed

`GET $PARTNER_URL/notices` returns `{"notices": […], "next": "CURSOR"}`, and `/notices?cursor=CURSOR`
returns the next page. The last page has `"next": null`. Each entry is one whole revision of a notice,
as in [example/partner/notices](example/partner/notices):

| Field | Value |
|-|-|
| `id`, `revision` | Text and an integer. The highest revision of an id is its latest |
| `status` | `scheduled`, `postponed` or `cancelled` |
| `start`, `end` | RFC 3339 times. A cancellation needs neither, nor does a postponement with no new dates |
| `equipment` | The names of the stations, cables and leases that the work closes |
| `summary` | Optional text for the report |

## What's proved

These hold for any notices and inventory, once they've been read:
- The work that counts is exactly that of each notice's latest revision, on the known equipment
  that it names.
- A latest revision that names unknown equipment is put on the review list.
- Expanding a path finds each cable and station that's recorded beneath it.
- From the chosen time on, the forecast has a circuit down at exactly the moments when all of its
  paths are closed, and without backup exactly when one of several is left. It has an island cut off
  exactly when all of its paths are closed.
- Each period names exactly the jobs that close one of its paths during it.
- Closing a station that every path shares is an outage. Two back-to-back jobs aren't one, unless
  either would be alone.
- Nothing is reported unless reading the feed succeeded.

The rest is only tested: reading the inventory and the feed, noticing that the feed is incomplete,
matching names, grouping circuits by island, the other reasons for review, how the command passes
each step's result to the next, and the report's text and exit codes. test/large.py compares the built program with an
independent hour-by-hour model, on 2,000 circuits and 10,000 notices.
