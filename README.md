# Cablewatch

Reads a partner's feed of planned maintenance, joins it to your cable inventory, and reports when
the work would cut off an island, take a circuit down or leave it without backup. Each period comes
with the notices responsible, and a notice that it can't account for is raised for review.

## Running it

    stet build    # writes tmp/main
    python3 -m http.server 8765 --bind 127.0.0.1 --directory example/partner &    # a stand-in partner
    sleep 1
    PARTNER_URL=http://127.0.0.1:8765 tmp/main example/inventory.json --from 2027-03-01T00:00:00Z
    kill $!

That prints [example/report.txt](example/report.txt), in which a postponement has moved one job on
top of another:

    Islands cut off: 1
      Montserrat: 2027-03-02T06:00:00Z to 2027-03-02T08:00:00Z, because jobs overlap
        PW-101 revision 1 closes MNI-ANU from 2027-03-02T02:00:00Z to 2027-03-02T08:00:00Z: Shore-end repair
        PW-102 revision 2 closes GLP-ANU from 2027-03-02T06:00:00Z to 2027-03-02T10:00:00Z: Repeater swap

If one notice would cause some of an outage alone, it says "partly because jobs overlap".
Periods that are over by `--from`, or by now if it's left out, aren't listed. Times are printed in
UTC. If `PARTNER_TOKEN` is set, it's sent as a bearer token, which takes https unless the partner is
on the same machine. Each run reads the whole feed and saves nothing, so run it on a schedule.

| Exit code | Meaning |
|-|-|
| 0 | No outage and nothing to review. There may be periods without backup |
| 1 | An outage is expected. There may be notices to review too |
| 2 | An option, a setting or the inventory is wrong |
| 3 | The feed couldn't be read to its end, so there's no report |
| 4 | No outage was found, but something needs review |
| 5 | The report couldn't be written |

## The inventory

It's a JSON file such as [example/inventory.json](example/inventory.json), with these lists:

| List | Fields |
|-|-|
| `stations` | `id` |
| `cables` | `id`, and the two stations that it's `between`. List each segment of a branched system |
| `leases` (optional) | `id`, and the cables that it runs `over` |
| `circuits` | `id`, `customer`, the `island` that it serves, and `paths` |

A path has a `name`, and goes `via` a list of cables, leases and stations. It's unusable while any of
those is closed, or any cable or station beneath them. A station, a cable or a lease may have
`aliases`, for the partner's names for it.

## The feed

`GET $PARTNER_URL/notices` returns `{"notices": […], "next": "CURSOR"}`, and `/notices?cursor=CURSOR`
returns the next page. The last page has `"next": null`, and there may be up to 10,000 pages. Each
entry is one whole revision of a notice, as in [example/partner/notices](example/partner/notices):

| Field | Value |
|-|-|
| `id`, `revision` | Text and an integer. The highest revision of an id is its latest |
| `status` | `scheduled`, `postponed` or `cancelled` |
| `start`, `end` | RFC 3339 times. A cancellation needs neither, nor does a postponement with no new dates |
| `equipment` | The names of the stations, cables and leases that the work closes |
| `summary` | Optional text for the report |

## What's proved

The proofs begin once the JSON has been decoded, and cover the runs that finish without a panic.
They take the libraries' word for what a time means, and for when two spellings are the same name.

**The inventory,** if it's accepted:
- Each station, cable and lease is found by its id and its aliases, and no other name is known.
- A path has exactly what it goes `via`, the cables beneath those leases, and the stations at the
  ends of those cables.
- Each circuit has its listed paths, and each island has the paths of just the circuits that serve it.

**The feed:**
- Each cursor is followed in turn, and reading only succeeds at a page that says it's the last.
  Nothing is reported unless it succeeded. No more than 10,000 pages are ever asked for.
- Every entry on every page becomes a notice or is set aside for review, and no notice is made up.
- A cancellation closes nothing. Any other notice with usable dates keeps them, and its equipment.
  A start or an end is only refused if it's missing or malformed.
- An entry whose fields can't all be decoded is flawed, and keeps the parts that were found.
  Any other is flawed exactly when its status is unknown, or it's work with unusable dates or no
  equipment. A cancellation needs neither, nor does a postponement with no dates at all.

**The forecast:**
- The work that counts is exactly that of each notice's latest revision, on the known equipment
  that it names.
- A latest revision is raised for review exactly when it names unknown equipment, is flawed or came
  in different versions, and once for each reason. An earlier revision never is.
- From the chosen time on, a circuit is down at exactly the moments when all of its paths are
  closed, and without backup exactly when one of several is left. An island is cut off exactly when
  all of its paths are closed.
- Each period runs from the real start of its trouble to the real end, is listed once, and isn't
  over by the chosen time. Periods go by their starts, and then in the inventory's order.
- Each period has exactly the jobs that close one of its paths during it.
- Closing a station that all of a circuit's paths land at is an outage, whichever of its names is
  used and even if it's beneath a lease. Two back-to-back jobs aren't one, unless either would be alone.

**The report:**
- Every period and review is printed in its section, and each period has a line for each of its
  jobs. The partner's words can't add a line to a section.
- Once the options are accepted, the exit code is 0, 1 or 4 only if the whole report was written.
  It's then 1 exactly when a circuit will be down, which it will if an island is cut off. It's 0
  exactly when there's no outage and nothing to review.

## What's only tested

- Decoding the inventory, the pages and their entries, and finding the parts of a damaged entry that
  can still be read.
- The address that each page is fetched from.
- That a valid inventory or feed is accepted, and that each kind of mistake in an inventory is refused.
- The report's wording and layout: the times shown for a period or a job, which path is named as
  left, "because jobs overlap", the equipment shown for a job, the reason shown for a review, the
  quote of an entry that's set aside, and the order of the lines.
- The options and settings, using the present time when there's no `--from`, retries, and which of
  2, 3 and 5 a failure exits with.

test/large.py compares the built program's whole report, line for line, with that of an independent
hour-by-hour model, on 2,000 circuits and 10,000 notices. Its feed is shuffled, and has aliases,
offsets from UTC, undated postponements, flaws, repeats and conflicting versions. test/growth.py checks
that the time for a run grows in step with the feed, on ten shapes of feed.

Three things are checked at run time, and would panic if a bug broke them: a cable has two ends, a
circuit or an island has at least one path, and the circuit, island or path in a finding exists.
