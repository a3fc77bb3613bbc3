# Notes

## Open questions
- **What does the partner's feed look like?** SPEC.md gives no format, so README.md defines one.
  Every run reads all of it and saves nothing, so the feed has to keep a notice until its work is over,
  and its cursors mustn't skip entries if it changes during a run.
- **How long can the feed be?** One that hasn't ended after 10,000 pages is taken to have no end, and
  the command exits with 3. There's no limit on entries or on the time for a whole run.
- **Whose dates does a postponement carry?** They're taken as the new ones. A postponement with no
  dates closes nothing until a later revision gives some, and isn't in the report at all. So new dates
  in a field of another name, such as `new_start`, would go unseen. It could be raised for review instead.
- **Should work that can't be placed be assumed to go ahead?** A notice with a start and no end, or an
  entry with no usable id or revision, is raised for review and closes nothing. That exits with 4, not 1.
- **Which version counts when a revision comes in several?** All of them at once, and it's raised for
  review. That can show an outage that neither version causes alone, and two lines that look the same.
  The alternative is to take the last one in the feed, which could miss an outage.
- **Does "always raised for review" cover old revisions?** It's taken to cover a notice's latest
  revision, even if that's cancelled or long past. An earlier revision isn't raised, as it doesn't count.
  So an undated postponement that lists no equipment ends the review of its notice until it's dated again.
- **When is an island cut off?** When none of the circuits that serve it has a usable path. An island
  is whatever the circuits call it, so a misspelling makes a second one. The inventory could list them.
- **Are two paths that share a station each other's backup?** They're counted so while both are
  usable. A circuit is only reported as without backup when work leaves it exactly one path.
  An island that's down to one path isn't reported, beyond what's said of its circuits.
- **Should a path's cables have to join up?** It isn't checked, since there may be links over land
  between them. So if a cable is left out of a path, work on it is missed.

## Rules that must always hold
1. No outage is missed and none is invented: a circuit is reported down at exactly the times when
   work closes all of its paths, and without backup at exactly those when work leaves it one.
2. Only the latest revision of a notice counts, in whatever order the revisions arrive.
3. Jobs that merely meet at an endpoint don't overlap.
4. Paths that share a closed landing station fail together.
5. A notice that names unknown equipment is always raised for review.
6. Each period names all of the notices that are responsible for it, and no others.
7. A feed that couldn't be read to its end never passes for an all-clear.
8. Every outage and review reaches the report, and exit code 0 means that there's neither.

## Other rules
- Names of equipment and islands match whatever their case and surrounding spaces. Notice ids match exactly.
- A notice that names unknown equipment still closes the known equipment that it names.
- Work on a lease closes only that lease, and not the cables beneath it.
- A circuit with one path is never listed as without backup, since it never had one.
- A period that's under way is shown from its real start.
- An outage is one period for as long as it lasts. A period without backup ends when the remaining path changes.
- Periods go by their starts and then by the inventory's order, and a period's jobs by their starts.
  Reviews keep the feed's order, with the entries that can't be identified last.
- An outage is marked "because jobs overlap" if no one notice closes every path at any time in it, and
  "partly because jobs overlap" if that's so for only some of it. A notice's versions count as one notice.
- Different versions of one revision are raised for review, and all of them count. Exact repeats count once.
  Versions aren't different just for their extra fields, how they write the same time, or a cancellation's dates.
- A notice with an unknown, missing or unreadable status is raised for review, and counts as going ahead.
- A time that its offset puts outside the years 0 to 9999 in UTC counts as the first or last moment of those.
- Dated work that names no equipment is raised for review.
- A latest revision with unusable dates is raised for review and closes nothing. It still replaces the earlier ones.
- A notice with a field of the wrong type, or one given twice, is raised for review, and the rest of it
  still counts. That includes the names in its equipment that are text.
- An entry with no usable id or revision is quoted for review, and replaces nothing.
- The feed may have extra fields. The inventory is refused for an extra field, a repeated name or a name that it doesn't define.
- A page is tried up to three times, for 30 seconds each, and may be up to 16 MiB, the HTTP client's default. Redirects aren't followed.
