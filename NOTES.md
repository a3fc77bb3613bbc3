# Notes

## Open questions
- **What does the partner's feed look like?** SPEC.md gives no format, so README.md defines one.
  Every run reads all of it and saves nothing, so the feed has to keep a notice until its work is over.
- **Whose dates does a postponement carry?** They're taken as the new ones. A postponement with no
  dates closes nothing until a later revision gives some.
- **Does "always raised for review" cover old revisions?** It's taken to cover a notice's latest
  revision, even if that's cancelled or long past. An earlier revision isn't raised, as it doesn't count.
- **When is an island cut off?** When none of the circuits that serve it has a usable path.
- **Are two paths that share a station each other's backup?** They're counted so while both are
  usable. A circuit is only reported as without backup when work leaves it exactly one path.

## Rules that must always hold
1. No outage is missed and none is invented: a circuit is reported down at exactly the times when
   work closes all of its paths, and without backup at exactly those when work leaves it one.
2. Only the latest revision of a notice counts, in whatever order the revisions arrive.
3. Jobs that merely meet at an endpoint don't overlap.
4. Paths that share a closed landing station fail together.
5. A notice that names unknown equipment is always raised for review.
6. Each period names all of the notices that are responsible for it, and no others.
7. A feed that couldn't be read to its end never passes for an all-clear.
