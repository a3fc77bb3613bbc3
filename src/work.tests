import ./helpers { example_inventory, hours }
import ./inventory

fn joined(history: [Notice]) -> Work { join(history, inventory.parse(example_inventory).catalog) }

fn planned(equipment: [Text]) -> Notice {
  Notice { id: "A", revision: 1, window: hours(2, 4), equipment }
}

fn concerns(work: Work) -> List<Concern> { work.reviews.map(raised => raised.concern) }

test "a job has the inventory's ids for the partner's names" {
  work = joined([planned(["cls-mni-1", "WAVE-17"])])
  expect work.jobs.map(job => job.equipment) == [["Little Bay", "WAVE-17"]]
  expect work.reviews.is_empty()
}

test "unknown equipment is raised once, and the rest of the notice still counts" {
  work = joined([planned(["SEG-9", "MNI-ANU", "SEG-9"])])
  expect work.reviews == [Review { notice: "A", revision: 1, concern: :unknown_equipment("SEG-9") }]
  expect work.jobs.map(job => job.equipment) == [["MNI-ANU"]]
}

test "unknown equipment is raised even if the work is cancelled" {
  work = joined([Notice { ..planned(["SEG-9"]), window: none }])
  expect concerns(work) == [:unknown_equipment("SEG-9")] and work.jobs.is_empty()
}

test "a corrected notice is no longer raised" {
  work = joined([Notice { ..planned(["MNI-ANU"]), revision: 2 }, planned(["SEG-9"])])
  expect work.reviews.is_empty() and work.jobs.map(job => job.revision) == [2]
}

test "a flawed revision is raised, and doesn't bring back the one before" {
  work = joined([planned(["MNI-ANU"]), Notice { id: "A", revision: 2, flaw: "has no start" }])
  expect concerns(work) == [:flaw("has no start")] and work.jobs.is_empty()
}

test "conflicting versions are raised, and both count" {
  work = joined([planned(["MNI-ANU"]), planned(["WAVE-17"])])
  expect concerns(work) == [:conflicting_versions] and work.jobs.size == 2
}

expect joined([planned(["MNI-ANU"]), planned(["MNI-ANU"])]).reviews.is_empty()

test "a conflict in an old revision, or between two notices, isn't raised" {
  rival = planned(["WAVE-17"])
  expect joined([planned(["MNI-ANU"]), rival, Notice { ..rival, revision: 2 }]).reviews.is_empty()
  expect joined([planned(["MNI-ANU"]), Notice { ..rival, id: "a" }]).reviews.is_empty()
}

test "a conflicting cancellation doesn't call off the work, whichever comes first" {
  cancelled = Notice { id: "A", revision: 1 }
  history = [planned(["MNI-ANU"]), cancelled]
  work = joined(if each(true, false) { history.reversed() } else { history })
  expect concerns(work) == [:conflicting_versions] and work.jobs.size == 1
}
