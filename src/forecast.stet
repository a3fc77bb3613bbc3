// What the planned work will do to each circuit and island, and which jobs are responsible.
import ./inventory { Inventory, Path }
import ./timeline { Job, Period, Trouble, closes, has_trouble, is_whole }
import ./windows { Window }

// `subject` is a position in the inventory's circuits, or in its islands.
pub data Finding { subject: Size, period: Period, causes: List<Job> }

// Both lists are in order of their starts, and then in the inventory's order.
pub data Forecast { islands: List<Finding>, circuits: List<Finding> }

pub spec fn reports(findings: [Finding], subject: Int, trouble: Trouble, moment: Moment) -> Bool {
  any finding in findings {
    finding.subject == subject
      and finding.period.trouble == trouble
      and finding.period.window.covers(moment)
  }
}

pub spec fn is_responsible(job: Job, paths: [Path], window: Window) -> Bool {
  job.window.overlaps(window) and any path in paths { closes(job, path) }
}

pub spec fn has_right_causes(finding: Finding, paths: [Path], jobs: [Job]) -> Bool {
  (every job in finding.causes {
    jobs.has(job) and is_responsible(job, paths, finding.period.window)
  })
    and every job in jobs {
      if is_responsible(job, paths, finding.period.window) { finding.causes.has(job) }
    }
}

// Says that the trouble lasts for just this period, and is put down to the right jobs.
pub spec fn is_true(finding: Finding, paths: [Path], jobs: [Job]) -> Bool {
  has_right_causes(finding, paths, jobs)
    and is_whole(finding.period, paths, jobs)
    and every moment: Moment {
      if finding.period.window.covers(moment) {
        has_trouble(finding.period.trouble, paths, jobs, moment)
      }
    }
}

// Periods go by their starts, and then by the inventory's order. One subject's never overlap.
pub spec fn comes_before(first: Finding, second: Finding) -> Bool {
  if first.subject == second.subject {
    first.period.window.end <= second.period.window.start
  } else if first.subject < second.subject {
    first.period.window.start <= second.period.window.start
  } else {
    first.period.window.start < second.period.window.start
  }
}

// Says that the findings are in order, that none is repeated, and that none is over by `from`.
pub spec fn is_timetable(findings: [Finding], from: Moment) -> Bool {
  (every finding in findings { from < finding.period.window.end })
    and every later in 0..findings.size {
      every at in 0..later { comes_before(findings[at], findings[later]) }
    }
}

// Says that none of this subject's trouble is missed.
pub spec fn is_complete(
  findings: [Finding],
  subject: Int,
  paths: [Path],
  jobs: [Job],
  from: Moment,
) -> Bool {
  every moment: Moment {
    every trouble: Trouble {
      if from <= moment and has_trouble(trouble, paths, jobs, moment) {
        reports(findings, subject, trouble, moment)
      }
    }
  }
}

// Leaves out the periods that are over by `from`. One that's under way keeps its real start.
pub fn forecast(network: Inventory, jobs: [Job], from: Moment) -> Forecast {
  claim every at, circuit in network.circuits {
    is_complete(result.circuits, at, circuit.paths, jobs, from)
  }

  claim every finding in result.circuits {
    finding.subject < network.circuits.size
      and is_true(finding, network.circuits[finding.subject].paths, jobs)
  }

  claim every at, island in network.islands {
    every moment: Moment {
      if from <= moment and has_trouble(:outage, island.paths, jobs, moment) {
        reports(result.islands, at, :outage, moment)
      }
    }
  }

  claim every finding in result.islands {
    finding.period.trouble is :outage
      and finding.subject < network.islands.size
      and is_true(finding, network.islands[finding.subject].paths, jobs)
  }

  claim is_timetable(result.circuits, from) and is_timetable(result.islands, from)

  // No island is cut off without a circuit going down.
  claim if network.has_served_islands() and not result.islands.is_empty() {
    any finding in result.circuits { finding.period.trouble is :outage }
  }

  island_findings = survey(network.islands.map(island => island.paths), jobs, from)
  islands = island_findings.filter(finding => finding.period.trouble is :outage)
  circuits = survey(network.circuits.map(circuit => circuit.paths), jobs, from)
  proof cut_off_has_outage(network, islands, circuits, jobs, from)
  Forecast { islands, circuits }
}

proof fn cut_off_has_outage(
  network: Inventory,
  islands: [Finding],
  circuits: [Finding],
  jobs: [Job],
  from: Moment,
) {
  require every at, circuit in network.circuits {
    is_complete(circuits, at, circuit.paths, jobs, from)
  }

  require every finding in islands {
    finding.period.trouble is :outage
      and from < finding.period.window.end
      and finding.subject < network.islands.size
      and is_true(finding, network.islands[finding.subject].paths, jobs)
  }

  claim if network.has_served_islands() and not islands.is_empty() {
    any finding in circuits { finding.period.trouble is :outage }
  }

  if network.has_served_islands() and islands.first() is some(first) {
    spec moment = max(from, first.period.window.start)
    prove has_trouble(:outage, network.islands[first.subject].paths, jobs, moment)
  }
}

// `subjects` has the paths of each circuit, or of each island.
fn survey(subjects: [List<Path>], jobs: [Job], from: Moment) -> List<Finding> {
  claim every at, paths in subjects { is_complete(result, at, paths, jobs, from) }
  claim every finding in result {
    finding.subject < subjects.size and is_true(finding, subjects[finding.subject], jobs)
  }

  claim is_timetable(result, from)

  var found = List<Finding>()
  for subject, paths in subjects {
    invariant every at in 0..subject { is_complete(found, at, subjects[at], jobs, from) }
    invariant every finding in found {
      finding.subject < subject and from < finding.period.window.end
    }

    invariant every later in 0..found.size {
      every at in 0..later {
        found[at].subject < found[later].subject
          or (found[at].subject == found[later].subject and comes_before(found[at], found[later]))
      }
    }

    found.append(findings_for(subject, paths, jobs, from))
  }

  found.sorted_by(finding => finding.period.window.start)
}

fn findings_for(subject: Size, paths: [Path], jobs: [Job], from: Moment) -> List<Finding> {
  require not paths.is_empty()

  claim is_complete(result, subject, paths, jobs, from)
  claim every finding in result { finding.subject == subject and is_true(finding, paths, jobs) }
  claim is_timetable(result, from)

  relevant = jobs_on(paths, jobs)
  prove every moment: Moment {
    every path in paths {
      timeline.is_closed(path, relevant, moment) == timeline.is_closed(path, jobs, moment)
    }
  }

  remaining = timeline.periods(paths, relevant).filter(period => from < period.window.end)
  with_causes(subject, remaining, relevant)
}

spec fn are_by_start(jobs: [Job]) -> Bool {
  every later in 0..jobs.size {
    every at in 0..later { jobs[at].window.start <= jobs[later].window.start }
  }
}

// Returns the jobs that close any of these paths, earliest first.
fn jobs_on(paths: [Path], jobs: [Job]) -> List<Job> {
  claim are_by_start(result)
  claim every job in result {
    jobs.has(job) and any path in paths { closes(job, path) }
  }

  claim every job in jobs {
    if any path in paths { closes(job, path) } { result.has(job) }
  }

  jobs.filter(job => paths.any(path => job.closes(path))).sorted_by(job => job.window.start)
}

spec fn are_jobs_during(causes: [Job], window: Window, jobs: [Job]) -> Bool {
  (every job in causes { jobs.has(job) and job.window.overlaps(window) }) and every job in jobs {
    if job.window.overlaps(window) { causes.has(job) }
  }
}

// Says that there's a finding for each period, with just the jobs that run during it.
spec fn explains(findings: [Finding], subject: Size, periods: [Period], jobs: [Job]) -> Bool {
  findings.size == periods.size and every at, finding in findings {
    finding.subject == subject
      and finding.period == periods[at]
      and are_jobs_during(finding.causes, periods[at].window, jobs)
  }
}

// Says that dropping the jobs that end too early would leave just those during the window.
spec fn holds_causes(running: [Job], started: [Job], window: Window) -> Bool {
  (every job in running { started.has(job) and job.window.start < window.end })
    and every job in started {
      if window.start < job.window.end { running.has(job) }
    }
}

// Goes through the periods and the jobs together, since a busy circuit has many of both.
fn with_causes(subject: Size, periods: [Period], jobs: [Job]) -> List<Finding> {
  proved require timeline.are_separate(periods), are_by_start(jobs)

  claim explains(result, subject, periods, jobs)

  var found = List<Finding>(), running = List<Job>(), started = 0
  for at, period in periods {
    invariant every later in at..periods.size {
      holds_causes(running, jobs[..started], periods[later].window)
    }

    while started < jobs.size and jobs[started].window.start < period.window.end {
      running.push(jobs[started])
      started += 1
    }

    running.retain(job => period.window.start < job.window.end)
    prove are_jobs_during(running, period.window, jobs)
    found.push(Finding { subject, period, causes: running })
  }

  found
}
