// Works out when a set of paths is down to its last one, or to none.
part timeline_lemmas

import ./inventory { Path }
import ./windows { Window }

// Work that closes some equipment for a while. `equipment` has the inventory's ids.
pub data Job { notice: Text, revision: Int, summary: Text, window: Window, equipment: List<Text> }

// A `last_path` holds the position of the one that's left.
pub type Trouble = outage | last_path(Size)
pub data Period { window: Window, trouble: Trouble }

pub fn Job.closes(self, path: Path) -> Bool {
  claim result == closes(self, path)

  @equipment.any(id => path.equipment.has(id))
}

pub spec fn closes(job: Job, path: Path) -> Bool {
  any id in job.equipment { path.equipment.has(id) }
}

pub spec fn is_closed(path: Path, jobs: [Job], moment: Moment) -> Bool {
  any job in jobs { job.window.covers(moment) and closes(job, path) }
}

// A lone path never had a backup, so work can't be what took that away.
pub spec fn has_trouble(trouble: Trouble, paths: [Path], jobs: [Job], moment: Moment) -> Bool {
  match trouble {
    :outage => every path in paths { is_closed(path, jobs, moment) }
    :last_path(left) => paths.size > 1
      and left < paths.size
      and every at in 0..paths.size { is_closed(paths[at], jobs, moment) == (at != left) }
  }
}

pub spec fn shows(periods: [Period], trouble: Trouble, moment: Moment) -> Bool {
  any period in periods { period.trouble == trouble and period.window.covers(moment) }
}

// Says that the periods are in order, and that no two could be joined.
pub spec fn are_separate(periods: [Period]) -> Bool {
  every later in 0..periods.size {
    every at in 0..later {
      periods[at].window.end < periods[later].window.start
        or (periods[at].window.end == periods[later].window.start
          and periods[at].trouble != periods[later].trouble)
    }
  }
}

// Says that the trouble hadn't begun just before the period, and doesn't go on after it.
pub spec fn is_whole(period: Period, paths: [Path], jobs: [Job]) -> Bool {
  every moment: Moment {
    if period.window.borders(moment) { not has_trouble(period.trouble, paths, jobs, moment) }
  }
}

// Sweeps forward through time, stopping wherever a job starts or a path reopens.
pub fn periods(paths: [Path], jobs: [Job]) -> List<Period> {
  require not paths.is_empty()

  claim every moment: Moment {
    every trouble: Trouble {
      shows(result, trouble, moment) == has_trouble(trouble, paths, jobs, moment)
    }
  }

  claim are_separate(result)
  claim every period in result { is_whole(period, paths, jobs) }

  by_start = jobs.sorted_by(job => job.window.start)
  var found = List<Period>()
  proof no_work_no_trouble(paths, jobs)
  var now = (by_start.first() else return found).window.start

  // For each path, this is the latest end of the jobs on it that have started.
  var reopens = List.filled(paths.size, now), started = 0
  loop {
    // `found` is exactly the trouble before `now`, and `reopens` carries what's needed after it.
    invariant tracks(reopens, paths, by_start[..started], now)
    invariant every moment: Moment {
      every trouble: Trouble {
        shows(found, trouble, moment)
          == (moment < now and has_trouble(trouble, paths, jobs, moment))
      }
    }

    while started < by_start.size and by_start[started].window.start <= now {
      close_paths(edit reopens, paths, by_start[started])
      started += 1
    }

    next = next_change(reopens, now, by_start.get(started)?.window.start)

    proof nothing_changes(paths, jobs, by_start, started, reopens, now, next)
    end = next else return found
    if trouble_at(now, reopens) is some(trouble) {
      record(edit found, Period { window: Window { start: now, end }, trouble })
    }

    now = end
  }
}

// Customers are never told that they have a backup when it lands at the same closed station.
pub proof fn shared_station_is_an_outage(
  paths: [Path],
  jobs: [Job],
  job: Job,
  station: Text,
  moment: Moment,
) {
  require not paths.is_empty(), every path in paths { path.equipment.has(station) }
  require jobs.has(job), job.equipment.has(station), job.window.covers(moment)

  claim shows(periods(paths, jobs), :outage, moment)
}

// Nobody is warned of an outage between two jobs that were planned back to back to avoid one.
pub proof fn back_to_back_is_no_outage(paths: [Path], first: Job, second: Job, moment: Moment) {
  require not paths.is_empty(), first.window.end == second.window.start
  require any path in paths { not closes(first, path) }
  require any path in paths { not closes(second, path) }

  claim not shows(periods(paths, [first, second]), :outage, moment)
}

fn close_paths(edit reopens: List<Moment>, paths: [Path], job: Job) {
  require reopens.size == paths.size

  claim reopens.size == paths.size
  claim every at in 0..paths.size {
    reopens[at]
      == if closes(job, paths[at]) {
        max((old reopens)[at], job.window.end)
      } else {
        (old reopens)[at]
      }
  }

  for at, path in paths {
    if job.closes(path) { reopens[at] = max(reopens[at], job.window.end) }
  }
}

// Returns when a path next reopens or a job next starts, or none if all the work is over.
fn next_change(reopens: [Moment], now: Moment, next_start: Moment?) -> Moment? {
  claim every moment in reopens { moment <= now or (result is some(next) and next <= moment) }
  claim if next_start is some(start) { result is some(next) and next <= start }
  claim if result is some(next) { now < next or result == next_start }

  var next = next_start
  for moment in reopens {
    if moment > now { next = min(moment, next else moment) }
  }

  next
}

fn trouble_at(now: Moment, reopens: [Moment]) -> Trouble? {
  claim (result == :outage) == every moment in reopens { now < moment }
  claim every left: Size {
    (result == :last_path(left))
      == (reopens.size > 1
        and left < reopens.size
        and every at in 0..reopens.size { (now < reopens[at]) == (at != left) })
  }

  first_open = reopens.find_where(moment => moment <= now) else return :outage
  has_backup = reopens[first_open + 1..].any(moment => moment <= now)
  if has_backup or reopens.size == 1 { none } else { :last_path(first_open) }
}

// Lengthens the last period if this one carries straight on from it.
fn record(edit found: List<Period>, period: Period) {
  proved require are_separate(found),
    every earlier in found { earlier.window.end <= period.window.start }

  claim are_separate(found) and every each in found { each.window.end <= period.window.end }
  claim every moment: Moment {
    every trouble: Trouble {
      shows(found, trouble, moment)
        == (shows(old found, trouble, moment)
          or (trouble == period.trouble and period.window.covers(moment)))
    }
  }

  if found.last() is some(last)
      and last.window.end == period.window.start
      and last.trouble == period.trouble {
    window = Window { start: last.window.start, end: period.window.end }
    found[found.size - 1].window = window
  } else {
    found.push(period)
  }
}
