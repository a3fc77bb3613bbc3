// Why the sweep in `periods` is right.
part of timeline

// Says that from `now` on, the jobs that have started keep each path closed until its `reopens`.
spec fn tracks(reopens: [Moment], paths: [Path], started: [Job], now: Moment) -> Bool {
  reopens.size == paths.size and every at in 0..paths.size {
    (every job in started {
      if closes(job, paths[at]) { job.window.end <= reopens[at] }
    })
      and (reopens[at] <= now
        or any job in started { closes(job, paths[at]) and job.window.end == reopens[at] })
  }
}

proof fn no_work_no_trouble(paths: [Path], jobs: [Job]) {
  require not paths.is_empty()

  claim every moment: Moment {
    every trouble: Trouble {
      if has_trouble(trouble, paths, jobs, moment) {
        is_closed(paths[0], jobs, moment) or (paths.size > 1 and is_closed(paths[1], jobs, moment))
      }
    }
  }
}

// Between two stops of the sweep, `reopens` says just which paths are closed.
proof fn nothing_changes(
  paths: [Path],
  jobs: [Job],
  by_start: [Job],
  started: Int,
  reopens: [Moment],
  now: Moment,
  next: Moment?,
) {
  require every job in jobs { by_start.has(job) }, every job in by_start { jobs.has(job) }
  require 0 <= started <= by_start.size, tracks(reopens, paths, by_start[..started], now)
  require every at in 0..started { by_start[at].window.start <= now }
  require every at in started..by_start.size {
    next is some(end) and end <= by_start[at].window.start
  }

  require every moment in reopens { moment <= now or (next is some(end) and end <= moment) }

  claim every moment: Moment {
    if now <= moment and is_before(moment, next) {
      every at in 0..paths.size { is_closed(paths[at], jobs, moment) == (now < reopens[at]) }
    }
  }
}

spec fn is_before(moment: Moment, limit: Moment?) -> Bool {
  if limit is some(end) { moment < end } else { true }
}
