// Joins the notices to the inventory: the jobs that will close equipment, and the notices that a
// person has to look at.
import ./equipment { Catalog }
import ./notices { Notice, is_latest }
import ./timeline { Job }

pub type Concern = unknown_equipment(Text) | conflicting_versions | flaw(Text)
pub data Review { notice: Text, revision: Int, concern: Concern }
pub data Work { jobs: List<Job>, reviews: List<Review> }

pub spec fn comes_from(job: Job, notice: Notice, catalog: Catalog) -> Bool {
  job.notice == notice.id
    and job.revision == notice.revision
    and notice.window == job.window
    and (every name in notice.equipment {
      if catalog.find(name) is some(id) { job.equipment.has(id) }
    })
    and (every id in job.equipment {
      any name in notice.equipment { catalog.find(name) == id }
    })
}

pub spec fn is_raised(notice: Notice, concern: Concern, reviews: [Review]) -> Bool {
  reviews.has(Review { notice: notice.id, revision: notice.revision, concern })
}

// A notice that's raised for review still closes whatever it names that's known.
pub fn join(history: [Notice], catalog: Catalog) -> Work {
  claim every job in result.jobs {
    any notice in history {
      is_latest(notice, history) and comes_from(job, notice, catalog)
    }
  }

  claim every notice in history {
    if is_latest(notice, history) and notice.window is not none {
      any job in result.jobs { comes_from(job, notice, catalog) }
    }
  }

  claim every notice in history {
    every name in notice.equipment {
      if is_latest(notice, history) and catalog.find(name) is none {
        is_raised(notice, :unknown_equipment(name), result.reviews)
      }
    }
  }

  current = notices.latest(history)
  Work {
    jobs: current.filter_map(notice => job_for(notice, catalog)),
    reviews: reviews_for(current, catalog),
  }
}

fn job_for(notice: Notice, catalog: Catalog) -> Job? {
  claim (result is none) == (notice.window is none)
  claim if result is some(job) { comes_from(job, notice, catalog) }

  Job {
    notice: notice.id,
    revision: notice.revision,
    summary: notice.summary,
    window: try notice.window,
    equipment: notice.equipment.filter_map(name => catalog.find(name)),
  }
}

fn reviews_for(current: [Notice], catalog: Catalog) -> List<Review> {
  claim every notice in current {
    every name in notice.equipment {
      if catalog.find(name) is none { is_raised(notice, :unknown_equipment(name), result) }
    }
  }

  var versions = Map<Text, Int>()
  for notice in current { versions.increment(notice.id) }

  raised = current.flat_map(notice => reviews_of(notice, catalog, versions.get(notice.id) != 1))
  Set.of(raised).keys()
}

fn reviews_of(notice: Notice, catalog: Catalog, has_conflict: Bool) -> List<Review> {
  claim every name in notice.equipment {
    if catalog.find(name) is none { is_raised(notice, :unknown_equipment(name), result) }
  }

  unknown = notice.equipment.filter(name => catalog.find(name) is none)
  var concerns = unknown.map(name => Concern.unknown_equipment(name))
  if notice.flaw is some(flaw) { concerns.push(:flaw(flaw)) }
  if has_conflict { concerns.push(:conflicting_versions) }
  concerns.map(concern => Review { notice: notice.id, revision: notice.revision, concern })
}
