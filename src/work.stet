// Joins the notices to the inventory: the jobs that will close equipment, and the notices that a
// person has to look at.
part work_lemmas

import ./equipment { Catalog }
import ./notices { Notice, is_latest }
import ./timeline { Job }

pub type Concern = unknown_equipment(Text) | conflicting_versions | flaw(Text)
pub data Review { notice: Text, revision: Int, concern: Concern }
pub data Work { jobs: List<Job>, reviews: List<Review> }

pub spec fn comes_from(job: Job, notice: Notice, catalog: Catalog) -> Bool {
  job.notice == notice.id
    and job.revision == notice.revision
    and job.summary == notice.summary
    and notice.window == job.window
    and (every name in notice.equipment {
      if catalog.find(name) is some(id) { job.equipment.has(id) }
    })
    and (every id in job.equipment {
      any name in notice.equipment { catalog.find(name) == id }
    })
}

pub spec fn is_raised(notice: Notice, concern: Concern, reviews: [Review]) -> Bool {
  reviews.has(Review { notice: notice.id, revision: notice.revision, concern })
}

// These are the only grounds for a review. `others` are the notices that it may conflict with.
pub spec fn has_concern(
  notice: Notice,
  concern: Concern,
  others: [Notice],
  catalog: Catalog,
) -> Bool {
  match concern {
    :unknown_equipment(name) => notice.equipment.has(name) and catalog.find(name) is none
    :flaw(flaw) => notice.flaw == flaw
    :conflicting_versions => has_rival(notice, others)
  }
}

pub spec fn has_rival(notice: Notice, others: [Notice]) -> Bool {
  any other in others {
    other.id == notice.id and other.revision == notice.revision and other != notice
  }
}

pub spec fn is_about(review: Review, notice: Notice) -> Bool {
  review.notice == notice.id and review.revision == notice.revision
}

// A notice that's raised for review still closes whatever it names that's known.
pub fn join(history: [Notice], catalog: Catalog) -> Work {
  claim every job in result.jobs {
    any notice in history {
      is_latest(notice, history) and comes_from(job, notice, catalog)
    }
  }

  claim every notice in history {
    if is_latest(notice, history) and notice.window is not none {
      any job in result.jobs { comes_from(job, notice, catalog) }
    }
  }

  claim every notice in history {
    every name in notice.equipment {
      if is_latest(notice, history) and catalog.find(name) is none {
        is_raised(notice, :unknown_equipment(name), result.reviews)
      }
    }
  }

  claim every notice in history {
    every concern: Concern {
      if is_latest(notice, history) and has_concern(notice, concern, history, catalog) {
        is_raised(notice, concern, result.reviews)
      }
    }
  }

  // A sound notice is never raised, and nor is one that has been corrected.
  claim every review in result.reviews {
    any notice in history {
      is_latest(notice, history)
        and is_about(review, notice)
        and has_concern(notice, review.concern, history, catalog)
    }
  }

  claim result.reviews.all_distinct(review => review)

  current = notices.latest(history)
  Work {
    jobs: current.filter_map(notice => job_for(notice, catalog)),
    reviews: reviews_for(current, catalog),
  }
}

fn job_for(notice: Notice, catalog: Catalog) -> Job? {
  claim (result is none) == (notice.window is none)
  claim if result is some(job) { comes_from(job, notice, catalog) }

  Job {
    notice: notice.id,
    revision: notice.revision,
    summary: notice.summary,
    window: try notice.window,
    equipment: notice.equipment.filter_map(name => catalog.find(name)),
  }
}

spec fn have_one_revision_each(current: [Notice]) -> Bool {
  every notice in current {
    every other in current {
      if other.id == notice.id { other.revision == notice.revision }
    }
  }
}

spec fn are_reviews_for(reviews: [Review], current: [Notice], catalog: Catalog) -> Bool {
  (every notice in current {
    every concern: Concern {
      if has_concern(notice, concern, current, catalog) { is_raised(notice, concern, reviews) }
    }
  })
    and every review in reviews {
      any notice in current {
        is_about(review, notice) and has_concern(notice, review.concern, current, catalog)
      }
    }
}

fn reviews_for(current: [Notice], catalog: Catalog) -> List<Review> {
  proved require current.all_distinct(notice => notice), have_one_revision_each(current)

  claim are_reviews_for(result, current, catalog)
  claim result.all_distinct(review => review)

  var versions = Map<Text, Int>()
  for at, notice in current {
    invariant every id: Text {
      (versions.get(id) else 0) == current[..at].count(each => each.id == id)
    }

    versions.increment(notice.id)
  }

  raised = current.flat_map(notice => reviews_of(notice, catalog, versions.get(notice.id) != 1))
  proof gathers_each_concern(current, catalog, versions, raised)
  Set.of(raised).keys()
}

fn reviews_of(notice: Notice, catalog: Catalog, has_conflict: Bool) -> List<Review> {
  claim every review in result { is_about(review, notice) }
  claim every concern: Concern {
    is_raised(notice, concern, result)
      == if concern is :conflicting_versions {
        has_conflict
      } else {
        has_concern(notice, concern, [], catalog)
      }
  }

  unknown = notice.equipment.filter(name => catalog.find(name) is none)
  var concerns = unknown.map(name => Concern.unknown_equipment(name))
  if notice.flaw is some(flaw) { concerns.push(:flaw(flaw)) }
  if has_conflict { concerns.push(:conflicting_versions) }
  concerns.map(concern => Review { notice: notice.id, revision: notice.revision, concern })
}
