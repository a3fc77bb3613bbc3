// The partner's notices, and which of their revisions count.
import ./windows { Window }

// One revision of a notice. Each is complete in itself, and takes nothing from the one before.
pub data Notice {
  id: Text,
  revision: Int,
  status: Text = "",  // This is only kept to tell two versions of a revision apart.
  window: Window? = none,  // There's none if the work is cancelled, or put off with no new dates.
  equipment: List<Text> = [],  // These are the names as the partner wrote them.
  summary: Text = "",
  flaw: Text? = none,  // Why this revision couldn't be fully understood.
}

pub spec fn is_latest(notice: Notice, history: [Notice]) -> Bool {
  history.has(notice) and every other in history {
    if other.id == notice.id { other.revision <= notice.revision }
  }
}

// Returns each notice's latest revision, without repeats. If the partner gave two different texts
// the same number, there's no telling which is right, so both are returned.
pub fn latest(history: [Notice]) -> List<Notice> {
  claim every notice in result { is_latest(notice, history) }
  claim every notice in history {
    if is_latest(notice, history) { result.has(notice) }
  }

  claim result.all_distinct(notice => notice)

  highest = highest_revisions(history)
  var kept = Set<Notice>()
  for notice in history {
    if highest.get(notice.id) == notice.revision { kept.add(notice) }
  }

  kept.keys()
}

fn highest_revisions(history: [Notice]) -> Map<Text, Int> {
  claim every notice in history {
    result.get(notice.id) is some(top) and notice.revision <= top
  }

  claim every id, top in result {
    any notice in history { notice.id == id and notice.revision == top }
  }

  var highest = Map<Text, Int>()
  for notice in history {
    highest[notice.id] = max(notice.revision, highest.get(notice.id) else notice.revision)
  }

  highest
}
