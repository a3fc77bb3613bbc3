// What the feed means for the network: the report, and the outcome that sums it up.
part assessment_promises

import ./equipment { Catalog, Name, Station, goes_by }
import ./feed { Feed }
import ./forecast { reports }
import ./inventory { Inventory, InventoryFile, ListedPath, Path }
import ./notices { Notice, is_latest }
import ./report { Report }
import ./timeline
import ./work { Concern }

pub table Outcome | exit_code: u8 {
  no_outage       | 0
  outage          | 1
  bad_input       | 2
  feed_unread     | 3
  needs_review    | 4
  output_lost     | 5
}

pub data Assessment { report: Report, outcome: Outcome }

// This goes straight from the notices to the path, and so doesn't rely on the steps in between.
pub spec fn is_unusable(path: Path, history: [Notice], catalog: Catalog, moment: Moment) -> Bool {
  any notice in history {
    is_latest(notice, history)
      and notice.window is some(window)
      and window.covers(moment)
      and any name in notice.equipment { catalog.find(name) is some(id) and path.equipment.has(id) }
  }
}

pub spec fn are_down(paths: [Path], history: [Notice], catalog: Catalog, moment: Moment) -> Bool {
  every path in paths { is_unusable(path, history, catalog, moment) }
}

pub spec fn expects_outage(network: Inventory, history: [Notice], from: Moment) -> Bool {
  any circuit in network.circuits {
    any moment: Moment {
      from <= moment and are_down(circuit.paths, history, network.catalog, moment)
    }
  }
}

pub spec fn needs_review(received: Feed, catalog: Catalog) -> Bool {
  not received.unidentified.is_empty() or any notice in received.history {
    is_latest(notice, received.history)
      and any concern: Concern { work.has_concern(notice, concern, received.history, catalog) }
  }
}

pub fn assess(network: Inventory, received: Feed, from: Moment) -> Assessment {
  claim result.outcome
    == if expects_outage(network, received.history, from) {
      Outcome.outage
    } else if needs_review(received, network.catalog) {
      Outcome.needs_review
    } else {
      Outcome.no_outage
    }

  spec joined = work.join(received.history, network.catalog)
  spec foreseen = forecast.forecast(network, joined.jobs, from)
  claim result.report.lists(network, foreseen, joined.reviews, received.unidentified)

  // The forecast in that report has an outage exactly when the notices close every path.
  claim every at, circuit in network.circuits {
    every moment: Moment {
      if from <= moment {
        reports(foreseen.circuits, at, :outage, moment)
          == are_down(circuit.paths, received.history, network.catalog, moment)
      }
    }
  }

  claim every at, island in network.islands {
    every moment: Moment {
      if from <= moment {
        reports(foreseen.islands, at, :outage, moment)
          == are_down(island.paths, received.history, network.catalog, moment)
      }
    }
  }

  // The outcome only looks at circuits, but it can't miss an island that's cut off.
  claim if network.has_served_islands() and not result.report.cut_offs.is_empty() {
    result.outcome is :outage
  }

  claim every notice in received.history {
    every concern: Concern {
      if is_latest(notice, received.history)
          and work.has_concern(notice, concern, received.history, network.catalog) {
        result.report.raises(notice.id, notice.revision)
      }
    }
  }

  // The outcome never disagrees with the report.
  claim (result.outcome is :outage) == not result.report.outages.is_empty()
  claim (result.outcome is :no_outage)
    == (result.report.outages.is_empty() and result.report.doubts.is_empty())

  planned = work.join(received.history, network.catalog)
  expected = forecast.forecast(network, planned.jobs, from)
  has_outage = expected.circuits.any(finding => finding.period.trouble is :outage)
  has_doubts = not planned.reviews.is_empty() or not received.unidentified.is_empty()

  prove every path: Path {
    every moment: Moment {
      timeline.is_closed(path, planned.jobs, moment)
        == is_unusable(path, received.history, network.catalog, moment)
    }
  }

  prove every finding in expected.circuits {
    finding.period.window.covers(max(from, finding.period.window.start))
  }

  prove has_outage == expects_outage(network, received.history, from)
  prove has_doubts == needs_review(received, network.catalog)

  Assessment {
    report: Report(network, expected, planned.reviews, received.unidentified),
    outcome: if has_outage { :outage } else if has_doubts { :needs_review } else { :no_outage },
  }
}
