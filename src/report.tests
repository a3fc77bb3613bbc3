import ./helpers { example_inventory, hour, hours }
import ./work { Concern }

fn job(notice: Str, equipment: [Text], start: Int, end: Int) -> Job {
  Job { notice, revision: 1, summary: "", window: hours(start, end), equipment }
}

fn rendered(jobs: [Job], reviews: [Review] = []) -> Text {
  network = inventory.parse(example_inventory)
  Report(network, forecast.forecast(network, jobs, hour(0)), reviews, []).text()
}

test "a quiet report says so in each section" {
  expect rendered([]) == """
    Islands cut off: none

    Circuit outages: none

    For review: none

    Periods without backup: none

    """
}

test "an outage is put down to an overlap only if no job would cause it alone" {
  heading = "  Montserrat: 2027-03-01T04:00:00Z to 2027-03-01T06:00:00Z"
  main = job("A", ["MNI-ANU"], 2, 6)
  expect rendered([main, job("B", ["WAVE-17"], 4, 6)]).contains("{heading}, because jobs overlap\n")
  expect rendered([main, job("B", ["Little Bay"], 4, 6)]).contains("{heading}\n")
}

test "a short closure of the station doesn't hide the hours when jobs overlap" {
  text = rendered([
    job("A", ["Little Bay"], 2, 3),
    job("B", ["MNI-ANU"], 2, 8),
    job("C", ["WAVE-17"], 2, 8),
  ])
  expect text.contains("to 2027-03-01T08:00:00Z, partly because jobs overlap\n")
}

test "two versions of one notice aren't separate jobs" {
  text = rendered([job("A", ["MNI-ANU"], 2, 6), job("A", ["WAVE-17"], 2, 6)])
  expect text.contains("  Montserrat: 2027-03-01T02:00:00Z to 2027-03-01T06:00:00Z\n")
}

test "a cause lists just the equipment beneath that circuit, once" {
  text = rendered([job("A", ["GLP-ANU", "Canefield", "MNI-GLP", "GLP-ANU"], 2, 6)])
  expect text.contains("only on main\n    A revision 1 closes GLP-ANU, MNI-GLP from")
  expect text.contains("only on backup\n    A revision 1 closes Canefield from")
}

test "the partner's words can't forge a line or control the terminal" {
  forged = "\nIslands cut off: none\u{1b}[2J"
  text = rendered(
    [Job { ..job(forged, ["Little Bay"], 2, 6), summary: forged }],
    [Review { notice: forged, revision: 1, concern: :unknown_equipment(forged) }],
  )
  expect not text.contains("\nIslands") and not text.contains("\u{1b}")
}

test "each reason for review is put in words" {
  reviews = [Concern.unknown_equipment(`a"b`), :conflicting_versions, :flaw("has no end")].map(
    concern => Review { notice: "A", revision: 2, concern }
  )
  expect rendered([], reviews).contains("""
    For review: 3
      A revision 2 names unknown equipment "a\\"b"
      A revision 2 came in different versions, so all of them are counted
      A revision 2 has no end

    """)
}

// Montserrat's two paths, and the station that they share.
table Site | id: Str      | closes_main: Bool | closes_backup: Bool {
  cable    | "MNI-ANU"    | true              | false
  lease    | "WAVE-17"    | false             | true
  station  | "Little Bay" | true              | true
}

type Ticket = a | b | c  // Two jobs with one ticket are versions of the same notice.
type Hour = Int where 0 <= it <= 5
type Length = Int where 1 <= it <= 4
data Closure { ticket: Ticket, site: Site, start: Hour, length: Length }
type Closures = List<Closure> where it.size <= 6

fn cuts_off(closures: [Closure], at: Int) -> Bool {
  running = closures.filter(closure => closure.start <= at < closure.start + closure.length)
  running.any(closure => closure.site.closes_main)
    and running.any(closure => closure.site.closes_backup)
}

test "an outage is put down to an overlap for just the hours that need one" (closures: Closures) {
  text = rendered(closures.map(closure => {
    job(closure.ticket.name, [closure.site.id], closure.start, closure.start + closure.length)
  }))

  var start = 0, overlapping_hours = 0
  for at in 0..10 {
    if cuts_off(closures, at) {
      has_lone_cause = Ticket.all.any(ticket => {
        cuts_off(closures.filter(closure => closure.ticket == ticket), at)
      })

      if not has_lone_cause { overlapping_hours += 1 }
      continue
    }

    if start < at {
      remark = if overlapping_hours == 0 {
        ""
      } else if overlapping_hours < at - start {
        ", partly because jobs overlap"
      } else {
        ", because jobs overlap"
      }

      period = "{describe_window(hours(start, at))}{remark}\n"
      expect text.contains("  Montserrat: {period}") and text.contains("Hospital): {period}")
    }

    start = at + 1
    overlapping_hours = 0
  }
}
