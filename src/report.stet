// The report that the operator reads, with the worst news first.
import json
import printf
import time
import ./forecast { Finding, Forecast }
import ./inventory { Inventory, Path }
import ./timeline { Job }
import ./windows { Window }
import ./work { Review }

// An entry is a list of lines.
pub type Entry = List<Text>

pub data Report {
  cut_offs: List<Entry>,
  outages: List<Entry>,
  doubts: List<Entry>,
  without_backup: List<Entry>,
}

// Says that the entry has the subject and the period, and then a line for each job responsible.
pub spec fn tells(entry: Entry, subject: Text, finding: Finding) -> Bool {
  entry.size == 1 + finding.causes.size
    and entry[0].starts_with(subject)
    and entry[0].contains(describe_window(finding.period.window))
    and every at, job in finding.causes { names(entry[at + 1], job.notice, job.revision) }
}

pub spec fn names(line: Text, notice: Text, revision: Int) -> Bool {
  line.starts_with("{notice} revision {revision} ")
}

pub spec fn lists_islands(entries: [Entry], findings: [Finding], network: Inventory) -> Bool {
  entries.size == findings.size and every at, finding in findings {
    network.islands.get(finding.subject) is some(island)
      and tells(entries[at], island.name, finding)
  }
}

pub spec fn lists_circuits(entries: [Entry], findings: [Finding], network: Inventory) -> Bool {
  entries.size == findings.size and every at, finding in findings {
    network.circuits.get(finding.subject) is some(circuit)
      and tells(entries[at], circuit.id, finding)
  }
}

pub spec fn lists_doubts(entries: [Entry], reviews: [Review], unidentified: [Text]) -> Bool {
  entries.size == reviews.size + unidentified.size
    and (every at, review in reviews { entries[at] == [describe_review(review)] })
    and every at, line in unidentified { entries[reviews.size + at] == [line] }
}

// Says that each finding and review has one entry, in the right section and in the same order.
pub spec fn Report.lists(
  self,
  network: Inventory,
  expected: Forecast,
  reviews: [Review],
  unidentified: [Text],
) -> Bool {
  lists_islands(@cut_offs, expected.islands, network)
    and lists_circuits(
      @outages,
      expected.circuits.filter(finding => finding.period.trouble is :outage),
      network,
    )
    and lists_circuits(
      @without_backup,
      expected.circuits.filter(finding => finding.period.trouble is :last_path(_)),
      network,
    )
    and lists_doubts(@doubts, reviews, unidentified)
}

pub spec fn Report.raises(self, notice: Text, revision: Int) -> Bool {
  any entry in @doubts { entry is [line] and names(line, notice, revision) }
}

pub fn Report.new(
  network: Inventory,
  expected: Forecast,
  reviews: [Review],
  unidentified: [Text],
) -> Report {
  claim result.lists(network, expected, reviews, unidentified)
  claim every review in reviews { result.raises(review.notice, review.revision) }

  cut_offs = expected.islands.map(finding => {
    island = network.islands[finding.subject]
    entry(island.name, island.paths, finding)
  })

  var outages = List<Entry>(), without_backup = List<Entry>()
  for at, finding in expected.circuits {
    invariant lists_circuits(
      outages,
      expected.circuits[..at].filter(each => each.period.trouble is :outage),
      network,
    )
    invariant lists_circuits(
      without_backup,
      expected.circuits[..at].filter(each => each.period.trouble is :last_path(_)),
      network,
    )

    circuit = network.circuits[finding.subject]
    lines = entry("{circuit.id} ({circuit.customer})", circuit.paths, finding)
    match finding.period.trouble {
      :outage => outages.push(lines)
      :last_path(_) => without_backup.push(lines)
    }
  }

  doubts = reviews.map(review => describe_review(review)) + unidentified
  Report { cut_offs, outages, doubts: doubts.map(doubt => [doubt]), without_backup }
}

pub fn Report.text(self) -> Text {
  claim result.contains(section("Islands cut off", @cut_offs))
  claim result.contains(section("Circuit outages", @outages))
  claim result.contains(section("For review", @doubts))
  claim result.contains(section("Periods without backup", @without_backup))

  cut_offs = section("Islands cut off", @cut_offs)
  outages = section("Circuit outages", @outages)
  doubts = section("For review", @doubts)
  without_backup = section("Periods without backup", @without_backup)
  "{cut_offs}\n{outages}\n{doubts}\n{without_backup}"
}

fn section(title: Str, entries: [Entry]) -> Text {
  claim if entries.is_empty() {
    result == "{title}: none\n"
  } else {
    result.starts_with("{title}: {entries.size}\n")
  }

  claim every lines in entries {
    every line in lines { result.contains(printf.replace_control_chars(line)) }
  }

  // The partner wrote some of these words, so they mustn't start a line or control the terminal.
  claim result.bytes.count(byte => byte < ' ')
    == title.bytes.count(byte => byte < ' ') + 1 + entries.sum(lines => lines.size)

  if entries.is_empty() { return "{title}: none\n" }

  var text = "{title}: {entries.size}\n"
  for lines in entries { text.add(indented(lines)) }
  text
}

fn indented(lines: [Text]) -> Text {
  claim every line in lines { result.contains(printf.replace_control_chars(line)) }
  claim result.bytes.count(byte => byte < ' ') == lines.size

  var text = ""
  for at, line in lines {
    invariant every earlier in lines[..at] { text.contains(printf.replace_control_chars(earlier)) }

    text.add(if at == 0 { "  " } else { "    " })
    shown = printf.replace_control_chars(line)
    spec start = text.size
    text.add("{shown}\n")
    prove appears_at(text, shown, start)
  }

  text
}

fn entry(subject: Str, paths: [Path], finding: Finding) -> Entry {
  claim tells(result, subject, finding)

  remark = match finding.period.trouble {
    :last_path(left) => ", only on {paths[left].name}"
    :outage => overlap_remark(finding, paths)
  }

  var lines: List<Text> = ["{subject}: {describe_window(finding.period.window)}{remark}"]
  for job in finding.causes { lines.push(describe_cause(job, paths)) }
  lines
}

// Says whether all or some of an outage isn't evident from any one notice.
fn overlap_remark(outage: Finding, paths: [Path]) -> Str {
  window = outage.period.window
  evident = lone_outages(outage.causes, paths).filter(lone => lone.overlaps(window))
  if evident.is_empty() { return ", because jobs overlap" }

  var evident_until = window.start
  for lone in evident.sorted_by(lone => lone.start) {
    if lone.start <= evident_until { evident_until = max(evident_until, lone.end) }
  }

  if evident_until < window.end { ", partly because jobs overlap" } else { "" }
}

// Returns the outages that each notice would cause alone. Its versions aren't separate jobs.
fn lone_outages(jobs: [Job], paths: [Path]) -> List<Window> {
  by_notice = jobs.group_by(job => job.notice).values()
  periods = by_notice.flat_map(versions => timeline.periods(paths, versions))
  periods.filter(period => period.trouble is :outage).map(period => period.window)
}

fn describe_cause(job: Job, paths: [Path]) -> Text {
  claim names(result, job.notice, job.revision)

  closed = Set.of(job.equipment.filter(id => paths.any(path => path.equipment.has(id))))
  summary = if job.summary.is_blank() { "" } else { ": {job.summary}" }
  what = "{job.notice} revision {job.revision} closes {closed.keys().join(", ")}"
  "{what} from {describe_window(job.window)}{summary}"
}

fn describe_window(window: Window) -> Text {
  "{time.Timestamp.of(window.start)} to {time.Timestamp.of(window.end)}"
}

fn describe_review(review: Review) -> Text {
  claim names(result, review.notice, review.revision)

  concern = match review.concern {
    :unknown_equipment(name) => "names unknown equipment {json.quote(name)}"
    :conflicting_versions => "came in different versions, so all of them are counted"
    :flaw(flaw) => flaw
  }

  "{review.notice} revision {review.revision} {concern}"
}
