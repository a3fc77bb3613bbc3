// The report that the operator reads, with the worst news first.
import json
import printf
import time
import ./forecast { Finding, Forecast }
import ./inventory { Inventory, Path }
import ./timeline { Job }
import ./windows { Window }
import ./work { Review }

// Each entry is a list of lines.
type Section { title: Text, entries: List<List<Text>> }

pub fn render(
  network: Inventory,
  expected: Forecast,
  reviews: [Review],
  unidentified: [Text],
) -> Text {
  cut_offs = expected.islands.map(finding => {
    island = network.islands[finding.subject]
    entry(island.name, island.paths, finding)
  })

  var outages = List<List<Text>>(), without_backup = List<List<Text>>()
  for finding in expected.circuits {
    circuit = network.circuits[finding.subject]
    lines = entry("{circuit.id} ({circuit.customer})", circuit.paths, finding)
    match finding.period.trouble {
      :outage => outages.push(lines)
      :last_path(_) => without_backup.push(lines)
    }
  }

  doubts = reviews.map(review => describe_review(review)) + unidentified
  sections = [
    Section { title: "Islands cut off", entries: cut_offs },
    Section { title: "Circuit outages", entries: outages },
    Section { title: "For review", entries: doubts.map(doubt => [doubt]) },
    Section { title: "Periods without backup", entries: without_backup },
  ]
  sections.map(section => section.render()).join("\n")
}

// The partner wrote some of these words, so they mustn't start a line or control the terminal.
fn Section.render(self) -> Text {
  if @entries.is_empty() { return "{@title}: none\n" }

  var text = "{@title}: {@entries.size}\n"
  for lines in @entries {
    for at, line in lines {
      text.add(if at == 0 { "  " } else { "    " })
      text.add("{printf.replace_control_chars(line)}\n")
    }
  }

  text
}

fn entry(subject: Str, paths: [Path], finding: Finding) -> List<Text> {
  remark = match finding.period.trouble {
    :last_path(left) => ", only on {paths[left].name}"
    :outage if needs_overlap(finding.causes, paths) => ", because jobs overlap"
    :outage => ""
  }

  var lines: List<Text> = ["{subject}: {describe_window(finding.period.window)}{remark}"]
  for job in finding.causes { lines.push(describe_cause(job, paths)) }
  lines
}

// Such an outage isn't evident from any one notice.
fn needs_overlap(causes: [Job], paths: [Path]) -> Bool {
  not causes.any(job => paths.all(path => job.closes(path)))
}

fn describe_cause(job: Job, paths: [Path]) -> Text {
  closed = Set.of(job.equipment.filter(id => paths.any(path => path.equipment.has(id))))
  summary = if job.summary.is_blank() { "" } else { ": {job.summary}" }
  what = "{job.notice} revision {job.revision} closes {closed.keys().join(", ")}"
  "{what} from {describe_window(job.window)}{summary}"
}

fn describe_window(window: Window) -> Text {
  "{time.Timestamp.of(window.start)} to {time.Timestamp.of(window.end)}"
}

fn describe_review(review: Review) -> Text {
  concern = match review.concern {
    :unknown_equipment(name) => "names unknown equipment {json.quote(name)}"
    :conflicting_versions => "came in different versions, so all of them are counted"
    :flaw(flaw) => flaw
  }

  "{review.notice} revision {review.revision} {concern}"
}
