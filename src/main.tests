// These tests run the real main against a fake partner, on a simulated network and clock. Each
// begins on 2027-03-01 at 09:00 UTC.
import json
import server/scenarios {
  Behavior, CommandResult, FakeResponse, PeerRequest, Peers, checkpoint, peer_address, run_command,
  set_peer, set_peer_behavior, start_command, write_file,
}
import ./helpers { example_inventory, hour }

with scenarios

const example_feed: [u8] = embed "../example/partner/notices"
const example_report: [u8] = embed "../example/report.txt"

// It serves one entry on each page, so that every test follows the cursors.
shared type FakePartner { entries: List<Text> = [] }

FakePartner is Peers {
  fn respond(edit self, request: PeerRequest) -> FakeResponse {
    expect request.route == ["GET", "notices"]
    if request.header("authorization") != "Bearer placeholder-token" {
      return FakeResponse { status: 401 }
    }

    at = (request.query.get("cursor") else "0").to_int() else return FakeResponse { status: 400 }
    next = if at + 1 < @entries.size { json.quote("{at + 1}") } else { "null" }
    FakeResponse { body: `{"notices": [` + (@entries.get(at) else "") + `], "next": ` + next + `}` }
  }
}

fn FakePartner.publish(edit self, take entry: Text) { @entries.push(entry) }

with Peers = FakePartner {}

fn with_partner(scene: fn()) {
  variables: [Str] = ["PARTNER_URL={peer_address("partner")}", "PARTNER_TOKEN=placeholder-token"]
  files: [(Str, [u8])] = [("network", example_inventory)]
  scenarios.run(main, autostart: false, settings: variables, files: files, scene)
}

fn entry(id: Str, revision: Int, status: Str, equipment: Str, start: Int, end: Int) -> Text {
  json.object()
    .put("id", id)
    .put("revision", revision)
    .put("status", status)
    .raw_list("equipment", [json.quote(equipment)])
    .put("start", "{hour(start)}")
    .put("end", "{hour(end)}")
    .finish()
}

test "the example gives its report" {
  with_partner(() => {
    set_peer_behavior("partner", Behavior { body: example_feed.utf8_lossy() })
    expect run_command("network")
      == CommandResult { exit_code: 1, stdout: example_report.utf8_lossy() }
  })
}

test "a postponement makes an outage, and a cancellation removes it" {
  with_partner(() => {
    expect run_command("network").exit_code == 0

    Peers.publish(entry("A", 1, "scheduled", "MNI-ANU", 20, 24))
    Peers.publish(entry("B", 1, "scheduled", "WAVE-17", 16, 20))
    meeting = run_command("network")
    expect meeting.exit_code == 0 and meeting.stdout.contains("Periods without backup: 2")

    Peers.publish(entry("B", 2, "postponed", "WAVE-17", 17, 21))
    overlapping = run_command("network")
    expect overlapping.exit_code == 1
    expect overlapping.stdout.contains("Montserrat: 2027-03-01T20:00:00Z to 2027-03-01T21:00:00Z")

    Peers.publish(entry("A", 2, "cancelled", "MNI-ANU", 20, 24))
    cancelled = run_command("network")
    expect cancelled.exit_code == 0 and cancelled.stdout.contains("Periods without backup: 1")
  })
}

test "work that's over is left out, unless --from asks for it" {
  with_partner(() => {
    Peers.publish(entry("A", 1, "scheduled", "Little Bay", 2, 4))
    expect run_command("network").exit_code == 0
    expect run_command("network --from 2027-03-01T03:59:59Z").exit_code == 1
    expect run_command("network --from 2027-03-01T00:00:00-04:00").exit_code == 0
  })
}

test "unknown equipment is raised even if its work is over or cancelled" {
  status = each("scheduled", "cancelled")
  with_partner(() => {
    Peers.publish(entry("A", 1, status, "SEG-9", 2, 4))
    result = run_command("network")
    expect result.exit_code == 4
    expect result.stdout.contains(`A revision 1 names unknown equipment "SEG-9"`)
  })
}

test "an entry that can't be read is raised, and doesn't hide the others" {
  with_partner(() => {
    Peers.publish(`{"revision": 1}`)
    expect run_command("network").exit_code == 4

    Peers.publish(entry("A", 1, "scheduled", "Little Bay", 20, 24))
    result = run_command("network")
    expect result.exit_code == 1 and result.stdout.contains("entry 1 of the feed can't be read")
  })
}

test "a damaged summary, status or name doesn't hide an outage" {
  (right, wrong) = each(
    (`"status"`, `"summary":4711,"status"`),
    (`"scheduled"`, `null`),
    (`"Little Bay"`, `"Little Bay",null`),
  )
  with_partner(() => {
    Peers.publish(entry("A", 1, "scheduled", "Little Bay", 20, 24).replace(right, wrong))
    result = run_command("network")
    expect result.exit_code == 1 and result.stdout.contains("Islands cut off: 1\n  Montserrat")
    expect result.stdout.contains("For review: 1\n  A revision 1 ")
  })
}

test "work until the last second of 9999, in Caribbean time, is an outage" {
  with_partner(() => {
    dated = entry("A", 1, "scheduled", "Little Bay", 20, 24)
    Peers.publish(dated.replace("{hour(24)}", "9999-12-31T23:59:59-04:00"))
    result = run_command("network")
    expect result.exit_code == 1 and result.stdout.contains("For review: none")
    expect result.stdout.contains("Montserrat: 2027-03-01T20:00:00Z to 9999-12-31T23:59:59")
  })
}

test "a flawed or conflicting notice is never an all-clear" {
  second = each(
    entry("A", 1, "cancelled", "MNI-ANU", 20, 24),
    entry("A", 2, "scheduled", "MNI-ANU", 24, 20),
  )
  with_partner(() => {
    Peers.publish(entry("A", 1, "scheduled", "MNI-ANU", 20, 24))
    Peers.publish(second)
    result = run_command("network")
    expect result.exit_code == 4 and result.stdout.contains("For review: 1\n  A revision")
  })
}

test "versions of one revision that differ only in their status are raised" {
  with_partner(() => {
    Peers.publish(`{"id": "A", "revision": 1, "status": "cancelled"}`)
    Peers.publish(`{"status": "cancelled", "revision": 1, "id": "A", "ship": 7}`)
    expect run_command("network").exit_code == 0

    Peers.publish(`{"id": "A", "revision": 1, "status": "postponed"}`)
    result = run_command("network")
    expect result.exit_code == 4 and result.stdout.contains("came in different versions")
  })
}

test "without a partner, it exits with 2" {
  files: [(Str, [u8])] = [("network", example_inventory)]
  scenarios.run(main, autostart: false, files: files, () => {
    result = run_command("network")
    expect result.exit_code == 2 and result.stdout == "" and result.stderr.contains("PARTNER_URL")
  })
}

test "a bad option, setting or inventory exits with 2" {
  command = each("", "missing", "damaged", "network --from noon", "PARTNER_URL=ftp://x network")
  with_partner(() => {
    write_file("damaged", "[]")
    result = run_command(command)
    expect result.exit_code == 2 and result.stdout == "" and result.stderr != ""
  })
}

test "a partner that's down is tried three times, and nothing is reported" {
  with_partner(() => {
    set_peer("partner", :status(503))
    since = checkpoint()
    result = run_command("network")
    expect result.exit_code == 3 and result.stdout == ""
    expect since.outgoing_calls("GET /notices").size == 3
  })
}

test "a token isn't sent to another machine over plain http" {
  with_partner(() => {
    result = run_command("PARTNER_URL=http://partner.example network")
    expect result.exit_code == 2 and result.stderr.contains("https")
  })
}

test "a refused token is reported, and isn't printed" {
  with_partner(() => {
    result = run_command("PARTNER_TOKEN=stale-token network")
    expect result.exit_code == 3 and result.stderr.contains("401")
    expect not result.stderr.contains("stale-token")
  })
}

test "whatever fails on the network, the report is whole or there's none" {
  with_partner(() => {
    Peers.publish(entry("A", 1, "scheduled", "MNI-ANU", 20, 24))
    Peers.publish(entry("B", 1, "scheduled", "WAVE-17", 16, 20))
    Peers.publish(entry("B", 2, "postponed", "WAVE-17", 17, 21))
    whole = run_command("network")

    set_peer("partner", :flaky(50))
    result = simulate(only: [], () => run_command("network"))
    expect (result.exit_code, result.stdout) == (1, whole.stdout)
      or (result.exit_code, result.stdout) == (3, "")
  })
}

test "a report that can't be delivered exits with 5" {
  with_partner(() => {
    process = start_command("network")
    process.close_output()
    expect process.wait_for_exit(1m) == 5
  })
}
