import ./helpers { hours }

const dates = `"start": "2027-03-01T02:00:00Z", "end": "2027-03-01T00:00:00-04:00"`

// Reads revision 1 of notice A, with these other fields.
fn notice(fields: Str) -> Notice {
  var feed = Feed {}
  feed.add(`{"id": "A", "revision": 1, ` + fields + `}`)
  expect feed.history.size == 1 and feed.unidentified.is_empty()
  feed.history[0]
}

test "scheduled or postponed work has its window, whatever the offset" {
  status = each("scheduled", "postponed")
  expect notice(
    `"status": "` + status + `", "equipment": ["X"], "summary": "Splice", "ship": 7, ` + dates
  )
    == Notice {
      id: "A",
      revision: 1,
      status,
      window: hours(2, 4),
      equipment: ["X"],
      summary: "Splice",
    }
}

test "work that's cancelled, or put off with no dates, has no window" {
  (status, field) = each(
    ("cancelled", `"start": "TBD"`),
    ("cancelled", `"equipment": null`),
    ("postponed", `"start": null`),
  )
  expect notice(`"status": "` + status + `", ` + field) == Notice { id: "A", revision: 1, status }
  expect notice(`"status": "cancelled", "equipment": ["X"], ` + dates)
    == Notice { id: "A", revision: 1, status: "cancelled", equipment: ["X"] }
}

test "a summary that was cut inside an emoji doesn't hide the work" {
  cut = notice(`"status": "scheduled", "equipment": ["X"], "summary": "Splice \ud83d", ` + dates)
  expect cut.window == hours(2, 4) and cut.flaw is none
}

test "work may last from the first year to the last" {
  year = each("0000", "0001")
  offset = each("Z", "-04:00", "+14:00")
  start = json.quote("{year}-01-01T00:00:00{offset}")
  end = json.quote("9999-12-31T23:59:59{offset}")
  ages = `"start": ` + start + `, "end": ` + end
  endless = notice(`"status": "scheduled", "equipment": ["X"], ` + ages)
  expect endless.flaw is none and endless.window is some(window) and window.overlaps(hours(2, 4))
}

test "an unknown status is a flaw, and the work is taken to go ahead" {
  tentative = notice(`"status": "tentative", "equipment": ["X"], ` + dates)
  expect tentative.window == hours(2, 4)
  expect tentative.flaw == `has the unknown status "tentative", so it's counted as going ahead`
}

expect notice(`"status": "scheduled", ` + dates).flaw == "names no equipment"
expect notice(`"status": "scheduled", "equipment": [], ` + dates).flaw == "names no equipment"

table Damage   | fields: Str                                    | flaw: Str {
  no_dates     | `"status": "scheduled"`                        | "has no start"
  no_end       | `"status": "postponed", "start": "2027-03-01T02:00:00Z"` | "has no end"
  no_offset    | `"status": "scheduled", "start": "2027-03-01T02:00:00"` | "isn't a time with a UTC"
  no_status    | `"summary": "Splice"`                          | "can't be read"
  two_statuses | `"status": "scheduled", "status": "cancelled"` | "can't be read"
  wrong_type   | `"status": "cancelled", "equipment": "X"`      | "can't be read"
}

test "a notice whose work can't be placed has a flaw and no window" {
  damage = each(Damage.all)
  damaged = notice(damage.fields)
  expect damaged.window is none and damaged.flaw is some(flaw) and flaw.contains(damage.flaw)
}

// The ways to write each part of an entry, and what can still be told from it.
table StatusForm | is_cancelled: Bool | is_damaged: Bool | fields: Str {
  scheduled      | false              | false            | `, "status": "scheduled"`
  postponed      | false              | false            | `, "status": "postponed"`
  cancelled      | true               | false            | `, "status": "cancelled"`
  missing        | false              | true             | ""
  null           | false              | true             | `, "status": null`
  number         | false              | true             | `, "status": 7`
  twice          | false              | true             | `, "status": "scheduled", "status": "cancelled"`
}

table DatesForm | is_damaged: Bool | fields: Str {
  usable        | false            | `, "start": "2027-03-01T02:00:00Z", "end": "2027-03-01T04:00:00Z"`
  number        | true             | `, "start": 1803866400, "end": "2027-03-01T04:00:00Z"`
  twice         | true             | `, "start": null, "start": null`
}

table EquipmentForm | names: Str | is_damaged: Bool | fields: Str {
  whole             | "X Y"      | false            | `, "equipment": ["X", "Y"]`
  with_null         | "X Y"      | true             | `, "equipment": ["X", null, "Y"]`
  with_others       | "X"        | true             | `, "equipment": [7, "X", {"id": "Z"}]`
  not_a_list        | ""         | true             | `, "equipment": 7`
  twice             | ""         | true             | `, "equipment": ["X"], "equipment": ["Y"]`
}

table SummaryForm | words: Str | is_damaged: Bool | fields: Str {
  whole           | "Splice"   | false            | `, "summary": "Splice"`
  missing         | ""         | false            | ""
  object          | ""         | true             | `, "summary": {"en": "Splice"}`
  twice           | ""         | true             | `, "summary": "Splice", "summary": "Survey"`
}

test "damage to one part of an entry is raised, and loses none of the others" {
  status = each(StatusForm.all)
  times = each(DatesForm.all)
  equipment = each(EquipmentForm.all)
  summary = each(SummaryForm.all)
  found = notice(`"ship": 7` + summary.fields + equipment.fields + status.fields + times.fields)

  expect found.window == if status.is_cancelled or times.is_damaged { none } else { hours(2, 4) }
  expect found.equipment.join(" ") == equipment.names and found.summary == summary.words
  expect (found.flaw is not none)
    == (status.is_damaged or times.is_damaged or equipment.is_damaged or summary.is_damaged)
}

test "a window has to end after it starts" {
  end = each("2027-03-01T02:00:00Z", "2027-03-01T01:00:00Z")
  damaged = notice(`"status": "scheduled", "start": "2027-03-01T02:00:00Z", "end": "` + end + `"`)
  expect damaged.window is none
  expect damaged.flaw == "doesn't end after it starts, so it isn't counted"
}

test "an entry with no usable id or revision is set aside" {
  var feed = Feed {}
  feed.add(each(`7`, `{"id": "A"}`, `{"id": " ", "revision": 1}`, `{"id": "A", "revision": "2"}`))
  expect feed.history.is_empty() and feed.unidentified.size == 1
}

test "an id or a revision that could be read in two ways isn't guessed at" {
  var feed = Feed {}
  identity = each(
    `"id": "A\ud83d", "revision": 1`,
    `"id": "A", "id": "B", "revision": 1`,
    `"id": "A", "revision": 1, "revision": 2`,
    `"id": "A", "revision": 1.5`,
    `"id": "A", "revision": 9223372036854775808`,
  )
  feed.add(`{` + identity + `, "status": "cancelled"}`)
  expect feed.history.is_empty() and feed.unidentified.size == 1
}

test "an entry that's set aside is numbered among all of the entries" {
  var feed = Feed {}
  for entry in [`7`, `{"id": "A", "revision": 1}`, `null`] { feed.add(entry) }
  expect feed.unidentified.map(line => line.first_bytes(8)) == ["entry 1 ", "entry 3 "]
}

test "an entry that's set aside is quoted on one line" {
  var feed = Feed {}
  feed.add(`{"id": "PW-7",` + "\n  " + `"status": "cancelled"}`)
  expect feed.unidentified[0].ends_with(`: {"id": "PW-7", "status": "cancelled"}`)
}

fn test_partner() -> Partner {
  Partner { api: web.Client { site: web.site("https://partner.example") } }
}

fn page(id: Str, next: Str) -> web.SendResult {
  entry = `{"id": "` + id + `", "revision": 1, "status": "cancelled"}`
  web.reply(200, `{"notices": [` + entry + `], "next": ` + next + `}`)
}

test "every page is read, even after an empty one" {
  empty = web.reply(200, `{"notices": [], "next": "c"}`)
  var http = web.FakeHttp { replies: [page("A", `"a&b"`), empty, page("B", "null")] }
  with Http = edit http {
    expect test_partner().read_feed().history.map(each_notice => each_notice.id) == ["A", "B"]
  }

  expect http.sent[1].url == "https://partner.example/notices?cursor=a%26b"
}

test "an empty cursor is followed, since only null ends the feed" {
  var http = web.FakeHttp { replies: [page("A", `""`), page("B", "null")] }
  with Http = edit http { expect test_partner().read_feed().history.size == 2 }
  expect http.sent.map(request => request.url)
    == ["https://partner.example/notices", "https://partner.example/notices?cursor="]
}

test "a feed that can't be read to its end fails" {
  second = each(
    web.reply(500),
    web.reply(204),
    web.reply(302),
    web.reply(404),
    web.reply(200, `{"notices": null, "next": null}`),
    web.reply(200, `{"notices": [], "next": 2}`),
    web.reply(200, `{"notices": [], "next": "c", "next": null}`),
    web.reply(200, `{"notices": [], "next": nu`),
    web.reply(200, `{"notices": []}`),
    web.reply(200, `{"next": null}`),
    page("B", `"a"`),
  )
  with Http = web.FakeHttp { replies: [page("A", `"a"`), second, page("C", "null")] } {
    expect test_partner().read_feed() fails error.Error { .. }
  }
}

// Each page has the same entry, and a cursor that hasn't been seen before.
fn long_feed(pages: Size) -> web.FakeHttp {
  web.FakeHttp {
    replies: List.filled_by(pages, at => {
      page("A", if at + 1 < pages { json.quote("{at}") } else { "null" })
    }),
  }
}

test "a feed that keeps giving new cursors is given up on" {
  var http = long_feed(20_000)
  with Http = edit http {
    expect test_partner().read_feed() fails error.Error(e)
      and e.operator_message() == "it hasn't ended after 10000 pages"
  }

  expect http.sent.size == 10_000
}

test "the longest feed that's allowed is read to its end" {
  with Http = long_feed(10_000) { expect test_partner().read_feed().history.size == 10_000 }
}
