// The partner's feed of planned work. README.md describes its format.
import error
import json { Json }
import settings
import time
import web
import ./notices { Notice }
import ./windows { Window }

// A feed that goes on past this is taken to have no end. NOTES.md asks whether it's enough.
const max_pages = 10_000

pub type Partner { api: web.Client }

// `unidentified` describes each entry that has no usable id or revision.
pub data Feed { history: List<Notice> = [], unidentified: List<Text> = [] }

// Reading the feed changes nothing, so a call that fails can simply be made again.
pub fn configured_partner() -> Partner {
  url = settings.url("PARTNER_URL") else fail error.other("PARTNER_URL isn't set")
  var api = web.Client { site: web.site(url), timeout: 30s, retry: web.Retry { max_attempts: 3 } }
  if settings.has("PARTNER_TOKEN") { api.auth = web.bearer_from_env("PARTNER_TOKEN", url) }
  Partner { api }
}

// The last page has to say `"next": null`. If leaving that out ended the feed too, a renamed field
// would silently hide every page after the first.
data Page is Json { notices: List<json.RawJson>, next: Text?? }

// Says that the entry is among the notices, or is quoted for review if it can't be identified.
spec fn Feed.has_entry(self, entry: Str) -> Bool {
  if is_identified(entry) {
    any notice in @history { is_read_from(notice, entry) }
  } else {
    any line in @unidentified { line.ends_with(on_one_line(entry)) }
  }
}

// This and `invents_nothing` are about the pages that have been fetched so far.
spec fn Feed.loses_nothing(self) -> Bool {
  every Partner.page(_, _) returned page {
    every entry in page.notices { @has_entry(entry.text()) }
  }
}

spec fn Feed.invents_nothing(self) -> Bool {
  (every notice in @history {
    any Partner.page(_, _) returned page {
      any entry in page.notices { is_read_from(notice, entry.text()) }
    }
  })
    and (@unidentified.is_empty()
      or any Partner.page(_, _) returned page {
        any entry in page.notices { not is_identified(entry.text()) }
      })
}

// Returns all of the feed or fails, since any page could hold the job that causes an outage.
pub fn Partner.read_feed(self) -> Feed {
  // It starts at the first page, follows each cursor, and only stops where it's told to.
  claim before Partner.page(_, cursor) {
    if cursor is some(given) {
      last Partner.page returned page and page.next == some(some(given))
    } else {
      not Partner.page called
    }
  }

  claim if succeeds {
    Partner.page never failed and last Partner.page returned page and page.next == some(none)
  }

  claim if succeeds { result.loses_nothing() and result.invents_nothing() }

  // Whatever the partner answers, it can't keep the command reading for ever.
  claim before Partner.page(_, _) { Partner.page.calls.size < 10_000 }

  var feed = Feed {}, followed = Set<Text>(), cursor: Text? = none
  loop {
    invariant Partner.page.calls.size == followed.size < max_pages
    invariant feed.loses_nothing()
    invariant feed.invents_nothing()

    page = @page(cursor)
    feed.add_page(page)
    cursor = page.next else fail error.other("a page doesn't say whether there's another")
    next = cursor else return feed
    if not followed.add(next) { fail error.other("its pages go round in a circle") }
    if followed.size == max_pages { fail error.other("it hasn't ended after {max_pages} pages") }
  }
}

fn Partner.page(self, cursor: Text?) -> Page {
  claim if succeeds {
    any web.Client.get_json<Page>(_, _) returned page { identical(page, result) }
  }

  given = cursor else return @api.get_json<Page>("/notices")
  @api.get_json<Page>("/notices?cursor={given}")
}

fn Feed.add_page(edit self, page: Page) {
  claim (old @history).is_prefix_of(@history) and (old @unidentified).is_prefix_of(@unidentified)
  claim every entry in page.notices { @has_entry(entry.text()) }
  claim every notice in @history {
    (old @history).has(notice) or any entry in page.notices { is_read_from(notice, entry.text()) }
  }

  claim @unidentified == old @unidentified
    or any entry in page.notices { not is_identified(entry.text()) }

  for entry in page.notices { @add(entry.text()) }
}

data Identity is Json { id: Text, revision: Int } where not id.is_blank(), "the id can't be blank"

data Details is Json {
  status: Text,
  start: Text?,
  end: Text?,
  equipment: List<Text> = [],
  summary: Text?,
}

spec fn is_identified(entry: Str) -> Bool {
  json.decode_strict<Identity>(entry, ignores_unknown_names: true) succeeds
}

// Says that the notice is what this entry says. If that's damaged, it's flawed and has the rest.
spec fn is_read_from(notice: Notice, entry: Str) -> Bool {
  json.decode_strict<Identity>(entry, ignores_unknown_names: true) returns identity
    and notice.id == identity.id
    and notice.revision == identity.revision
    and if json.decode<Details>(entry) returns details {
      details.are_kept_in(notice) and (notice.flaw is none) == details.is_sound()
    } else {
      salvage(entry).are_kept_in(notice) and notice.flaw is not none
    }
}

spec fn Details.are_kept_in(self, notice: Notice) -> Bool {
  notice.status == @status
    and notice.equipment == @equipment
    and notice.summary == (@summary else "")
    and @is_planned_for(notice.window)
}

// A cancellation closes nothing. Any other work that has dates keeps them, whatever its status.
spec fn Details.is_planned_for(self, window: Window?) -> Bool {
  if @status != "cancelled" and @has_dates() {
    window is some(dates) and dates.start == time_in(@start) and dates.end == time_in(@end)
  } else {
    window is none
  }
}

spec fn Details.is_sound(self) -> Bool {
  is_placed = @has_dates() and not @equipment.is_empty()
  match @status {
    "cancelled" => true
    "scheduled" => is_placed
    "postponed" => is_placed or (@start is none and @end is none)
    else => false
  }
}

spec fn Details.has_dates(self) -> Bool {
  time_in(@start) is some(start) and time_in(@end) is some(end) and start < end
}

spec fn time_in(field: Text?) -> Moment? {
  text = try field
  if time.Timestamp.parse(text) fails :too_large { nearest_limit(text) } else { time.parse(text) }
}

// A damaged entry doesn't spoil the others. If it can be identified, it still replaces the
// revisions before it.
fn Feed.add(edit self, entry: Str) {
  claim if is_identified(entry) {
    @unidentified == old @unidentified
      and @history.size == old @history.size + 1
      and (old @history).is_prefix_of(@history)
      and is_read_from(@history[@history.size - 1], entry)
  } else {
    @history == old @history
      and @unidentified.size == old @unidentified.size + 1
      and (old @unidentified).is_prefix_of(@unidentified)
      and @unidentified[@unidentified.size - 1].ends_with(on_one_line(entry))
  }

  position = @history.size + @unidentified.size + 1

  // The id is read strictly, so that two damaged ones can't be taken for the same notice.
  identity = json.decode_strict<Identity>(entry, ignores_unknown_names: true) catch e {
    // The reviewer may have no other way to tell which notice was meant.
    @unidentified.push("entry {position} of the feed can't be read ({e}): {on_one_line(entry)}")
    return
  }

  details = json.decode<Details>(entry) catch e {
    rest = salvage(entry).notice(identity)
    effect = if rest.window is none { "it closes nothing" } else { "only the rest is counted" }
    @history.push(Notice { ..rest, flaw: "can't be read in full, so {effect}: {e}" })
    return
  }

  @history.push(details.notice(identity))
}

fn Details.notice(self, identity: Identity) -> Notice {
  claim result.id == identity.id and result.revision == identity.revision
  claim @are_kept_in(result) and (result.flaw is none) == @is_sound()

  Identity { id, revision } = identity
  Details { status, equipment, .. } = self
  (window, flaw) = @schedule()
  Notice { id, revision, status, window, equipment, summary: @summary else "", flaw }
}

data StatusPart is Json { status: Text }
data DatesPart is Json { start: Text?, end: Text? }
data EquipmentPart is Json { equipment: List<json.RawJson> }
data SummaryPart is Json { summary: Text }

// Reads each part of a damaged entry alone, so that a bad summary, say, can't hide an outage. A
// status that can't be read is left blank, which makes it an unknown one.
fn salvage(entry: Str) -> Details {
  dates = json.decode<DatesPart>(entry) catch _ { DatesPart { start: none, end: none } }
  items = json.decode<EquipmentPart>(entry).equipment catch _ { [] }
  Details {
    status: json.decode<StatusPart>(entry).status catch _ { "" },
    start: dates.start,
    end: dates.end,
    equipment: items.filter_map(item => item.decode<Text>() catch _ { none }),
    summary: json.decode<SummaryPart>(entry).summary catch _ { none },
  }
}

fn on_one_line(entry: Str) -> Text { entry.words().list().join(" ") }

// Returns when the work is to be done, if it is, and anything that's wrong with the notice.
fn Details.schedule(self) -> (Window?, Text?) {
  claim @is_planned_for(result.0) and (result.1 is none) == @is_sound()

  if @status == "cancelled" { return (none, none) }
  if @status == "postponed" and @start is none and @end is none { return (none, none) }

  window = @window() catch e { return (none, "{e.reason}, so it isn't counted") }
  if @equipment.is_empty() { return (window, "names no equipment") }
  if @status == "scheduled" or @status == "postponed" { return (window, none) }
  (window, "has the unknown status {json.quote(@status)}, so it's counted as going ahead")
}

data BadDates { reason: Text }

fn Details.window(self) -> Window {
  start = parse_time(@start, "start")
  end = parse_time(@end, "end")
  if end <= start { fail BadDates { reason: "doesn't end after it starts" } }
  Window { start, end }
}

fn parse_time(field: Str?, name: Str) -> Moment {
  // A time is only refused for how it's written, and never for how early or late it is.
  claim fails
    == if field is some(given) { time.Timestamp.parse(given) fails :malformed } else { true }

  text = field else fail BadDates { reason: "has no {name}" }
  time.Timestamp.parse(text).moment() catch e {
    if e is :too_large { return nearest_limit(text) }
    fail BadDates {
      reason: "has {json.quote(text)} as its {name}, which isn't a time with a UTC offset",
    }
  }
}

const first_moment = time.parse("0000-01-01T00:00:00Z") else panic("it's a valid time")
const last_moment = time.parse("9999-12-31T23:59:59.999999Z") else panic("it's a valid time")

// An offset can push a time out of the years that UTC can be written in. That happens when a
// partner in the Caribbean writes the end of 9999 to mean "until further notice".
fn nearest_limit(text: Str) -> Moment {
  if text.starts_with("0000") { first_moment } else { last_moment }
}
