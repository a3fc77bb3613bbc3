import ./helpers { hour, hours }

fn path(ids: [Text]) -> Path { Path { name: "", equipment: Set.of(ids) } }

fn job(id: Str, start: Int, end: Int) -> Job {
  Job { notice: "", revision: 1, summary: "", window: hours(start, end), equipment: [id] }
}

fn period(trouble: Trouble, start: Int, end: Int) -> Period {
  Period { window: hours(start, end), trouble }
}

fn two_paths() -> List<Path> { [path(["east", "station"]), path(["west", "station"])] }

test "jobs on both paths make an outage only while they overlap" {
  expect periods(two_paths(), [job("west", 4, 8), job("east", 2, 6)])
    == [period(:last_path(1), 2, 4), period(:outage, 4, 6), period(:last_path(0), 6, 8)]
}

test "jobs that only meet make no outage" {
  expect periods(two_paths(), [job("east", 2, 4), job("west", 4, 6)])
    == [period(:last_path(1), 2, 4), period(:last_path(0), 4, 6)]
}

test "a shared station takes both paths" {
  expect periods(two_paths(), [job("station", 2, 4)]) == [period(:outage, 2, 4)]
}

test "an outage that one job hands to the next is one period" {
  expect periods(two_paths(), [job("station", 2, 4), job("station", 4, 6), job("station", 7, 8)])
    == [period(:outage, 2, 6), period(:outage, 7, 8)]
}

test "a short job inside a long one doesn't reopen the path" {
  expect periods(two_paths(), [job("east", 1, 9), job("east", 2, 3)])
    == [period(:last_path(1), 1, 9)]
}

test "a lone path has outages, and no periods without backup" {
  expect periods([path(["east"])], [job("east", 1, 2), job("east", 5, 6)])
    == [period(:outage, 1, 2), period(:outage, 5, 6)]
}

test "no work, or work elsewhere, is no trouble" {
  expect periods(two_paths(), []).is_empty()
  expect periods(two_paths(), [job("north", 1, 2)]).is_empty()
}

type Cable = east | west | north
type Hour = Int where 0 <= it <= 8
type Length = Int where 1 <= it <= 4

test "the periods match a look at each hour" (work: List<(Cable, Hour, Length)>) {
  var expected = List<Period>()
  for at in 0..12 {
    open = Cable.all.filter(cable => {
      not work.any(((closed, start, length)) => closed == cable and start <= at < start + length)
    })

    trouble: Trouble = match open {
      [] => :outage
      [left] => :last_path(Int(left))
      else => continue
    }

    var start = hour(at)
    if expected.last() is some(last) and last.trouble == trouble and last.window.end == start {
      start = last.window.start
      _ = expected.pop()
    }

    expected.push(Period { window: Window { start, end: hour(at + 1) }, trouble })
  }

  paths = Cable.all.map(cable => path([cable.name]))
  jobs = work.map(((cable, start, length)) => job(cable.name, start, start + length))
  expect periods(paths, jobs) == expected
}
