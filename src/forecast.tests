import ./helpers { example_inventory, hour, hours }
import ./inventory

fn job(notice: Str, id: Str, start: Int, end: Int) -> Job {
  Job { notice, revision: 1, summary: "", window: hours(start, end), equipment: [id] }
}

fn example_forecast(jobs: [Job], from: Int = 0) -> Forecast {
  forecast(inventory.parse(example_inventory), jobs, hour(from))
}

fn cause_names(found: [Finding]) -> List<Text> {
  found.map(finding => finding.causes.map(cause => cause.notice).join("+"))
}

test "each period names the jobs on its paths at that time, and no others" {
  result = example_forecast([
    job("B", "MNI-GLP", 4, 8),
    job("A", "MNI-ANU", 2, 6),
    job("elsewhere", "Nowhere", 0, 9),
    job("just after", "MNI-ANU", 8, 9),
  ])
  expect cause_names(result.circuits) == ["A", "A+B", "B", "just after"]
  expect cause_names(result.islands) == ["A+B"]
  expect result.islands[0].period == Period { window: hours(4, 6), trouble: :outage }
}

test "an island isn't cut off while any of its circuits has a path" {
  one_down = example_forecast([job("A", "Portsmouth", 2, 6)])
  expect one_down.circuits.map(finding => (finding.subject, finding.period.trouble))
    == [(1, :last_path(0)), (2, :outage)]
  expect one_down.islands.is_empty()

  both_down = example_forecast([job("A", "Portsmouth", 2, 6), job("B", "Canefield", 5, 7)])
  expect both_down.islands.map(finding => (finding.subject, finding.period.window))
    == [(1, hours(5, 6))]
}

test "a period that's under way is reported whole, and one that's over isn't" {
  jobs = [job("A", "Little Bay", 2, 4), job("B", "Little Bay", 4, 6)]
  under_way = example_forecast(jobs, from: 5)
  expect under_way.circuits.map(finding => finding.period.window) == [hours(2, 6)]
  expect cause_names(under_way.circuits) == ["A+B"]
  expect example_forecast(jobs, from: 6) == Forecast { islands: [], circuits: [] }
}

test "periods go by their starts, and those that tie by the inventory's order" {
  result = example_forecast([
    job("A", "MNI-ANU", 5, 9),
    job("B", "WAVE-22", 5, 6),
    job("C", "DMA-GLP", 1, 2),
  ])
  expect result.circuits.map(finding => (finding.period.window, finding.subject))
    == [(hours(1, 2), 1), (hours(5, 9), 0), (hours(5, 6), 1), (hours(5, 6), 2)]
}
