import ./helpers { hours }

test "the highest revision wins, wherever it comes in the feed" {
  planned = Notice { id: "A", revision: 2, window: hours(2, 4) }
  postponed = Notice { id: "A", revision: 10, window: hours(26, 28) }
  other = Notice { id: "B", revision: 1, window: hours(2, 4) }
  expect latest([planned, postponed, other]) == [postponed, other]
  expect latest([postponed, other, planned]) == [postponed, other]
}

test "a cancellation replaces the work, and can itself be replaced" {
  planned = Notice { id: "A", revision: 1, window: hours(2, 4) }
  cancelled = Notice { id: "A", revision: 2 }
  restored = Notice { ..planned, revision: 3 }
  expect latest([planned, cancelled]) == [cancelled]
  expect latest([planned, restored, cancelled]) == [restored]
}

test "a repeat counts once, but both sides of a conflict are kept" {
  planned = Notice { id: "A", revision: 1, window: hours(2, 4) }
  cancelled = Notice { id: "A", revision: 1 }
  expect latest([planned, planned]) == [planned]
  expect latest([planned, cancelled, planned]) == [planned, cancelled]
}

expect latest([]).is_empty()
