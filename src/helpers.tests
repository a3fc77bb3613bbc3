// What the tests share.
import ./windows { Window }

// Counts from 2027-03-01 at 00:00 UTC.
pub fn hour(count: Int) -> Moment { Moment.from_seconds(1_803_859_200) + 1h * count }

pub fn hours(start: Int, end: Int) -> Window { Window { start: hour(start), end: hour(end) } }

pub const example_inventory: [u8] = embed "../example/inventory.json"
