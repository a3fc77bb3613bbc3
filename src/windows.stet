// Stretches of time. A window includes its start and not its end.

pub data Window { start: Moment, end: Moment } where start < end

pub spec fn Window.covers(self, moment: Moment) -> Bool { @start <= moment < @end }

// Says that this is the last moment before the window, or the first after it.
pub spec fn Window.borders(self, moment: Moment) -> Bool {
  moment.micros() + 1 == @start.micros() or moment == @end
}

pub fn Window.overlaps(self, other: Window) -> Bool {
  claim result == any moment: Moment { @covers(moment) and other.covers(moment) }
  claim if @end == other.start or other.end == @start { not result }

  @start < other.end and other.start < @end
}
