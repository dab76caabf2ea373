// A microsecond and a place in the order of its events, in one number. Guests' alarms ring first,
// and then the cores are served in order. Adding a length to an instant keeps its core.
pub type Instant = Int

// The length of a microsecond. It has room for the alarms, every core, and its own end.
pub const microsecond = 1 << 17

// This is later than any run ends.
pub const no_event = Int.max_value()

pub fn of_alarm(time: Int) -> Instant { time * microsecond }

pub fn on_core(time: Int, core: Int) -> Instant { time * microsecond + 1 + core }

// The first instant's microsecond, on the other's core.
pub fn on_core_of(instant: Instant, other: Instant) -> Instant {
  (instant & -microsecond) | (other & (microsecond - 1))
}

// This is after all of that microsecond's alarms and cores, when the free cores are filled.
pub fn end_of(time: Int) -> Instant { time * microsecond + (microsecond - 1) }

pub fn time(instant: Instant) -> Int { instant >> 17 }

pub fn core(instant: Instant) -> Int { (instant & (microsecond - 1)) - 1 }

pub fn is_alarm(instant: Instant) -> Bool { core(instant) < 0 }

expect of_alarm(7) < on_core(7, 0) < on_core(7, 65_535) < end_of(7) < of_alarm(8)

expect time(on_core(1 << 41, 65_535)) == 1 << 41 and core(on_core(1 << 41, 65_535)) == 65_535
