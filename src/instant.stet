// A microsecond and a place in the order of its events, in one number. Guests' alarms ring first,
// and then the cores are served in order. Adding a length to an instant keeps its core.
import ./units { max_count }

pub type Instant = Int

// The length of a microsecond. It has room for the alarms, every core, and its own end.
pub const microsecond = 1 << 17

// This is later than any run ends.
pub const no_event = Int.max_value()

pub fn of_alarm(time: Int) -> Instant { time * microsecond }

pub fn on_core(time: Int, core: Int) -> Instant { time * microsecond + 1 + core }

// The first instant's microsecond, on the other's core.
pub fn on_core_of(instant: Instant, other: Instant) -> Instant {
  claim time(result) == time(instant) and core(result) == core(other)

  (instant & -microsecond) | (other & (microsecond - 1))
}

// This is after all of that microsecond's alarms and cores, when the free cores are filled.
pub fn end_of(time: Int) -> Instant { time * microsecond + (microsecond - 1) }

pub fn time(instant: Instant) -> Int { instant >> 17 }

pub fn core(instant: Instant) -> Int { (instant & (microsecond - 1)) - 1 }

pub fn is_alarm(instant: Instant) -> Bool { core(instant) < 0 }

// A turn or a step that starts as the longest run ends is over by this time.
const latest = 2 * units.max_seconds * 1_000_000

pub proof fn keeps_time_and_core(at: Size, number: Size, length: Size) {
  require at + length <= latest, number < max_count
  claim time(on_core(at, number)) == at and core(on_core(at, number)) == number
  claim on_core(at, number) + length * microsecond == on_core(at + length, number)
  claim time(of_alarm(at)) == at and time(end_of(at)) == at
  claim is_alarm(of_alarm(at)) and not is_alarm(on_core(at, number))
}

pub proof fn keeps_events_in_order(at: Size, first: Size, second: Size) {
  require at <= latest, first < second < max_count
  claim of_alarm(at) < on_core(at, first) < on_core(at, second) < end_of(at) < of_alarm(at + 1)
  claim end_of(at) < no_event
}

expect of_alarm(7) < on_core(7, 0) < on_core(7, 65_535) < end_of(7) < of_alarm(8)

expect time(on_core(1 << 41, 65_535)) == 1 << 41 and core(on_core(1 << 41, 65_535)) == 65_535
