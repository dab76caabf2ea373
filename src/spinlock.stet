// One of a guest's spinlocks. When it's released, it goes to a spinner that's on a core, and they
// take turns. A paused spinner has no place in line, and asks again when it's resumed.
//
// A holder says in advance when it will be done, so a release is only an event if there's a
// spinner.
import ./instant { Instant, no_event }
import ./mask { Mask }

pub type Spinlock {
  held_until: Instant = 0,
  pub readonly paused_holder: Size? = none,
  pub readonly spinners: Mask = Mask.new(),
  spinner_count: Int = 0,
  counted_to: Int = 0,            // While the holder is paused, `stalled` goes up to this time.
  pub readonly stalled: Int = 0,  // The time that was spent spinning while the holder was paused.
}

pub fn Spinlock.new() -> Spinlock { Spinlock {} }

pub fn Spinlock.is_free(self, now: Instant) -> Bool { @held_until <= now }

// A processor has taken the lock, or has been resumed with it.
pub fn Spinlock.hold_until(edit self, release: Instant) { @held_until = release }

// When the lock will go to a spinner, if nobody is paused first.
pub fn Spinlock.next_handover(self) -> Instant {
  if @spinner_count == 0 { no_event } else { @held_until }
}

// Returns the spinner that gets the lock.
pub inline fn Spinlock.hand_over(edit self) -> Size {
  @spinner_count -= 1
  @spinners.take_next() else panic("only a lock with a spinner is handed over")
}

pub inline fn Spinlock.add_spinner(edit self, vcpu: Size, now: Instant) {
  @count_time(now)
  @spinners.add(vcpu)
  @spinner_count += 1
}

pub fn Spinlock.pause_spinner(edit self, vcpu: Size, now: Instant) {
  @count_time(now)
  @spinners.remove(vcpu)
  @spinner_count -= 1
}

pub fn Spinlock.pause_holder(edit self, vcpu: Size, now: Instant) {
  @held_until = no_event
  @paused_holder = vcpu
  @counted_to = instant.time(now)
}

pub fn Spinlock.resume_holder(edit self, now: Instant) {
  @count_time(now)
  @paused_holder = none
}

fn Spinlock.count_time(edit self, now: Instant) {
  if @paused_holder is none { return }
  @stalled += @spinner_count * (instant.time(now) - @counted_to)
  @counted_to = instant.time(now)
}
