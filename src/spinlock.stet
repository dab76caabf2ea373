// One of a guest's spinlocks. When it's released, it goes to a spinner that's on a core, and they
// take turns. A paused spinner has no place in line, and asks again when it's resumed.
import ./mask { Mask }

pub type Spinlock {
  pub readonly holder: Size? = none,
  is_holder_paused: Bool = false,
  spinners: Mask = Mask.new(),
  counted_to: Size = 0,
  pub readonly stalled: Size = 0,  // The time that was spent spinning while the holder was paused.
}

pub fn Spinlock.new() -> Spinlock { Spinlock {} }

// A processor that's on a core wants the lock, or has been resumed with it. Returns false if it has
// to spin.
pub fn Spinlock.request(edit self, vcpu: Size, now: Size) -> Bool {
  @count_time(now)
  if @holder is some(holder) and holder != vcpu {
    @spinners.add(vcpu)
    return false
  }

  @holder = vcpu
  @is_holder_paused = false
  true
}

// The holder or a spinner has been taken off its core.
pub fn Spinlock.pause(edit self, vcpu: Size, now: Size) {
  @count_time(now)
  if @holder == vcpu { @is_holder_paused = true } else { @spinners.remove(vcpu) }
}

// Returns the spinner that now holds the lock, if there was one.
pub fn Spinlock.release(edit self, vcpu: Size) -> Size? {
  require @holder == vcpu, not @is_holder_paused

  @holder = @spinners.take_next()
  @holder
}

fn Spinlock.count_time(edit self, now: Size) {
  if @is_holder_paused { @stalled += @spinners.size * (now - @counted_to) }
  @counted_to = now
}

test "a released lock passes over a paused spinner" {
  var lock = Spinlock.new()
  expect lock.request(0, 0) and not lock.request(1, 1) and not lock.request(2, 2)
  lock.pause(1, 3)
  expect lock.release(0) == 2 and lock.release(2) is none
  expect lock.request(1, 9) and lock.stalled == 0
}

test "each spinner stalls for as long as it's on a core and the holder isn't" {
  var lock = Spinlock.new()
  expect lock.request(0, 0) and not lock.request(1, 5)
  lock.pause(0, 10)
  expect not lock.request(2, 20)
  lock.pause(1, 50)
  expect lock.request(0, 100) and lock.stalled == 40 + 80
}
