fn at(time: Int) -> Instant { instant.on_core(time, 0) }

test "a released lock passes over a paused spinner" {
  var lock = Spinlock.new()
  expect lock.is_free(at(0))
  lock.hold_until(at(5))
  expect not lock.is_free(at(1)) and lock.next_handover() == no_event
  lock.add_spinner(1, at(1))
  lock.add_spinner(2, at(2))
  lock.pause_spinner(1, at(3))
  expect lock.next_handover() == at(5) and lock.hand_over() == 2
  lock.hold_until(at(8))
  expect lock.next_handover() == no_event and lock.is_free(at(9)) and lock.stalled == 0
}

test "each spinner stalls for as long as it's on a core and the holder isn't" {
  var lock = Spinlock.new()
  lock.hold_until(at(15))
  lock.add_spinner(1, at(5))
  lock.pause_holder(0, at(10))
  expect not lock.is_free(at(20))
  lock.add_spinner(2, at(20))
  lock.pause_spinner(1, at(50))
  lock.resume_holder(at(100))
  expect lock.stalled == 40 + 80
}
