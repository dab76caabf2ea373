const slice = 1000

fn all_awake(vcpus: Count, now: Size) -> Tenant {
  var tenant = Tenant.new(vcpus)
  for vcpu in 0..vcpus { tenant.wake(vcpu, now, counts: now > 0) }
  tenant
}

// The microseconds of the processors' turns, less what they gave back.
fn Tenant.paid(self) -> Int {
  @sheets.sum(
    sheet => sheet.running + if sheet.state is :running(ends) { ends - sheet.age } else { 0 }
  )
}

test "processors take the guest's turns in order, and give back what they don't use" {
  var tenant = all_awake(2, 5)
  expect tenant.start_turn(5, slice) == 0 and tenant.paid() == 1000
  tenant.halt(0, 105)
  expect tenant.start_turn(105, slice) == 1
  tenant.shut_down(300)
  expect tenant.paid() == 295
  expect tenant.sheets.map(sheet => (sheet.running, sheet.waiting, sheet.halted))
    == [(100, 0, 200), (195, 100, 5)]
}

test "a turn is donated to each sibling that was paused in kernel mode, and to no others" {
  var tenant = all_awake(130, 0)
  for vcpu in 0..128 {
    expect tenant.start_turn(vcpu * slice, slice) == vcpu
    tenant.preempt(vcpu, [5, 64, 127].has(vcpu), (vcpu + 1) * slice)
  }

  now = 128 * slice
  var spinner = tenant.start_turn(now, slice)
  for at, sibling in [5, 64, 127] {
    expect tenant.donate(spinner, now + at) == sibling
    expect tenant.sheets[sibling].state == :running(now + slice)
    spinner = sibling
  }

  // The others were paused in user mode, haven't run since they woke, or were caught spinning.
  expect tenant.donate(spinner, now + 3) is none and tenant.sheets[127].state is :running(_)
  expect tenant.paid() == 129 * slice
}
