// A guest's sleeping tasks, in the order that they wake.
import ./instant { Instant, no_event }

pub data Sleeper { wakes: Instant where it >= 0, task: Size }

pub type Alarms { heap: Heap<Sleeper>, pub readonly next: Instant }
  claim is_heap(@heap.items(), wakes_earlier)
  claim every sleeper in @heap.items() { @next <= sleeper.wakes }

pub spec fn Alarms.sleepers(self) -> [Sleeper] { @heap.items() }

// Every task wakes at time 0.
pub fn Alarms.new(tasks: Size) -> Alarms {
  claim is_permutation(result.sleepers().map(sleeper => Int(sleeper.task)), range_list(0, tasks))
  claim every sleeper in result.sleepers() { sleeper.wakes == 0 }

  sleepers = List.filled_by(tasks, task => Sleeper { wakes: 0, task })
  prove sleepers.map(sleeper => Int(sleeper.task)) == range_list(0, tasks)
  Alarms { heap: Heap.of(sleepers, wakes_earlier), next: if tasks == 0 { no_event } else { 0 } }
}

pub inline fn Alarms.set(edit self, sleeper: Sleeper) {
  claim is_permutation(@sleepers(), (old self).sleepers() + [sleeper])

  @heap.push(sleeper, wakes_earlier)
  @next = min(@next, sleeper.wakes)
}

pub inline fn Alarms.ring(edit self) -> Sleeper {
  claim is_permutation(@sleepers() + [result], (old self).sleepers())

  sleeper = @heap.pop(wakes_earlier) else panic("no alarm is set")
  @next = @heap.peek()?.wakes else no_event
  sleeper
}

// The task breaks a tie, without a branch.
fn wakes_earlier(a: Sleeper, b: Sleeper) -> Bool { a.wakes - Int(a.task < b.task) < b.wakes }
