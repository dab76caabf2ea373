# Notes

## Open questions
None.

## Rules that always hold
1. Each virtual processor's running, waiting and halted times add up exactly to its lifetime.
2. A donated turn stays within the same guest, and is charged to that guest. A town pays for exactly
   the time that its own processors ran.
3. The host never reads a guest's private lock state to choose. As on real hardware, it sees only the
   spin alarm, and whether a paused processor was in user or kernel mode.
4. A core runs one processor at a time, and never stands idle while one is waiting.
5. Of two towns with the same number of processors, none of which ever halts, the heavier never runs
   for less time than the lighter, whatever the other towns do and whenever the run ends. When all
   towns are busy, they share the cores by weight, as far as their processors allow. None gains by
   spinning, and none can save up enough credit to shut the others out: a town with a waiting
   processor starts a turn within one slice, plus the sum of the other towns' leads divided by the
   number of cores. A boost or a resumption counts as starting a turn. A town with no tasks has no
   lead. Any other's is 2 microseconds for rounding, and a slice for each of these:
   - each turn that it can save up (see below)
   - each core that it can be on at once, since those turns may be refunded
   - its weight over the waiting town's, rounded up, which it earns while that one pays off a turn
   - one more, since any credit at all buys a whole turn
6. A paused lock holder is never overlooked: it's always among the host's candidates, and they're
   tried in turn.
7. The same workload always gives the same report.
8. Time never passes while a woken processor could be boosted.
9. No turn is interrupted before its grace is over.
10. A grace changes nothing where no town has a boost.
11. Adding a town with no tasks at the end of a workload changes no other town's figures, and no line
    of the trace.
12. A `#` inside a word never hides the rest of its line.

## Other rules
- A processor's lifetime is the whole run. Guests don't boot or shut down partway.
- Counts and weights stop at 65,536 and times at 1,000,000 seconds, so that every sum of microseconds
  is exact in 64 bits.
- Switching processors or tasks takes no time, so a shorter slice or spin window has no cost here,
  as it would on real hardware.
- A processor that wakes cuts another's turn short only by a boost. Otherwise it waits for a free core.
- Boosts come after the free cores are filled, and never cause an award. Towns are boosted in the order
  used for a free core. Within one, the earliest woken goes first, then the lowest-numbered.
- A boost doesn't move the rotation of cores or of waiting processors. A resumption moves both, as a new
  turn does, so a kept turn may go to another core, and to a sibling of the interrupted processor.
- A grace is at least 1us, like any time. For none, the setting is left out.
- Rule 5 has no exception for a grace. The host can't foresee how long a turn would be kept (rule 3), so
  it shields a turn even where that delays a boost which would have turned out harmless.
- Towns count as twins until one of their processors halts, since the run could end before that. A turn
  isn't shielded if, however long it's kept, no lighter twin could finish more turns than its town, out
  of those that have started. The host looks again at the moment that a shield ends.
- Kept turns resume heaviest town first, then in file order.
- A processor that's put on a core and interrupted at once is no longer woken. If it found its lock
  free, it now holds it.
- A guest can save up one turn for each core that it can be on at once, plus its weight over the
  lightest guest's, rounded up. That's capped at those cores times the number of guests. The lightest
  and that number leave out guests with no tasks, but not those whose tasks only sleep. A guest loses any
  credit beyond the exact price of those turns when one of its processors starts to wait.
- Guests start with no credit, so the heaviest goes first. Among equal weights, a core goes to the one
  with the most credit in whole awards, and then to the first in the file. A guest's waiting
  processors go in turn.
- A guest has one queue of tasks. A task that wakes goes straight to a halted processor if there is
  one, and a task on a paused processor isn't moved.
- A task keeps its processor past its quantum while it spins or holds a lock. It holds one lock at
  most, and never sleeps with it.
- A released lock goes to the spinners that are on cores, in turn. A paused spinner asks again when
  it's resumed.
- A task's step lengths depend only on the seed and on its own and its guest's positions in the
  file, so `--compare` runs the same work both ways. A guest with no tasks takes up a position.
- With `--no-donations` the host isn't told about spinning, so no exits are counted.
- A round that ends in the run's last microsecond counts.
- A setting or a guest's name that's given twice is a mistake. A guest may have no tasks, and still has
  its rows. A workload runs even if no guest has any.
