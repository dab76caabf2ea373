# Notes

## Rules that always hold
1. Each virtual processor's running, waiting and halted times add up exactly to its lifetime.
2. A donated turn stays within the same guest, and is charged to that guest. A town pays for exactly
   the time that its own processors ran.
3. The host never reads a guest's private lock state to choose. As on real hardware, it sees only the
   spin alarm, and whether a paused processor was in user or kernel mode.
4. A core runs one processor at a time, and never stands idle while one is waiting.
5. Of two towns with the same number of processors, none of which ever halts, the heavier never runs
   for less time than the lighter, whatever the other towns do and whenever the run ends. When all
   towns are busy, they share the cores by weight, as far as their processors allow. None gains by
   spinning, and none can save up enough credit to shut the others out: a town with a waiting
   processor starts a turn within one slice, plus the sum of the other towns' leads divided by the
   number of cores. A boost or a resumption counts as starting a turn. A town with no tasks has no
   lead. Any other's is 2 microseconds for rounding, and a slice for each of these:
   - each turn that it can save up (see below)
   - each core that it can be on at once, since those turns may be refunded
   - its weight over the waiting town's, rounded up, which it earns while that one pays off a turn
   - one more, since any credit at all buys a whole turn
6. A paused lock holder is never overlooked: it's always among the host's candidates, and they're
   tried in turn.
7. The same workload always gives the same report.
8. Time never passes while a woken processor could be boosted.
9. No turn is interrupted before its grace is over.
10. Adding a town with no tasks at the end of a workload changes no other town's figures, and no line
    of the trace.
11. A `#` inside a word never hides the rest of its line.

## Other rules

### Time
- A processor's lifetime is the whole run, and a round that ends in the run's last microsecond counts.
- Switching processors or tasks takes no time, so a shorter slice or spin window has no cost here,
  as it would on real hardware.
- A task's step lengths depend only on the seed and on its own and its town's positions in the
  file, so `--compare` runs the same work both ways.
- A town with no tasks takes up a position, and has its rows. A workload runs even if no town has any.

### Credit and turns
- Towns start with no credit, so the heaviest goes first. Among equal weights, a free core or a boost
  goes to the one with the most credit in whole awards, and then to the first in the file. A town's
  waiting processors go in turn.
- A town can save up one turn for each core that it can be on at once, plus its weight over the
  lightest town's, rounded up. That's capped at those cores times the number of towns. The lightest
  and that number leave out towns with no tasks, but not those whose tasks only sleep. A town loses any
  credit beyond the exact price of those turns when one of its processors wakes, is preempted or is
  interrupted.

### Boosts and shields
- Only a boost takes a core from another town before its turn ends, and a boost never causes an award.
  The heaviest town is boosted first. Within one, the earliest woken goes first, then the lowest-numbered.
- Kept turns resume heaviest town first, then in file order. A resumption moves the rotations of cores
  and of waiting processors, as a new turn does and a boost doesn't. So a kept turn may go to another
  core, and to a sibling of the interrupted processor.
- A processor that's put on a core and interrupted at once is no longer woken. If it found its lock
  free, it now holds it.
- A turn isn't shielded if, however long it's kept, no lighter twin could finish more turns than its town,
  out of those that have started. The host can't foresee how long that would be, or whether a twin will
  halt (rule 3). So to keep rule 5, a shield may delay a boost that would have turned out harmless. The
  host looks again at the moment that a shield ends.

### Inside a town
- A town has one queue of tasks. A task that wakes goes straight to a halted processor if there is
  one, and a task on a paused processor isn't moved.
- A task keeps its processor past its quantum while it spins or holds a lock. It holds one lock at
  most, and never sleeps with it.
- A released lock goes to the spinners that are on cores, in turn. A paused spinner asks again when
  it's resumed.
- With `--no-donations` the host isn't told about spinning, so no exits are counted.
