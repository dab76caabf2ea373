# Notes

## Open questions
SPEC.md is a brief, so these were decided here.

- **May the host see a processor's privilege mode?** Taken as yes. Real hardware shows a host whether
  a paused processor was in user or kernel mode, and that isn't lock state. The host sees that and
  the spin alarm, and nothing about tasks or locks.
- **How long is a donated turn?** Taken as the rest of the spinner's turn, on the spinner's core, so
  that spinning can't win a guest extra time.
- **What is a processor's lifetime?** Taken as the whole run. Guests don't boot or shut down partway.
- **How large may a number be?** SPEC.md gives no limits. Counts and weights stop at 65,536 and times
  at 1,000,000 seconds, so that every sum of microseconds is exact in 64 bits.

## Rules that always hold
1. Each virtual processor's running, waiting and halted times add up exactly to its lifetime.
2. A donated turn stays within the same guest, and is charged to that guest. A town pays for exactly
   the time that its own processors ran.
3. The host never reads a guest's private lock state to choose.
4. A core runs one processor at a time, and never stands idle while one is waiting.
5. Busy towns share the cores by weight. None gains by spinning, or by sleeping to save up credit.
6. A paused lock holder is never overlooked: it's always among the host's candidates, and they're
   tried in turn.
7. The same workload always gives the same report.
