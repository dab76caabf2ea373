# Reviews

## 2027-01-08, at c12f24b

I found no wrong answer and no panic. Two kinds of workload take minutes where seconds would do.

### What I tried
- 8,000 random workloads with locks, sleeps, boosts, graces and twins, and times from 1us to 1,000,000s.
  Each gave the same report alone, with `--compare` and with `--trace`. A separate script replayed each
  trace, and checked running times, turns' lengths, donations, graces, twins and busy towns' waits.
- 7,200 random offices of busy towns, for 200 s each. Every town's share was right to 0.001 of a core.
- The largest counts and times, and files of 200,000 towns, task lines or locks.
- A byte order mark, CRLF, names in other scripts or like keywords, lines cut short, settings given twice,
  the edges of `grace`, a link, a folder, a full disk, and the report piped back in.
- README.md's three examples, which match.

### Bugs
**1. With boosts, a longer slice makes the same work far slower.** Run this with `--wakes`:

    cores 2
    duration 300s
    slice 100ms
    guest payroll vcpus 4
      tasks 4: compute 5us..15us, syscall 1us..3us
    guest counter weight 1000 boost 1ms
      tasks 1: sleep 200us, compute 10us

It should take a few seconds, as it does with `slice 1ms`. Each slice below gives 1.4 million boosts and
48.8 million of the payroll's rounds, so there's no more to simulate. It took 104 s.

| slice | 1ms | 10ms (the default) | 30ms | 100ms | 100ms, with no boost |
|-|-|-|-|-|-|
| took | 2.3 s | 12 s | 33 s | 104 s | 0.6 s |

With `slice 1s`, a duration of just 10s took 28 s, and I stopped one of 60s after 130 s. README.md's
section on speed doesn't warn of this.

**2. A grace makes an office of many twins 30 times slower.**

    python3 -c 'print("cores 1024\nduration 10s\ngrace 1ms")
    for i in range(800): print(f"guest t{i} vcpus 4 weight", f"{1000+i}\ntasks 4: compute 5ms" if i % 4
      else "1000 boost 1ms\ntasks 4: sleep 2ms..8ms, compute 100us")' | tmp/main --wakes

It should take a few seconds. It takes 3 s without the grace, and 4 s with the grace if every busy town
has weight 1400, and both of those have more boosts. It took 101 s. With 3,200 towns on 4,096 cores, 1s
takes 4 s without the grace, and I stopped it after 130 s with it. README.md admits to this case, and it
needs hundreds of towns of one size with different weights. With 100 towns, the grace only doubles the time.

### For the owner to decide
- **A shield can delay a boost that would have done no harm** (NOTES.md's open question). In
  examples/twins.txt, change the phone's `compute 4ms` to `compute 100us`. The ticket's rule 3 would boost
  it at once, and the heavy town would still lead by 9.9 ms to 9. The phone waits for 2 ms.
- **Thousands of spinners on one lock are slow,** as README.md says. On 8,192 cores, 9,000 processors that
  share a lock, beside 1,000 that sleep, took 11 s for a simulated second.
- **A `#` inside a name starts a comment, with no warning.** `guest ward#1 vcpus 2 weight 300` is run as
  `ward`, with one processor and weight 100.

## 2027-01-08, at 2de3839

I found no new bug. The code is as it was for the review above, so its two bugs are still open, and the
second needs fewer towns than it says. There's one new question for the owner.

### What I tried
- 8,500 random workloads with fixed step lengths, against a separate simulator that I wrote after reading
  the code. Every line of the trace and every cell of the five tables agreed, including rounds, spinning,
  exits, hits and delays. They had 188 million events, up to 200 cores or 1,100 towns, and ran on one to
  three threads. A quarter were long enough for several batches. No town passed rule 5's longest wait,
  sleepers included. I left that check out for the few workloads with over 1,000 towns.
- 3,000 more with ranges. Each gave the same report with and without `--trace`, and a shorter run's trace
  was the start of the longer one's. Drawn lengths reach both ends of a range, and I saw no link between
  those of different towns or seeds.
- 18,000 small offices, changing just a weight or a boost, or adding an idle town.
- The times of 2,000 offices of up to 256 cores, with and without boosts and a grace. README.md's figures
  for the large office are about right.
- Wrong and repeated options, closed input and output, and odd seeds, ranges and spaces.

### More on bug 2 above
**A grace can be slow with just 100 towns on 128 cores.** That review says that it only doubles the time at
this size, and README.md warns only of thousands of shielded turns.

    python3 -c 'print("cores 128\nduration 60s\ngrace 1ms")
    for i in range(100): print(f"guest t{i} vcpus 4 weight", f"{20000+10*i}\ntasks 4: compute 5ms" if i % 10
      else "20000 boost 1ms\ntasks 16: sleep 200us..600us, compute 20us")' | tmp/main --wakes

This took 39 s for 6.0 million boosts. If every busy town has weight 20500, it takes 6 s for 4.2 million.
Most of the cost is at the start, since a duration of 10s takes 26 s against 1 s. Without the grace, 10s
takes 3 s. The large office with boosts, a grace and weights like these still takes 1 s.

### For the owner to decide
- **Raising a town's weight can still cut its time,** when some town sleeps briefly.

      cores 2
      duration 60s
      guest batch vcpus 4 weight 50
        tasks 4: compute 5ms
      guest clerk weight 500
        tasks 1: compute 5ms, sleep 2ms
      guest desk weight 100
        tasks 1: compute 5ms, sleep 2ms

  | batch's weight | 1 | 50 | 100 | 200 | 100, with `boost 1ms` for desk |
  |-|-|-|-|-|-|
  | batch runs for | 80 s | 80 s | 60 s | 60 s | 48 s |
  | clerk runs for | 20 s | 20 s | 30 s | 30 s | 36 s |

  So batch loses a quarter of its time by doubling its weight. With that boost it also gets 80 s at weight
  50, and loses 40%. `sleep 1ms..3ms` gives about the same. A sleeper can lose too: I saw one go from 120 s
  to 96 s as its weight went from 200 to 300. It's rare: 14 of 12,000 offices lost over 5%.

  I don't count it as a bug, since it follows from the rules for choosing a town, and rule 5 promises
  nothing here. But an earlier ticket objected that weight "can backfire", and README.md doesn't say that
  it still can.
- **A town with no tasks can change the others' times.** Savings are limited by the lightest town's
  weight, as NOTES.md says, even if that town never runs. Adding `guest idle weight 1` moved some town's
  time by over 5% in 82 of those 12,000 offices, and by 20% at most.
