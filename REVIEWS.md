# Reviews

## 2027-01-08, at c12f24b

I found no wrong answer and no panic. Two kinds of workload take minutes where seconds would do.

### What I tried
- 8,000 random workloads with locks, sleeps, boosts, graces and twins, and times from 1us to 1,000,000s.
  Each gave the same report alone, with `--compare` and with `--trace`. A separate script replayed each
  trace, and checked running times, turns' lengths, donations, graces, twins and busy towns' waits.
- 7,200 random offices of busy towns, for 200 s each. Every town's share was right to 0.001 of a core.
- The largest counts and times, and files of 200,000 towns, task lines or locks.
- A byte order mark, CRLF, names in other scripts or like keywords, lines cut short, settings given twice,
  the edges of `grace`, a link, a folder, a full disk, and the report piped back in.
- README.md's three examples, which match.

### Bugs
**1. With boosts, a longer slice makes the same work far slower.** Run this with `--wakes`:

    cores 2
    duration 300s
    slice 100ms
    guest payroll vcpus 4
      tasks 4: compute 5us..15us, syscall 1us..3us
    guest counter weight 1000 boost 1ms
      tasks 1: sleep 200us, compute 10us

It should take a few seconds, as it does with `slice 1ms`. Each slice below gives 1.4 million boosts and
48.8 million of the payroll's rounds, so there's no more to simulate. It took 104 s.

| slice | 1ms | 10ms (the default) | 30ms | 100ms | 100ms, with no boost |
|-|-|-|-|-|-|
| took | 2.3 s | 12 s | 33 s | 104 s | 0.6 s |

With `slice 1s`, a duration of just 10s took 28 s, and I stopped one of 60s after 130 s. README.md's
section on speed doesn't warn of this.

**2. A grace makes an office of many twins 30 times slower.**

    python3 -c 'print("cores 1024\nduration 10s\ngrace 1ms")
    for i in range(800): print(f"guest t{i} vcpus 4 weight", f"{1000+i}\ntasks 4: compute 5ms" if i % 4
      else "1000 boost 1ms\ntasks 4: sleep 2ms..8ms, compute 100us")' | tmp/main --wakes

It should take a few seconds. It takes 3 s without the grace, and 4 s with the grace if every busy town
has weight 1400, and both of those have more boosts. It took 101 s. With 3,200 towns on 4,096 cores, 1s
takes 4 s without the grace, and I stopped it after 130 s with it. README.md admits to this case, and it
needs hundreds of towns of one size with different weights. With 100 towns, the grace only doubles the time.

### For the owner to decide
- **A shield can delay a boost that would have done no harm** (NOTES.md's open question). In
  examples/twins.txt, change the phone's `compute 4ms` to `compute 100us`. The ticket's rule 3 would boost
  it at once, and the heavy town would still lead by 9.9 ms to 9. The phone waits for 2 ms.
- **Thousands of spinners on one lock are slow,** as README.md says. On 8,192 cores, 9,000 processors that
  share a lock, beside 1,000 that sleep, took 11 s for a simulated second.
- **A `#` inside a name starts a comment, with no warning.** `guest ward#1 vcpus 2 weight 300` is run as
  `ward`, with one processor and weight 100.
