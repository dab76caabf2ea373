# vcredit

Simulates a server whose cores are shared by many towns' virtual machines. The host awards time as
credits, and each guest's kernel schedules its own tasks. When a virtual processor spins on a lock
for too long, the host guesses which paused sibling holds it, and gives that one the rest of the
turn. The report shows stolen time and wasted spinning.

    stet build -o vcredit
    ./vcredit examples/office.txt --compare

prints

    6 cores for 10000.000 ms, 100.0% busy. Times are in ms.

    guest       weight  vcpus  share    charged    running     stolen     halted  rounds
    ashford        300      8  49.1%  29443.179  29443.179  50556.821      0.000  125433
    brookfield     200      6  32.7%  19631.349  19631.349  40368.651      0.000   47047
    carlow         100      2  16.4%   9812.014   9812.014  10187.986      0.000    1962
    dunmore        100      2   1.9%   1113.458   1113.458   1837.273  17049.269     537

    guest          spun  wasted  stalled  exits  donations  hits
    ashford     557.883    1.9%    7.754  13760        420   364
    brookfield   51.544    0.3%    4.463   1729        478   197
    carlow        0.000    0.0%    0.000      0          0     0
    dunmore       0.000    0.0%    0.000      0          0     0

    Without and with donated turns:

    guest       spun without  spun with  rounds without  rounds with  change
    ashford        11043.928    557.883           79959       125433  +56.9%
    brookfield      3516.126     51.544           38790        47047  +21.3%
    carlow             0.000      0.000            1962         1962    0.0%
    dunmore            0.000      0.000             537          537    0.0%

| Column | Meaning |
|-|-|
| share | The guest's part of all the cores' time |
| charged | The time that it paid credits for |
| running, stolen, halted | Its processors' time on a core, waiting for one, and with nothing to do |
| rounds | How often its tasks finished their steps, which is the work that got done |
| spun, wasted | The time that went on spinning, and its part of the running time |
| stalled | The spinning in which the lock's holder was paused, which is what donations can cure |
| exits | How often a processor spun for a whole window, so that the host was told |
| donations, hits | How often the host gave a sibling that turn, and how often the sibling held the lock |

`--vcpus` adds a row for each processor, `--wakes` adds a table of delays, `--trace` lists each change
on a core, and `--no-donations` leaves spinners to spin. With no file, it reads standard input. It exits
with 1 for a mistake in the workload, with 2 for a wrong option or a file that can't be read, and with
3 if output was lost.

## Workloads

    cores 2           # required
    duration 5s       # required
    slice 10ms        # a processor's turn on a core
    spin-window 20us  # how long it spins before the host is told
    grace 1ms         # how long a turn is safe from boosts
    seed 1

    guest ashford vcpus 4 weight 100 quantum 4ms
      tasks 4: compute 100us..300us, lock ledger 30us
      tasks 1: sleep 20ms, syscall 50us

The optional values above are the defaults, except that `vcpus` is 1 and there's no grace. `quantum`
is a task's turn on a processor. Times are whole numbers of `us`, `ms` or `s`, and a step's may be a
range to draw from. Each task repeats its steps until the run ends:

- `compute` works in user mode, and `syscall` in kernel mode.
- `lock NAME` works in kernel mode while holding one of its guest's spinlocks.
- `sleep` leaves the processor to another task, or halts it if there's none.

A `#` starts a comment only at the start of a line, or just after a space or a tab. Anywhere else it's
part of its word. So `ward#1` is a name, `book#1` and `book#2` are different locks, and `vcpus 2#two` is
refused as a bad number.

## How the host chooses

A free core goes to the heaviest waiting guest that has any credit. If none has, all guests are
awarded more, by weight, until one does. A turn is paid for when it starts, and the unused part is
refunded if the processor halts. A guest with no credit never goes ahead of one that has some, so a
light one that has slept spends its savings ahead of a heavy one that has used up its own.

For each guest, the host keeps a bit mask of candidates: the processors whose turns ran out or were
interrupted in kernel mode, and that haven't run since. A spinner's turn goes to the next one round the
mask, and the spinner doesn't become a candidate. If the mask is empty, the holder is running, and the
spinner carries on.

## Raising a weight can cut a town's time

Beside towns that sleep, a town can get less time with a higher weight. Weight also decides who goes
first, and that changes how the sleepers' work fits between the others' turns.

    cores 2
    duration 60s
    guest batch vcpus 4 weight 50
      tasks 4: compute 5ms
    guest clerk weight 500
      tasks 1: compute 5ms, sleep 2ms
    guest desk weight 100
      tasks 1: compute 5ms, sleep 2ms

Here batch runs for 80 s. With its weight doubled to 100, it runs for only 60 s.

The promise about weight compares twins within one run: of two towns with the same number of processors,
none of which ever halts, the heavier never runs for less time. It doesn't compare one town across two
runs. So before you change a weight, simulate the office both ways.

## Delays and boosts

A processor *wakes* when it's halted and gets a task, except at the run's very start or end. It's
*woken* until it's next put on a core, and that wait is its *delay*. A guest's line may give
`boost TIME`, of a slice at most, so that its woken processors needn't wait behind batch work:

    guest counter weight 1000 boost 1ms
      tasks 1: sleep 2ms, compute 100us

In examples/counter.txt, that guest shares two cores with a payroll.

    ./vcredit examples/counter.txt --wakes

adds this after the table on spinning:

    guest    wakes   mean    p99  longest  boosts  interrupted
    payroll      0      -      -        -       0         4729
    counter   4761  0.000  0.000    0.000    4729            0

The counter finishes 4,761 rounds, as it would alone. Without its boost it finishes 332, and its mean
delay is 27.930 ms.

| Column | Meaning |
|-|-|
| wakes | How often its processors woke. A delay that's unfinished at the run's end counts up to then |
| mean, longest | The mean delay, to the nearest microsecond with halves up, and the longest |
| p99 | The least delay that at least 99% of its delays don't exceed |
| boosts, interrupted | How often it was boosted, and how often a boost interrupted it |

Once the free cores are filled, a woken processor whose guest has a boost and any credit interrupts a
turn, if it can. That has to be a turn that isn't boosted, of a guest with no credit and no other turn
awaiting resumption. The host takes the lightest guest's, then the one with the most time left, then
the lowest core's. The woken processor gets that core for a turn of TIME, which is paid for, refunded,
donated and ended like any other, and stays boosted if it's donated.

The interrupted guest keeps the rest of its turn, which is refunded if the run ends first. Kept turns
resume on free cores before any new turn or award. `--trace` shows all this as `is interrupted`,
`is boosted` and `resumes`. Both runs of `--compare` use boosts.

## Grace

Boosts can chop batch work into scraps. With the setting `grace TIME`, of a slice at most, no turn is
interrupted until it has been on its core for TIME. The grace starts afresh when a kept turn resumes, but
not when a turn is donated. It never lengthens a turn, so with a whole slice nothing is interrupted.

The host passes over a turn that's in its grace, and tries the next in order. If there's none, the woken
processor stays woken, and the host looks again as a grace ends, once the free cores are filled.
`--wakes` shows what that costs. With `grace 3ms` added to examples/counter.txt, the table is

    guest    wakes   mean    p99  longest  boosts  interrupted
    payroll      0      -      -        -       0         4560
    counter   4560  0.093  1.300    1.300    4560            0

The host also passes over a turn that's *shielded*. *Twins* are guests with the same number of
processors, none of which has halted so far, and the heavier must never run for less time than the
lighter. While the lighter is in its grace, the heavier could be next in order. So its turn is shielded
unless it's far enough ahead to spare that turn, or the lighter has kept at least as much of one.
examples/twins.txt shows a shield, and NOTES.md has the exact rule.

## Speed

    examples/large-office.py | ./vcredit --compare

simulates a minute of 100 towns, with 900 processors on 128 cores, both ways. It takes about 0.3 s on
four cores or 1 s on one (`STET_CORES=1`), and 3.7 MB, of which about 2 MB is the program's own file.
`examples/large-office.py 60s 1ms` gives its sleepers a boost, and that takes two or three times as long.
A grace adds about a tenth to that.

The simulation jumps from event to event, and runs each processor ahead to the next thing that a
sibling could see. A guest whose processors never halt can't affect the others' turns, so such guests
are simulated in parallel. Those that halt run on one thread with the host, as all do under `--trace`.

A longer slice doesn't slow a run, even with boosts. With a grace, an office of twins whose weights differ
slightly takes at most about three times as long as one with equal weights, for up to a few thousand towns.
test/speed.py times both kinds of run.

It's much slower if a thousand processors spin on one lock and their turns end at different times.
On 1,024 cores, a simulated second of that takes about 2.5 s. A grace is also slow with tens of thousands
of twins, since a turn is checked against each lighter twin before it's interrupted. 30 ms of 65,536 towns
on as many cores takes about 20 s, against 1 s with equal weights.

## What's proved, and what's tested

The proofs are about every run that finishes, with or without boosts or a grace, and with any options
unless they say otherwise. The numbers are the rules' in NOTES.md.

A *steady* guest has a task that never sleeps for each of its processors, or has no task that sleeps.
Steady guests run in parallel, *apart* from the host, except under `--trace`. The others run *with* it.

That the file and the options mean what this page says, and that each number is printed in its cell, is
only tested.

1. **Times add up.** Proved: the results have every guest and every processor, and each processor's
   running, waiting and halted times add up exactly to the run's duration. After every event, its
   timesheet says running just when its kernel has it on a core, and halted just when it has no task.
   The time up to each event is booked to the state that it was spent in. No turn is overrun. Only
   tested: that tasks sleep and wake at the right times.
2. **A town pays for what it ran.** Proved: what the host takes from a guest's credit account, less
   refunds, is exactly that guest's running time, including donated, boosted and interrupted turns. A
   donated turn goes to a waiting sibling, on the same core, and ends when it would have. It changes
   nobody's credits, no other guest and no other core.
3. **The host doesn't read locks.** Proved: each guess is the next member of the guest's candidate
   mask. A processor joins the mask just when its turn runs out or is interrupted in kernel mode, and
   leaves when it runs. That mode is the same for a holder, a spinner and a system call. The compiler
   checks that the host's code can't call a kernel (package.stet), and that only the function that
   scores a guess asks a kernel for a lock's holder (src/main.stet). Only tested: that moving a lock
   between siblings leaves every event the same, with its time.
4. **No core is shared, or idle while a processor waits.** Proved: time never passes while the host
   has a free core and counts a waiting processor. For a guest that runs with the host, that count is
   right, each running processor has a core to itself, and each core that the host has given it has
   one of its processors. That covers all guests under `--trace`. For a steady guest that runs apart,
   those three are only tested, by getting the same results both ways.
5. **Shares go by weight.** Proved, without `--trace`: of two guests with the same number of
   processors, and a task that never sleeps for each of them, the heavier runs for at least as long,
   whatever the duration and the other guests. Only tested: the same under `--trace`, and for guests
   that have fewer such tasks but happen never to halt.

   Proved, with any options: a new turn on a free core goes to the heaviest waiting guest that has
   credit, with ties broken as NOTES.md says, and costs a slice. Awards are made only when no waiting
   guest has credit, and only until one has. No guest is ever a whole turn in debt. Whenever one of its
   processors wakes, is preempted or is interrupted, its savings are cut to a limit. That limit buys a
   whole number of turns, and no more than the number of cores times the number of guests that have
   tasks. Only tested: the exact number, which guests are counted, the longest wait that NOTES.md gives,
   the shares when all guests are busy, and that spinning gains a guest nothing.
6. **No paused holder is overlooked.** Proved, when donations are on: a processor that's paused partway
   through holding a lock is a candidate, and a task never leaves its processor with a lock.
   Candidates are tried in turn, and the host declines only if there are none. A spinner's exits are
   skipped only while there's no candidate, and once there is one, its next exit is set within a
   window. Only tested: that a lock has one holder, and the counts of exits, hits and spinning time.
7. **The same workload gives the same report.** Only tested. The large office's output is pinned to
   the byte, on one thread and on several.
8. **A boost happens as soon as it's allowed.** Proved: time never passes while the host knows of a woken
   processor whose guest has a boost and credit, and some turn could be interrupted. So no end of a grace
   or a shield is missed. Guests are boosted, and turns are interrupted and resumed, in the orders given
   above and in NOTES.md. A turn resumes with just the time that it had left, before any new turn or award.

   Only tested:
   - A guest's `boost` takes effect, lasts for its TIME, and comes after the free cores are filled.
   - The right processors count as woken, the earliest goes first, and a steady guest has none.
   - Only twins are shielded. Guests aren't taken for twins if their sizes differ, or if either has had a
     processor halted.
   - The table of delays is right.
9. **No turn is interrupted in its grace.** Proved: an interrupted turn has been on its core for the whole
   grace since it started or last resumed. A donation doesn't restart the grace.
10. **A grace changes nothing without boosts.** Only tested.
11. **A town with no tasks changes nothing for the others,** if it's added at the end. Only tested.
12. **A `#` inside a word never hides the rest of its line.** Only tested.

Also proved:

- A steady guest's processor never halts once it has a task.
- Events keep their times, their cores and their order, for all the numbers that a workload allows.
- A search for the next candidate, event or waiting guest finds the one that's next.
- Reading a workload never takes one of the reader's own indexes or conversions out of range, whatever
  the file holds.

Checked as it runs: time never goes backward, no sum overflows, indexes are in range, a guest that's
given a turn has a processor waiting, no boost is longer than the slice, and an interrupted turn has
time left and is one that its guest is running. The proofs rely on those checks, and a run that broke
one would stop with a panic. That none does is only tested, up to the largest numbers that a workload
allows.

The rest of the simulation is only tested. On generated workloads, with up to 130 cores, with and
without boosts and graces, it has to agree event for event with a plain model that steps through every
microsecond. Running guests in parallel, or both ways at once for `--compare`, has to give the same
results.

`stet prove --list-claims` lists the claims. The invariants behind them are in src/proofs/.
