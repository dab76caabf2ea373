# vcredit

vcredit is for an office that hosts many towns' virtual machines on one server. You describe the
server and each town's work, and it simulates them. Its report shows how much time each town got, how
much it lost waiting for a core, and how much it wasted spinning on locks. So you can try a change of
weights or sizes before you make it.

The server is the *host*, and each town's virtual machine is a *guest*. Here and in the code, "town"
and "guest" mean the same. A guest's kernel runs its *tasks* on its virtual *processors*, and those
take *turns* on the host's *cores*. Guests pay for turns with credits, which the host awards by *weight*.

A processor's turn may end while it holds a lock, and then its siblings spin as they wait for that lock.
When one spins for too long, the host guesses which paused sibling is the holder, and *donates* the rest
of the spinner's turn to it.

## Running it

This builds the command, and simulates two towns on four cores, with and without donations.

    stet build -o vcredit
    ./vcredit --compare <<'END'
    cores 4
    duration 10s

    guest ashford vcpus 6 weight 300
      tasks 6: compute 100us..300us, lock ledger 30us

    guest carlow vcpus 2 weight 100
      tasks 2: compute 5ms, sleep 1ms
    END

It prints this report.

    4 cores for 10000.000 ms, 100.0% busy. Times are in ms.

    guest    weight  vcpus  share    charged    running     stolen    halted  rounds
    ashford     300      6  75.0%  30000.000  30000.000  30000.000     0.000  127982
    carlow      100      2  25.0%  10000.000  10000.000   8001.000  1999.000    1999

    guest       spun  wasted  stalled  exits  donations  hits
    ashford  560.972    1.9%    7.832  14040        371   315
    carlow     0.000    0.0%    0.000      0          0     0

    Without and with donated turns:

    guest    spun without  spun with  rounds without  rounds with  change
    ashford      8493.374    560.972           93497       127982  +36.9%
    carlow          0.000      0.000            1999         1999    0.0%

Ashford has three times Carlow's weight, and gets three times as much of the cores. Its six tasks share
one lock. Donations cut their spinning from 8.5 s to 0.6 s, so they get 37% more done, and that costs
Carlow nothing.

| Column | Meaning |
|-|-|
| share | The guest's part of all the cores' time |
| charged | The time that it paid credits for |
| running, stolen, halted | Its processors' time on a core, waiting for one, and with nothing to do |
| rounds | How often its tasks finished their steps, which is the work that got done |
| spun, wasted | The time that went on spinning, and its part of the running time |
| stalled | The spinning in which the lock's holder was paused, which is what donations can cure |
| exits | How often a processor spun for a whole window, so that the host was told |
| donations, hits | How often the host gave a sibling that turn, and how often the sibling held the lock |

To read the workload from a file, name it, as in `./vcredit examples/office.txt`.

| Option | What it does |
|-|-|
| `--compare` | Runs the workload with and without donations, and shows what they change |
| `--no-donations` | Leaves spinners to spin until their turns end |
| `--vcpus` | Adds a row for each processor |
| `--wakes` | Adds a table of how long woken processors waited |
| `--trace` | First lists each change in what a core is running |

The command exits with 1 for a mistake in the workload, with 2 for a wrong option or a file that can't be
read, and with 3 if output was lost.

## Writing a workload

A workload has the host's settings and at least one guest. This one uses every part of the format.

    cores 2           # required
    duration 5s       # required
    slice 10ms        # a processor's turn on a core
    spin-window 20us  # how long it spins before the host is told
    grace 1ms         # how long a turn is safe from boosts
    seed 1            # decides the lengths that are drawn from ranges

    guest ashford vcpus 4 weight 100 quantum 4ms boost 1ms
      tasks 4: compute 100us..300us, lock ledger 30us
      tasks 1: sleep 20ms, syscall 50us

A guest's line has its name, and then any of its four settings. `vcpus` is its number of processors,
`weight` decides its share of the credits, and `quantum` is a task's turn on a processor. `boost` lets a
processor that wakes interrupt another guest for that long. The optional values above are the defaults,
except that `vcpus` is 1, and there's no grace or boost unless you give one.

A `tasks` line gives the guest above it that many tasks, and a guest may have none. Each task repeats its
steps until the run ends. A step takes a fixed time, or one that's drawn from a range.

- `compute` works in user mode, and `syscall` in kernel mode.
- `lock NAME` works in kernel mode while holding one of its guest's spinlocks.
- `sleep` leaves the processor to another task, or halts it if there's none.

Weights, and the numbers of cores, of a guest's processors and of a line's tasks, go from 1 to 65536. A time
is a whole number of `us`, `ms` or `s`, from 1us to 1000000s, and neither a grace nor a boost can be longer
than the slice. A seed goes from 0 to 18446744073709551615. It's a mistake to give a setting or a guest's
name twice.

A `#` starts a comment only at the start of a line, or just after a space or a tab. Anywhere else it's
part of its word. So `ward#1` is a name, `book#1` and `book#2` are different locks, and `vcpus 2#two` is
refused as a bad number.

## How the host chooses

A free core goes to the heaviest waiting guest that has any credit. If none has, all guests are
awarded more, by weight, until one does. A turn is paid for when it starts, and the unused part is
refunded if the processor halts. A guest with no credit never goes ahead of one that has some, so a
light one that has slept spends its savings ahead of a heavy one that has used up its own.

For each guest, the host keeps a bit mask of candidates: the processors whose turns ran out or were
interrupted in kernel mode, and that haven't run since. A spinner's turn goes to the next one round the
mask, and the spinner doesn't become a candidate. If the mask is empty, the holder is running, and the
spinner carries on.

## Raising a weight can cut a town's time

Beside towns that sleep, a town can get less time with a higher weight. Weight also decides who goes
first, and that changes how the sleepers' work fits between the others' turns.

    cores 2
    duration 60s
    guest batch vcpus 4 weight 50
      tasks 4: compute 5ms
    guest clerk weight 500
      tasks 1: compute 5ms, sleep 2ms
    guest desk weight 100
      tasks 1: compute 5ms, sleep 2ms

Here batch runs for 80 s. With its weight doubled to 100, it runs for only 60 s.

The promise about weight compares twins within one run: of two towns with the same number of processors,
none of which ever halts, the heavier never runs for less time. It doesn't compare one town across two
runs. So before you change a weight, simulate the office both ways.

## Delays and boosts

A processor *wakes* when it's halted and gets a task, except at the run's very start or end. It's
*woken* until it's next put on a core, and that wait is its *delay*. A guest's line may give
`boost TIME`, of a slice at most, so that its woken processors needn't wait behind batch work.
In examples/counter.txt, a counter with a boost shares two cores with a payroll.

    cores 2
    duration 10s
    slice 30ms

    guest payroll vcpus 4
      tasks 4: compute 5ms

    guest counter weight 1000 boost 1ms
      tasks 1: sleep 2ms, compute 100us

`./vcredit examples/counter.txt --wakes` adds this table after the one on spinning.

    guest    wakes   mean    p99  longest  boosts  interrupted
    payroll      0      -      -        -       0         4729
    counter   4761  0.000  0.000    0.000    4729            0

The counter finishes 4,761 rounds, as it would alone. Without its boost it finishes 332, and its mean
delay is 27.930 ms.

| Column | Meaning |
|-|-|
| wakes | How often its processors woke. A delay that's unfinished at the run's end counts up to then |
| mean, longest | The mean delay, to the nearest microsecond with halves up, and the longest |
| p99 | The least delay that at least 99% of its delays don't exceed |
| boosts, interrupted | How often it was boosted, and how often a boost interrupted it |

Once the free cores are filled, a woken processor whose guest has a boost and any credit interrupts a
turn, if it can. That has to be a turn that isn't boosted, of a guest with no credit and no other turn
awaiting resumption. The host takes the lightest guest's, then the one with the most time left, then
the lowest core's. The woken processor gets that core for a turn of TIME, which is paid for, refunded,
donated and ended like any other, and stays boosted if it's donated.

The interrupted guest keeps the rest of its turn, which is refunded if the run ends first. Kept turns
resume on free cores before any new turn or award. `--trace` shows all this as `is interrupted`,
`is boosted` and `resumes`. Both runs of `--compare` use boosts.

## Grace

Boosts can chop batch work into scraps. With the setting `grace TIME`, of a slice at most, no turn is
interrupted until it has been on its core for TIME. The grace starts afresh when a kept turn resumes, but
not when a turn is donated. It never lengthens a turn, so with a whole slice nothing is interrupted.

The host passes over a turn that's in its grace, and tries the next in order. If there's none, the woken
processor stays woken, and the host looks again as a grace ends, once the free cores are filled.
`--wakes` shows what that costs. With `grace 3ms` added to examples/counter.txt, the table is

    guest    wakes   mean    p99  longest  boosts  interrupted
    payroll      0      -      -        -       0         4560
    counter   4560  0.093  1.300    1.300    4560            0

The host also passes over a turn that's *shielded*. *Twins* are guests with the same number of
processors, none of which has halted so far, and the heavier must never run for less time than the
lighter. While the lighter is in its grace, the heavier could be next in order. So its turn is shielded
unless it's far enough ahead to spare that turn, or the lighter has kept at least as much of one.
examples/twins.txt shows a shield, and NOTES.md has the exact rule.

## Speed

This simulates a minute of 100 towns, with 900 processors on 128 cores, with and without donations.

    examples/large-office.py | ./vcredit --compare

It takes about 0.3 s on four cores or 1 s on one (`STET_CORES=1`), and uses 3.7 MB of memory.
`examples/large-office.py 60s 1ms` gives its sleepers a boost, and that takes two or three times as long.
A grace adds about a tenth to that.

The simulation jumps from event to event, and runs each processor ahead to the next thing that a
sibling could see. A guest is *steady* if it has no task that sleeps, or has one that never sleeps for each
of its processors. Such guests can't affect the others' turns, so they're *detached* from the host and
simulated in parallel. The others run on one thread with the host. Under `--trace`, no guest is detached.

A longer slice doesn't slow a run, even with boosts. With a grace, an office of twins whose weights differ
slightly takes at most about three times as long as one with equal weights, for up to a few thousand towns.
test/speed.py times both kinds of run.

Two kinds of run are still slow. In one, a thousand processors spin on one lock and their turns end at
different times. On 1,024 cores, a simulated second of that takes about 2.5 s. The other has a grace and
tens of thousands of twins, since a turn is checked against each lighter twin before it's interrupted.
Simulating 30 ms of 65,536 towns on as many cores takes about 20 s, against 1 s with equal weights.

## What's proved, and what's only tested

A proof covers every run that finishes, with any workload, and with any options unless this says otherwise.

**Times add up.** It's proved that the results have every processor, and that its running, stolen and
halted times add up exactly to the run's duration. Each moment is booked to the state that it was spent
in, and no turn runs past its end. That tasks sleep and wake at the right times is only tested.

**A guest pays for just what it ran.** That's proved, and includes donated, boosted and interrupted turns.
It's also proved that a donated turn goes to a waiting sibling on the same core, ends when it would have,
and changes nothing for any other guest or core.

**The host guesses without reading locks.** It's proved that each guess is the next candidate, and that
the candidates follow from the processors' turns and modes alone. With donations on, it's also proved that
a paused holder is always a candidate, and that while there's one, the host will hear from a spinner within
a window. The compiler checks that the host's code can't call a guest's kernel. It's only tested that a
lock has one holder, and that moving a lock between siblings changes none of the host's choices.

**No core is shared, or idle while a processor waits.** That's proved for guests that aren't detached,
and so for all guests under `--trace`. That a detached guest gets the same results is only tested.

**Shares go by weight.** Take two guests with the same number of processors, and a task that never sleeps
for each. It's proved that the heavier runs for at least as long. That's only tested under `--trace`, and
for other guests that happen never to halt. It's also proved that a new turn on a free core goes to the
heaviest waiting guest with credit, that no guest is ever a whole turn in debt, and that a guest's savings
are cut to a limit whenever one of its processors wakes, is preempted or is interrupted. The exact limit,
the longest wait and the shares of busy guests are only tested, and so is the rule that spinning gains a
guest nothing.

**A boost comes as soon as it's allowed, and never during a grace.** It's proved that time never passes
while the host knows of a woken processor that it could boost, and that an interrupted turn has had its
whole grace. The orders in which guests are boosted, and turns are interrupted and resumed, are proved too,
and a turn resumes with just the time that it had left. It's only tested that the right processors count
as woken, that the earliest goes first, and that the right guests count as twins. So is the rule that a
guest's `boost` takes effect, for its length, after the free cores are filled.

**The rest is only tested.** That includes what the file and the options mean, the figures for rounds,
spinning and delays, and the printing of the report. It also includes the rules that a workload always
gives the same report, that a grace changes nothing without boosts, and that a guest with no tasks at the
end of the file changes nothing for the others. On generated workloads of up to 130 cores, the program has
to agree event for event with a plain model that steps through every microsecond.

The proofs rely on checks that are made as the program runs, such as that time never goes backward, no sum
overflows and each index is in range. A run that failed one would stop with a panic. That none does is only
tested, up to the largest numbers that a workload allows.

`stet prove --list-claims` lists the claims, and `stet test --scripts` runs the tests. Those of the
simulation's rules are in src/tests/, with a file for each subject. NOTES.md has the rules that must always
hold, and the details that this page leaves out.
