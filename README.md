# vcredit

Simulates a server whose cores are shared by many towns' virtual machines. The host awards time as
credits, and each guest's kernel schedules its own tasks. When a virtual processor spins on a lock
for too long, the host guesses which paused sibling holds it, and gives that one the rest of the
turn. The report shows stolen time and wasted spinning.

    stet build -o vcredit
    ./vcredit examples/office.txt --compare

prints

    6 cores for 10000.000 ms, 100.0% busy. Times are in ms.

    guest       weight  vcpus  share    charged    running     stolen     halted  rounds
    ashford        300      8  49.1%  29437.078  29437.078  50562.922      0.000  125411
    brookfield     200      6  32.7%  19624.628  19624.628  40375.372      0.000   47151
    carlow         100      2  16.3%   9809.666   9809.666  10190.334      0.000    1961
    dunmore        100      2   1.9%   1128.628   1128.628   1451.871  17419.501     545

    guest          spun  wasted  stalled  exits  donations  hits
    ashford     558.372    1.9%    7.577  13837        408   353
    brookfield   53.272    0.3%    3.527   1752        414   154
    carlow        0.000    0.0%    0.000      0          0     0
    dunmore       0.084    0.0%    0.000      3          0     0

    Without and with donated turns:

    guest       spun without  spun with  rounds without  rounds with  change
    ashford        11608.030    558.372           77473       125411  +61.9%
    brookfield      3674.125     53.272           38408        47151  +22.8%
    carlow             0.000      0.000            1961         1961    0.0%
    dunmore            0.084      0.084             545          545    0.0%

| Column | Meaning |
|-|-|
| share | The guest's part of all the cores' time |
| charged | The time that it paid credits for |
| running, stolen, halted | Its processors' time on a core, waiting for one, and with nothing to do |
| rounds | How often its tasks finished their steps, which is the work that got done |
| spun, wasted | The time that went on spinning, and its part of the running time |
| stalled | The spinning in which the lock's holder was paused, which is what donations can cure |
| exits | How often a processor spun for a whole window, so that the host was told |
| donations, hits | How often the host gave a sibling that turn, and how often the sibling held the lock |

`--vcpus` adds a row for each processor, `--trace` lists each change on a core, and `--no-donations`
leaves spinners to spin. With no file, it reads standard input. It exits with 1 for a mistake in the
workload, with 2 for a wrong option or a file that can't be read, and with 3 if output was lost.

## Workloads

    cores 2           # required
    duration 5s       # required
    slice 10ms        # a processor's turn on a core
    spin-window 20us  # how long it spins before the host is told
    seed 1

    guest ashford vcpus 4 weight 100 quantum 4ms
      tasks 4: compute 100us..300us, lock ledger 30us
      tasks 1: sleep 20ms, syscall 50us

The optional values above are the defaults, except that `vcpus` is 1. `quantum` is a task's turn on
a processor. Times are whole numbers of `us`, `ms` or `s`, and a step's may be a range to draw from.
Each task repeats its steps until the run ends:

- `compute` works in user mode, and `syscall` in kernel mode.
- `lock NAME` works in kernel mode while holding one of its guest's spinlocks.
- `sleep` leaves the processor to another task, or halts it if there's none.

## How the host chooses

A free core goes to the waiting guest with the most credit for its weight. If that one has none, all
guests are awarded more, by weight. A turn is paid for when it starts, and the unused part is
refunded if the processor halts.

For each guest, the host keeps a bit mask of candidates: the processors whose turns ran out in kernel
mode, and that haven't run since. A spinner's turn goes to the next one round the mask, and the
spinner doesn't become a candidate. If the mask is empty, the holder is running, and the spinner
carries on.

## Speed

    examples/large-office.py | ./vcredit --compare

simulates a minute of 100 towns, with 900 processors on 128 cores, both ways. It takes about 0.3 s on
four cores or 1 s on one (`STET_CORES=1`), and 3.3 MB, of which 1.9 MB is the program's own file.

The simulation jumps from event to event, and runs each processor ahead to the next thing that a
sibling could see. A guest whose processors never halt can't affect the others' turns, so such guests
are simulated in parallel. Those that halt run on one thread with the host, as all do under `--trace`.

## What's proved, and what's tested

Proved, for every run that finishes:

- In a simulation's results, each processor's running, waiting and halted times add up exactly to
  the run's duration, and each guest is charged exactly its processors' running time, donated turns
  included. That the host's account took that same amount is checked at the end of every run. That
  each moment goes to the right one of the three, and into the right cell of the printed report, is
  only tested.
- When the host donates a turn, it goes to a waiting candidate of the same guest, on the same core,
  and ends when it would have, at no further charge. Asked about a spinner, the host declines only if
  that guest has no candidate. That it's asked at the right moments is only tested.
- A mask gives its next member in turn, and overlooks none.
- The workload reader's own indexes and conversions are in range, whatever the file holds.

Checked by the compiler (package.stet): the host's code can't call a guest's kernel, locks or tasks,
and the code that donates a turn can't call the code that keeps credits. Only src/vm.stet calls both
sides. That it tells the host nothing about locks is tested, by moving a lock between two siblings and
getting the same guess.

Only tested:

- Everything else in the simulation. On generated workloads it has to agree, event for event, with a
  plain model that steps through every microsecond. The model also checks that no core is idle while
  a processor waits, that a lock has one holder, and that a paused holder is always a candidate.
- Running guests in parallel, or both ways at once for `--compare`, gives the same results. The large
  office's output is pinned to the byte, on one thread and on several.
- Busy guests get their shares by weight, and gain nothing by spinning or halting. What an idle
  guest can save up is limited.
- The largest numbers that a workload allows, and that two runs print the same report.
