#!/bin/sh
# Runs the built program on the largest numbers that a workload can have, and on a large office, and
# checks the books in what it prints.
set -eu

# Takes a workload and its number of processors. Each one's times have to add up to its lifetime,
# and each guest has to be charged what its processors ran. There's always work for every core, so
# none may be idle for a microsecond.
check_books() {
  "$PROGRAM" --vcpus "$1" > report
  python3 - "$2" <<'PYTHON'
import collections, sys

heading, guests, _, processors = open("report").read().replace(".", "").split("\n\n")
rows = [line.split() for line in processors.splitlines()[1:]]
assert len(rows) == int(sys.argv[1])
ran = collections.Counter()
for guest, _, running, stolen, halted, lifetime, spun in rows:
    assert int(running) + int(stolen) + int(halted) == int(lifetime) == int(rows[0][5])
    assert int(spun) <= int(running)
    ran[guest] += int(running)
assert ran == {row[0]: int(row[4]) for row in map(str.split, guests.splitlines()[1:])}
assert sum(ran.values()) == int(heading.replace(",", "").split()[0]) * int(rows[0][5])
PYTHON
}

cat > limits <<'WORKLOAD'
cores 65536
duration 1000000s
slice 999999s
spin-window 400000s
seed 18446744073709551615
guest heavy vcpus 65536 weight 65536 quantum 1000000s
  tasks 65536: lock ledger 1000000s
guest light vcpus 65536 weight 1 quantum 1000000s
  tasks 65536: compute 1us..1000000s, sleep 1000000s
WORKLOAD
check_books limits 131072

# Checks the books, and that there were at least this many boosts, each with its interruption.
check_boosts() {
  check_books "$1" "$2"
  "$PROGRAM" --wakes "$1" | awk -v least="$3" '
    is_row { boosts += $6; interruptions += $7 }
    $2 == "wakes" { is_row = 1 }
    END { exit !(boosts >= least && boosts == interruptions) }'
}

# Every core is interrupted in the same microsecond.
{
  printf 'cores 65536\nduration 1000000s\nslice 400000s\n'
  seq 65536 | awk '{ print "guest town" $1 " weight 1\ntasks 1: compute 1000000s" }'
  echo 'guest counter vcpus 65536 weight 65536 boost 400000s'
  echo 'tasks 65536: sleep 500000s, compute 1us..1000000s'
} > boosted-limits
check_boosts boosted-limits 131072 65536

# With a grace, every core is passed over first, and then all the graces end together.
echo 'grace 200000s' >> boosted-limits
check_boosts boosted-limits 131072 65536

"$(dirname "$0")/../examples/large-office.py" 60s 3ms > boosted-office
check_boosts boosted-office 900 200000

echo 'grace 1ms' >> boosted-office
check_boosts boosted-office 900 200000

# With weights that differ a little, its busy towns are twins.
awk '$1 == "guest" { $6 += NR % 7 } { print }' boosted-office > twin-office
check_boosts twin-office 900 200000

{
  echo 'cores 128'
  echo 'duration 5s'
  for town in $(seq 200); do
    echo "guest town$town vcpus 16 weight $((100 + town))"
    echo 'tasks 16: compute 100us..300us, lock ledger 20us..40us, syscall 10us..30us'
    echo 'tasks 4: sleep 1ms..5ms, compute 100us'
  done
} > office
check_books office 3200

# A second run prints the same report.
"$PROGRAM" --vcpus office | cmp - report
