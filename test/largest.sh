#!/bin/sh
# Runs the built program on the largest numbers that a workload can have, and on a large office, and
# checks the books in what it prints.
set -eu

# Takes a workload and its number of processors. Each one's times have to add up to its lifetime,
# and each guest has to be charged what its processors ran. There's always work for every core, so
# none may be idle for a microsecond.
check_books() {
  "$PROGRAM" --vcpus "$1" > report
  python3 - "$2" <<'PYTHON'
import collections, sys

heading, guests, _, processors = open("report").read().replace(".", "").split("\n\n")
rows = [line.split() for line in processors.splitlines()[1:]]
assert len(rows) == int(sys.argv[1])
ran = collections.Counter()
for guest, _, running, stolen, halted, lifetime, spun in rows:
    assert int(running) + int(stolen) + int(halted) == int(lifetime) == int(rows[0][5])
    assert int(spun) <= int(running)
    ran[guest] += int(running)
assert ran == {row[0]: int(row[4]) for row in map(str.split, guests.splitlines()[1:])}
assert sum(ran.values()) == int(heading.replace(",", "").split()[0]) * int(rows[0][5])
PYTHON
}

cat > limits <<'WORKLOAD'
cores 65536
duration 1000000s
slice 999999s
spin-window 400000s
seed 18446744073709551615
guest heavy vcpus 65536 weight 65536 quantum 1000000s
  tasks 65536: lock ledger 1000000s
guest light vcpus 65536 weight 1 quantum 1000000s
  tasks 65536: compute 1us..1000000s, sleep 1000000s
WORKLOAD
check_books limits 131072

{
  echo 'cores 128'
  echo 'duration 5s'
  for town in $(seq 200); do
    echo "guest town$town vcpus 16 weight $((100 + town))"
    echo 'tasks 16: compute 100us..300us, lock ledger 20us..40us, syscall 10us..30us'
    echo 'tasks 4: sleep 1ms..5ms, compute 100us'
  done
} > office
check_books office 3200

# A second run prints the same report.
"$PROGRAM" --vcpus office | cmp - report
