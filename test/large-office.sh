#!/bin/sh
# The large office's output has to stay the same to the byte, on any number of threads. The
# checksums come from the untuned program, which handled every event in one queue on one thread.
set -eu

# Takes the expected checksum and size, a duration, and then options.
check() {
  expected=$1
  "$(dirname "$0")/../examples/large-office.py" "$2" > office
  shift 2
  "$PROGRAM" office "$@" > output
  [ "$(cksum < output)" = "$expected" ] || { echo "the output of $* has changed"; exit 1; }
}

check '4265139023 82783' 60s --compare --vcpus
check '1207551405 2738677' 2s --trace
check '3339290449 2568909' 2s --trace --no-donations --compare

export STET_CORES=1
check '4265139023 82783' 60s --compare --vcpus
