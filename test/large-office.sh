#!/bin/sh
# The large office's output has to stay the same to the byte, on any number of threads. The
# checksums come from an untuned program, which handled every event in one queue on one thread, and
# chose each turn's guest by a scan.
set -eu

# Takes the expected checksum and size, a duration, and then options.
check() {
  expected=$1
  "$(dirname "$0")/../examples/large-office.py" "$2" > office
  shift 2
  "$PROGRAM" office "$@" > output
  [ "$(cksum < output)" = "$expected" ] || { echo "the output of $* has changed"; exit 1; }
}

check '179575958 82783' 60s --compare --vcpus
check '1532342114 2735530' 2s --trace
check '3433801191 2566869' 2s --trace --no-donations --compare

export STET_CORES=1
check '179575958 82783' 60s --compare --vcpus
