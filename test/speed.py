#!/usr/bin/env python3
"""Checks that a setting which adds no work doesn't make a run much slower.

Each run is compared with a similar one on the same machine. They're measured in processor time on
one thread, so that other programs matter little.
"""
import os
import resource
import subprocess
import sys

# A run may take this many times as long as its baseline, and this many seconds more.
FACTOR, SLACK = 5, 0.5


def run(workload):
    """Returns the seconds that the workload took, and its report."""
    before = resource.getrusage(resource.RUSAGE_CHILDREN).ru_utime
    report = subprocess.check_output(
        [os.environ["PROGRAM"], "--wakes"],
        input=workload.encode(),
        env={**os.environ, "STET_CORES": "1"},
    )
    return resource.getrusage(resource.RUSAGE_CHILDREN).ru_utime - before, report


def check_speed(name, workload, baseline):
    (usual, _), (took, report) = run(baseline), run(workload)
    if took > FACTOR * usual + SLACK:
        sys.exit(f"{name} took {took:.1f} s, against {usual:.1f} s")
    return report


def payroll(duration, slice, steps):
    return f"""
        cores 2
        duration {duration}
        slice {slice}
        guest payroll vcpus 4
          tasks 4: {steps}
        guest counter weight 1000 boost 1ms
          tasks 1: sleep 200us, compute 10us
    """


for duration, slice, steps in [
    ("10s", "1s", "compute 10us, syscall 2us"),
    ("300s", "100ms", "compute 5us..15us, syscall 1us..3us"),
]:
    check_speed(f"slice {slice}", payroll(duration, slice, steps), payroll(duration, "1ms", steps))
