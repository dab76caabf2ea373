#!/usr/bin/env python3
"""Checks that a setting which adds no work doesn't make a run much slower.

Each run is compared with a similar one on the same machine. They're measured in processor time on
one thread, so that other programs matter little.
"""
import hashlib
import os
import random
import resource
import subprocess
import sys

# A run may take this many times as long as its baseline, and this many seconds more.
FACTOR, SLACK = 5, 0.5


def run(workload):
    """Returns the seconds that the workload took, and its report."""
    before = resource.getrusage(resource.RUSAGE_CHILDREN).ru_utime
    report = subprocess.check_output(
        [os.environ["PROGRAM"], "--wakes"],
        input=workload.encode(),
        env={**os.environ, "STET_CORES": "1"},
    )
    return resource.getrusage(resource.RUSAGE_CHILDREN).ru_utime - before, report


def check_speed(name, workload, baseline):
    (usual, _), (took, report) = run(baseline), run(workload)
    if took > FACTOR * usual + SLACK:
        sys.exit(f"{name} took {took:.1f} s, against {usual:.1f} s")
    return report


def payroll(duration, slice, steps):
    return f"""
        cores 2
        duration {duration}
        slice {slice}
        guest payroll vcpus 4
          tasks 4: {steps}
        guest counter weight 1000 boost 1ms
          tasks 1: sleep 200us, compute 10us
    """


for duration, slice, steps in [
    ("10s", "1s", "compute 10us, syscall 2us"),
    ("300s", "100ms", "compute 5us..15us, syscall 1us..3us"),
]:
    check_speed(f"slice {slice}", payroll(duration, slice, steps), payroll(duration, "1ms", steps))


def office(cores, duration, grace, vcpus, counter, every, weights):
    """Every so many towns there's a counter. The others are busy, and have these weights."""
    lines = [f"cores {cores}", f"duration {duration}", f"grace {grace}"]
    for town, weight in enumerate(weights):
        busy = f"vcpus {vcpus} weight {weight}\ntasks {vcpus}: compute 5ms"
        lines.append(f"guest t{town} {busy if town % every else counter}")
    return "\n".join(lines)


def check_twins(shape, weights):
    """Compares an office with the one in which all the busy towns have their middle weight."""
    equal = [sorted(weights)[len(weights) // 2]] * len(weights)
    name = f"the office {shape} with weights {list(weights[:5])}..."
    return check_speed(name, office(*shape, weights), office(*shape, equal))


HURRIED = "vcpus 4 weight 20000 boost 1ms\ntasks 16: sleep 200us..600us, compute 20us"
CALM = "vcpus 4 weight 1000 boost 1ms\ntasks 4: sleep 2ms..8ms, compute 100us"

# The digests come from a program that checked every shield afresh for each boost.
for shape, weights, digest in [
    ((128, "3s", "1ms", 4, HURRIED, 10), range(20000, 21000, 10), "4677ffeeedd53a72"),
    ((128, "10s", "1ms", 4, HURRIED, 10), range(20000, 21000, 10), "9d6a2a37f6bafc2a"),
    ((1024, "10s", "1ms", 4, CALM, 4), range(1000, 1800), "7802e88b31d155d7"),
]:
    report = check_twins(shape, weights)
    assert hashlib.sha256(report).hexdigest().startswith(digest), f"the report of {shape} has changed"

# Weights may be close in many ways: all different, in a few classes, or equal but for one town.
draw = random.Random(1)
for spread in [
    lambda town: town,
    lambda town: draw.randrange(1000),
    lambda town: draw.randrange(3),
    lambda town: int(town != 1),
    lambda town: int(town == 1),
] * 3:
    towns, vcpus = draw.randint(100, 600), draw.choice([1, 2, 4, 8])
    cores, grace = towns * vcpus // draw.randint(2, 4), draw.choice(["20us", "300us", "1ms", "4ms"])
    lightest = draw.choice([5000, 20000, 60000])
    shape = (cores, "500ms", grace, vcpus, HURRIED, draw.randint(5, 20))
    check_twins(shape, [lightest + spread(town) for town in range(towns)])
