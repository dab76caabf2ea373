#!/usr/bin/env python3
"""Prints the workload that vcredit is tuned on: 100 towns, with 900 processors, on 128 cores.

usage: large-office.py [DURATION [BOOST]], where BOOST is given to the towns that sleep.
"""
import sys

KINDS = [
    ["compute 100us..300us, lock ledger 20us..40us"],
    [
        "compute 200us..600us, syscall 50us..150us, lock permits 30us..80us",
        "compute 100us..400us, lock inspections 20us..60us, syscall 40us",
    ],
    ["compute 5ms"],
    ["sleep 20ms..80ms, compute 1ms..3ms, lock catalog 50us"],
]

# There's a town of each kind for each of these numbers of processors.
SIZES = [2, 4, 8, 2, 16, 4, 6, 8, 2, 12, 4, 8, 64, 2, 4, 16, 6, 8, 3, 4, 12, 2, 8, 4, 16]

print("cores 128")
print("duration", sys.argv[1] if len(sys.argv) > 1 else "60s")
for town in range(100):
    vcpus, programs = SIZES[town // 4], KINDS[town % 4]
    tasks = vcpus * (1 + town % 3)
    boost = f" boost {sys.argv[2]}" if len(sys.argv) > 2 and "sleep" in programs[0] else ""
    print(f"guest town{town} vcpus {vcpus} weight {25 * vcpus}{boost}")
    for number, steps in enumerate(programs):
        print(f"  tasks {(tasks + number) // len(programs)}: {steps}")
