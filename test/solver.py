#!/usr/bin/env python3
"""Runs 4,000 solvers that converge at different times through $PROGRAM, and one that hangs."""
import os
import random
import subprocess

PROCESSES, STEPS, HUNG = 4000, 10, 3071

random.seed(1)
lines = []
for step in range(1, STEPS + 1):
    needed = [random.randint(11, 14) for _ in range(PROCESSES)]
    if step == STEPS:
        needed[HUNG] = 5
    for repeat in range(14):
        lines += [f"{process}: step {step} residual 0.5\n" for process, last in enumerate(needed) if repeat < last]
lines += [f"{process}: step {STEPS + 1}\n" for process in range(PROCESSES) if process != HUNG]

for count in [[], ["-n", str(PROCESSES)]]:
    command = [os.environ["PROGRAM"], *count, "--wait", "1h"]
    output = subprocess.run(command, input="".join(lines), capture_output=True, text=True, check=True).stdout
    silent = [line for line in output.splitlines() if "SILENT" in line]
    assert silent == [f"step {step}  SILENT     0  {HUNG}: 1 process" for step in (STEPS, STEPS + 1)], silent[:3]
