#!/usr/bin/env python3
"""Runs 4,000 processes' shuffled lines through $PROGRAM, and checks each against the output."""
import os
import random
import re
import subprocess

import output_lines

PROCESSES, STEPS, PER_MACHINE = 4000, 60, 125
WORDS = ["heat", "wind"]
DOWN, DOWN_FROM = range(1125, 1250), 50

random.seed(1)
said, planted, logs = {}, {}, [[] for _ in range(PROCESSES)]
for step in range(1, STEPS + 1):
    for word in WORDS:
        outlier, invalid = random.sample(range(1000), 2)
        planted[step, word, outlier] = ("OUTLIER", "-9999.00")
        planted[step, word, invalid] = ("INVALID", random.choice(["NaN", "-Infinity", "******"]))

    for process in range(PROCESSES):
        if step >= DOWN_FROM and process in DOWN:
            continue
        for word in WORDS:
            key = (step, word, process)
            said[key] = planted.get(key, ("said", f"{random.uniform(-20, 120):.2f}"))
            prefix = f"step {step} " if word == WORDS[0] else ""  # The second line names no step.
            logs[process].append(f"{process:4}: {prefix}{word}={said[key][1]:>9}\n")

# Each process keeps its own order, but they drift several steps apart.
turns = [process for process, log in enumerate(logs) for _ in log]
random.shuffle(turns)
lines = [iter(log) for log in logs]
text = "".join(next(lines[process]) for process in turns)

with open("hosts", "w") as hosts:
    hosts.writelines(f"node{n}:{PER_MACHINE}\n" for n in range(PROCESSES // PER_MACHINE))
command = [os.environ["PROGRAM"], "--machines", "hosts", "--wait", "1h"]
output = subprocess.run(command, input=text, capture_output=True, text=True, check=True).stdout

silent_steps = set()
for line in output.splitlines():
    step, kind, count, listed, message = output_lines.parse(line)
    if kind == "SILENT":
        assert (count, listed, message) == (0, list(DOWN), "125 processes, all of node9"), line
        silent_steps.add(step)
        continue

    word, shown = re.search(r"(\w+)= ?(\S+)$", message).groups()
    kinds, values = zip(*(said.pop((step, word, process)) for process in listed))
    low, high = (min(values, key=float), max(values, key=float)) if kind == "said" else (values[0],) * 2
    assert count == len(listed) and set(kinds) == {kind}, line
    assert shown == (low if low == high else f"[{low}..{high}]"), line

assert not said, f"{len(said)} lines weren't counted"
assert silent_steps == set(range(DOWN_FROM, STEPS + 1))
