#!/usr/bin/env python3
"""Runs a spreading blow-up on 4,000 processes through $PROGRAM with fifty patterns, and checks each line."""
import os
import random
import re
import subprocess

import output_lines

PROCESSES, STEPS, FILL = 4000, 40, "9.96921e+36"
LAND, DOWN, DOWN_FROM = range(2500, 4000), range(1125, 1250), 30

with open("bounds", "w") as bounds:
    bounds.writelines(f"tracer{n} {{0..1}}\n" for n in range(48))
    bounds.write("sst {271..310 fill 9.96921e36 -999}\nrain {0.. patchy} mm\n")


def sea(step, process):
    if process in LAND:
        return "fill", random.choice([FILL, "-999.0"])
    value = round(random.uniform(200, 900) if process < 25 * step else random.uniform(271, 310), 2)
    return "LOW" if value < 271 else "HIGH" if value > 310 else "said", f"{value:.2f}"


random.seed(1)
said, lines = {}, []
for step in range(1, STEPS + 1):
    for process in random.sample(range(PROCESSES), PROCESSES):
        if step < DOWN_FROM or process not in DOWN:
            rain = "42.5" if random.random() < 0.01 else "0.0"
            said[step, "sst", process] = sea(step, process)
            said[step, "rain", process] = ("said", rain)
            lines.append(f"{process}: step {step} sst {said[step, 'sst', process][1]}\n{process}: rain {rain} mm\n")


def run(*options):
    command = [os.environ["PROGRAM"], "-n", str(PROCESSES), "--wait", "1h", *options]
    return subprocess.run(command, input="".join(lines), capture_output=True, text=True)


plain, checked = run(), run("-b", "bounds")
assert (plain.returncode, plain.stderr, checked.returncode) == (0, "", 1)
assert checked.stderr == "".join(f"chorus: --bounds: line {n} matched nothing\n" for n in range(1, 49))

silent = re.findall("(?m)^.*SILENT.*", checked.stdout)
assert silent == re.findall("(?m)^.*SILENT.*", plain.stdout) and len(silent) == STEPS - DOWN_FROM + 1

for line in checked.stdout.splitlines():
    if line in silent:
        continue

    step, kind, count, listed, message = output_lines.parse(line)
    word, shown = re.search(r"(sst|rain) (\S+)", message).groups()
    kinds, values = zip(*(said.pop((step, word, process)) for process in listed))
    low, high = min(values, key=float), max(values, key=float)
    assert count == len(listed) and set(kinds) == {kind}, line
    assert shown == (low if low == high else f"[{low}..{high}]"), line
    assert kind != "fill" or low == high, line

assert not said, f"{len(said)} lines weren't counted"
