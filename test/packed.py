#!/usr/bin/env python3
"""Runs 4,000 processes' winds through $PROGRAM, in fields that a negative number fills."""
import os
import random
import subprocess

PROCESSES, STEPS = 4000, 20


def e12_5(value):
    mantissa, exponent = f"{abs(value):.4E}".split("E")
    return f"{'-' if value < 0 else ' '}0.{mantissa.replace('.', '')}E{int(exponent) + 1:+03}"


def f7_3(value):
    return f"{value:7.3f}"


random.seed(1)
lines, expected = [], []
for step in range(1, STEPS + 1):
    for label, field in [(f"step {step}", e12_5), ("wind", f7_3)]:
        winds = [[field(random.uniform(-30, 30)) for _ in "uvw"] for _ in range(PROCESSES)]
        lines += [f"{process}: {label}{''.join(wind)}\n" for process, wind in enumerate(winds)]
        ranges = [f"[{min(column, key=float).strip()}..{max(column, key=float).strip()}]" for column in zip(*winds)]
        expected.append(f"step {step}  said    4000  0-3999: {label} {' '.join(ranges)}")

command = [os.environ["PROGRAM"], "-n", str(PROCESSES), "--wait", "1h"]
output = subprocess.run(command, input="".join(lines), capture_output=True, text=True, check=True).stdout
assert output.splitlines() == expected, f"{len(output.splitlines())} lines, from {output[:200]}"

# One line may hold a whole array. If each value were checked against the rest, this would time out.
for field, as_number in [("-Infinity", "-Infinity"), ("Infinity", " Infinity")]:
    for ending, kind, shown in [("", "INVALID", as_number), ("-check", "said   ", field)]:
        text = f"0: q -Infinity{field * 300_000}{ending}\n"
        output = subprocess.run(command[:1], input=text, capture_output=True, text=True, check=True, timeout=60).stdout
        assert output == f"step -  {kind}    1  0: q -Infinity{shown * 300_000}{ending}\n", output[:200]
