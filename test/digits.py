#!/usr/bin/env python3
"""Runs 4,000 processes through $PROGRAM with and without --digits, and compares them by Python's decimals."""
import os
import random
import re
import subprocess
from decimal import ROUND_CEILING, ROUND_FLOOR, Decimal

PROCESSES, STEPS = 4000, 12
RANGE = re.compile(r"\[(\S+?\d)\.\.(\S+?)\]")
NUMBER = re.compile(r"([-+]?)(\d*\.\d+|\d+)(.*)")


def run(text, *options):
    command = [os.environ["PROGRAM"], "--wait", "1h", *options]
    done = subprocess.run(command, input=text, capture_output=True, text=True, timeout=60)
    return done.returncode, done.stderr, done.stdout


def rounded(number, digits, direction):
    sign, mantissa, exponent = NUMBER.fullmatch(number).groups()
    value = Decimal(sign + mantissa)
    places = max(digits - 1 - value.adjusted(), 1) if value else 1
    if places >= len(mantissa.partition(".")[2]):
        return number
    short = f"{abs(value.quantize(Decimal(10) ** -places, direction)):f}"
    return sign + (short.lstrip("0") if mantissa.startswith(".") else short) + exponent


def shortened(output, digits):
    return RANGE.sub(lambda ends: f"[{rounded(ends[1], digits, ROUND_FLOOR)}..{rounded(ends[2], digits, ROUND_CEILING)}]", output)


def field(kind):
    return [
        f"{random.gauss(288, 20):.14f}",
        f"{random.uniform(-1, 1):+.17f}D-02".replace("0.", "."),
        f"{random.uniform(0.1, 1):.6f}+105",
        f"{-random.uniform(99.99, 100):.12f}",
        f"{max(random.gauss(0, 0.001), 0):.10f}",
        f"{random.randrange(10**5, 10**6)}",
    ][kind]


with open("bounds", "w") as bounds:
    bounds.write("T {250..330 fill -999.125}\n")

random.seed(1)
lines = ["srun: load [1.234567 .. 2.345678]\n"]
for step in range(1, STEPS + 1):
    for process in random.sample(range(PROCESSES), PROCESSES - step % 3):
        fields = [field(kind) for kind in range(6)]
        if random.random() < 0.01:
            fields[random.randrange(6)] = random.choice(["NaN", "-999.125", "1.2345678E+200"])
        lines.append(f"{process}: step {step} mass 5.1352917E+18 T {' '.join(fields)}\n")

text, options = "".join(lines), ["-n", str(PROCESSES), "-b", "bounds"]
code, errors, plain = run(text, *options)
assert code == 1 and all(kind in plain for kind in ["said", "LOW", "HIGH", "fill", "INVALID", "OUTLIER", "SILENT"])
for digits in [1, 3, 4, 9, 17]:
    assert run(text, *options, "-d", str(digits)) == (code, errors, shortened(plain, digits)), digits

# So many values crowd these bounds that the ends beside them need more digits.
LOW, HIGH = Decimal("270.0371"), Decimal("305.9123")
with open("bounds", "w") as bounds:
    bounds.write(f"T {{{LOW}..{HIGH} patchy}}\n")


def side(value):
    return (value > HIGH) - (value < LOW)


def stopped(number, digits, direction, values):
    end = Decimal(number)
    low, high = sorted([end, Decimal(rounded(number, digits, direction))])
    if any(low <= value <= high and side(value) != side(end) for value in values):
        return stopped(number, digits + 1, direction, values)
    return rounded(number, digits, direction)


for _ in range(5):
    values = [Decimal(field(0)) for _ in range(PROCESSES)]
    text = "".join(f"{process}: T {value}\n" for process, value in enumerate(values))
    code, errors, plain = run(text, *options)
    expected = RANGE.sub(lambda ends: f"[{stopped(ends[1], 3, ROUND_FLOOR, values)}..{stopped(ends[2], 3, ROUND_CEILING, values)}]", plain)
    assert expected != shortened(plain, 3) and run(text, *options, "-d", "3") == (code, errors, expected)

# A number may be of any length, and a line may hold a whole array.
zeros, nines, count = "0" * 1_000_000, "9" * 1_000_000, 100_000
text, expected = f"0: q 0.{zeros}1239\n1: q 0.{nines}\n", f"q [0.{zeros}123..1.000]"
assert run(text, "-d", "3") == (0, "", f"step -  said       2  0-1: {expected}\n")
text = f"0: q{' 1.2399' * count}\n1: q{' 4.5601' * count}\n"
assert run(text, "-d", "3") == (0, "", f"step -  said       2  0-1: q{' [1.23..4.57]' * count}\n")

# The two last values are different doubles, but only all the digits keep them apart.
with open("bounds", "w") as bounds:
    bounds.write("q {..9007199254740994}\n")
text = f"0: q 1\n1: q 9007199254740994.{nines}\n2: q 9007199254740995\n"
assert run(text, "-b", "bounds", "-d", "3") == run(text, "-b", "bounds")
