"""Prints the log of a pretend weather model that goes wrong: model.py [STEPS]

It has 4,000 processes, on the machines in demo/hosts. In step 2 one process overheats, in step 3 it
spreads NaN, and from step 4 a machine is down and one other process has hung.
"""
import random
import sys

random.seed(1)
for step in range(1, int(sys.argv[1] if len(sys.argv) > 1 else 4) + 1):
    alive = [p for p in range(4000) if step < 4 or not (1125 <= p < 1250 or p == 3071)]
    random.shuffle(alive)
    lines = []
    for p in alive:
        heat = f"{random.gauss(288, 6):7.1f}"
        if step == 2 and p == 1717:
            heat = "  912.4"
        if step == 3 and 1716 <= p <= 1718:
            heat = "    NaN"
        lines.append(f"{p:4}: step {step} mean T={heat} K\n")
    lines += [f"{p:4}: solver took {random.randint(11, 14)} iterations\n" for p in alive]
    sys.stdout.writelines(lines)
