#!/usr/bin/env python3
"""Gives $PROGRAM one message, repeated so often that any work for each pair of repeats times out."""
import collections
import itertools
import os
import subprocess
import time

BURST, PAUSE = 150_000, None


# In its turn, a process says the message BURST times. A pause outlasts the wait.
def play(turns):
    bursts = collections.Counter(turn for turn in turns if turn is not PAUSE)
    command = [os.environ["PROGRAM"], "-n", str(len(bursts)), "--wait", "500ms"]
    with open("out", "w") as out:
        tool = subprocess.Popen(["timeout", "-s", "KILL", "40", *command], stdin=subprocess.PIPE, stdout=out)
    for turn in turns:
        if turn is PAUSE:
            time.sleep(0.7)
        else:
            tool.stdin.write(b"%d: residual 0.5\n" % turn * BURST)
            tool.stdin.flush()
    tool.communicate()
    assert tool.returncode == 0, f"{turns} ended with {tool.returncode}"

    counted = collections.Counter()
    with open("out") as out:
        for line, times in collections.Counter(out).items():
            _, _, kind, _, ranges = line.split(":")[0].split()
            for run in [] if kind == "SILENT" else ranges.split(","):
                ends = [int(end) for end in run.split("-")]
                counted.update({process: times for process in range(ends[0], ends[-1] + 1)})
    assert counted == {process: times * BURST for process, times in bursts.items()}, turns


# Either may fall behind and catch up, while the other's repeats are written, held or half of each.
for rest in dict.fromkeys(itertools.permutations([PAUSE, 0, 1, 1])):
    play([0, *rest])
