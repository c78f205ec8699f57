#!/usr/bin/env python3
"""Runs $PROGRAM on real pipes, with a real clock and a real signal."""
import os
import signal
import subprocess
import time

signal.alarm(100)  # A wait that never ends fails the test.
signal.signal(signal.SIGINT, signal.default_int_handler)  # The tool mustn't inherit "ignore".


def start(*arguments, stdin=subprocess.PIPE):
    return subprocess.Popen([os.environ["PROGRAM"], *arguments], stdin=stdin, stdout=subprocess.PIPE)


def say(tool, text):
    tool.stdin.write(text)
    tool.stdin.flush()


# The silent process is named after the wait, while the input is still open.
tool = start("-n", "2", "--wait", "300ms")
began = time.monotonic()
say(tool, b"0: step 1\n")
assert tool.stdout.readline() == b"step 1  said       1  0: step 1\n"
assert tool.stdout.readline() == b"step 1  SILENT     0  1: 1 process\n"
assert time.monotonic() - began >= 0.3
assert tool.communicate(b"1: step 1\n")[0] == b"step 1  LATE       1  1: step 1\n"
assert tool.returncode == 0

# Ctrl-C writes what's held. The first line's echo shows that the second has been read too.
tool = start("-n", "2", "--wait", "1h")
say(tool, b"ready\n1: step 7\n")
assert tool.stdout.readline() == b"step -  other      1  -: ready\n"
tool.send_signal(signal.SIGINT)
assert tool.stdout.read() == b"step 7  said       1  1: step 7\nstep 7  SILENT     0  0: 1 process\n"
assert tool.wait() == -signal.SIGINT

# A reader that pauses for longer than the wait makes nobody late. Process 0 is far ahead, so its
# lines are waiting for ones that haven't been read when the output fills up.
with open("log", "w") as log:
    log.writelines(f"0: step {step}\n" for step in range(20_000))
    log.writelines(f"1: step {step}\n" for step in range(20_000))
with open("log") as log:
    tool = start("-n", "2", "--wait", "3s", stdin=log)
time.sleep(4)
kinds = [line.split()[2] for line in tool.stdout]
assert kinds == [b"said"] * 20_000 and tool.wait() == 0
