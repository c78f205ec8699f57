"""Takes the tool's output apart, for the scripts beside this one. It isn't a test itself."""
import re


def parse(line):
    """Returns a line's step, kind, count, list of processes and text."""
    step, kind, count, ranges, text = re.fullmatch(r"step (\d+) +(\S+) +(\d+)  (\S+): (.*)", line).groups()
    ends = [[int(end) for end in run.split("-")] for run in ranges.split(",")]
    listed = [process for run in ends for process in range(run[0], run[-1] + 1)]
    return int(step), kind, int(count), listed, text
