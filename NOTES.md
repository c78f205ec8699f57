# Notes

## Open questions about the spec

- **What does the input look like?** The spec doesn't say. We read the labels that MPI launchers put
  before each line, and number the processes from 0.
- **Which step is a line in, if it names none?** We take the step that its own process named last.
  So every process has to print the step. If only process 0 does, its lines stay apart from the rest.
- **Who is silent, when a message is only meant for a few?** Naming 3,999 processes each time that
  process 0 writes a file would bury the real stragglers. So for a message that most never say, we
  name only the processes that haven't reached its step.
- **How distant is an outlier, and how long is the wait?** README.md gives what we chose.

## Rules that must always hold

1. Each input line is counted in exactly one output line.
2. A list of processes names exactly those that said the message.
3. Messages from different model steps never merge.
4. An invalid number is never hidden inside a range.
5. A range holds every number that it stands for, and a distant outlier stays out of it.
6. No line is held for longer than the wait.
7. A process that said a message is never called silent for it.
