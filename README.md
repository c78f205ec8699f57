# chorus

A filter for the output of thousands of numbered processes, such as a weather model's. It lines up
their messages by model step and wording, and writes each one once, with a list of who said it.
Outliers, invalid numbers and silent processes get lines of their own.

Build it with `stet release -o out/chorus`, and pipe a labeled job through it, as in
`srun --label ./model 2>&1 | out/chorus -n 4000`. This pretend model prints 31,748 lines:

    $ python3 demo/model.py | out/chorus --machines demo/hosts
    step 1  said    4000  0-3999: step 1 mean T= [268.1..309.5] K
    step 1  said    4000  0-3999: solver took [11..14] iterations
    step 2  said    3999  0-1716,1718-3999: step 2 mean T= [266.8..311.2] K
    step 2  OUTLIER    1  1717: step 2 mean T= 912.4 K
    step 2  said    4000  0-3999: solver took [11..14] iterations
    step 3  said    3997  0-1715,1719-3999: step 3 mean T= [264.5..309.9] K
    step 3  INVALID    3  1716-1718: step 3 mean T= NaN K
    step 3  said    4000  0-3999: solver took [11..14] iterations
    step 4  said    3874  0-1124,1250-3070,3072-3999: step 4 mean T= [265.1..307.3] K
    step 4  SILENT     0  1125-1249: 125 processes, all of node10
    step 4  SILENT     0  3071: 1 process on node25
    step 4  said    3874  0-1124,1250-3070,3072-3999: solver took [11..14] iterations

| Option | Meaning |
|-|-|
| `FILE` | Read this, and not standard input. |
| `-n`, `--processes N` | The processes are 0 to N-1. A message is written as soon as all have said it. |
| `-m`, `--machines FILE` | A host file, which also gives N. Each line, `NAME`, `NAME:COUNT` or `NAME slots=COUNT`, takes the next processes. |
| `-w`, `--wait TIME` | How long a message waits after its first line, such as `500ms` or `2m`. The default is `5s`. |
| `-s`, `--step-word WORD` | The word before a step's number. It can be repeated, and replaces `step`, `timestep`, `time-step`, `nstep` and `istep`. |

Without N, every message takes the whole wait, and the job ends at the highest process heard so far.

## Input

Lines are labeled as Slurm (`17: text`), MPICH (`[17] text`) or Open MPI (`[1,17]<stdout>:text`)
labels them. A line that names no step is in the one that its process named last. Two lines have the
same wording if only their numbers and padding differ. If a process repeats a message within a step,
its second line merges with the others' second, and so on.

Fortran leaves no space before a negative number that fills its field. So a `-` or `+` is the sign of
the number after it, whatever it touches, if that number has a decimal point followed by a digit.
That covers `qmin-0.32`, `NaN-.500` and `step 12-0.5E+01`, which is in step 12. So is the sign of an
infinity or NaN that directly follows a number, as in `1.0-Infinity`. `1-5`, `2027-01-08` and `L-inf`
have hyphens, and `0.1234-105` is one number.

A hyphen can't always be told from a minus: in `0.5-1.5`, the second number counts as negative. And
numbers that touch with no sign between them, as in `1.0001234.567`, can't be told apart.

## Output

Each line is `step STEP KIND COUNT PROCESSES: TEXT`, and the counts add up to the input's lines.
Messages come in the order of their first lines.

Spacing follows a message's first line. Where a sign touched a word or number there, a value shown
with a sign still touches, and a range or any other value gets a space. So `0.5-1.5 km` and
`netcdf-4.9.2` come out as printed when all agree.

| Kind | Meaning |
|-|-|
| `said` | The usual values. Numbers that differ are shown as `[lowest..highest]`. |
| `OUTLIER` | A wide gap parts this value from the rest: over three times the spread of the closest two thirds, and over half the range that leads up to it. A crowd of like outliers shares a line. |
| `INVALID` | NaN, an infinity, Fortran's `*****`, or a number too large for a double. |
| `SILENT` | Who hadn't said the message above when the wait or the input ended. They aren't named again until the step or the list changes. |
| `LATE` | The message had already been written when these said it. Kinds can combine, as in `LATE,INVALID`. |
| `other` | A line with no label, or from a process beyond N, as it came. |

Everyone is expected to say a message once half have used its wording. For a rarer one, only
processes that haven't reached its step are called silent.

It exits with 0, with 2 for a bad option or unreadable input, and with 3 if output was lost. Ctrl-C
writes what's held first.

It reads about two million lines a second. It needs some 45 bytes for each short line that's waiting,
and keeps some 350 for each message that it doesn't know everyone to have said. The wait applies to
files too, so give a long one for a large log that's sorted by process.

## What's proved, and what's tested

Proved, for every input:

- The merger gives out as many lines as it took in, less those that it still holds, and a message's
  rows count as many lines as it has.
- Each line of a message has a row that lists its process, and a row lists no process but for a line
  that it stands for. Such a row holds each valid number within its range, compared as doubles, and
  shows each invalid one as it was printed, never as a range.
- A list of ranges holds exactly the processes that it was made from, each once.
- A line changes nothing that's held for any step but its process's current one.
- Nobody in a message's silent list has a line in it, or is on record as having said it earlier.

Only tested: finding the label, step, wording and numbers in a line, and so their signs and which are
invalid; packing the numbers while they wait; that everything held comes out, on time and under its
own step; that no process is in two rows; choosing outliers; the record of earlier speakers; that the
silent list is complete, and its split by machine; and printing. The tests compare the output with a
plain model's, check nearly half a million lines from 4,000 processes one by one, and read generated
lines with and without the spaces before their signs.

Checked at run time: a process is in a message only once, and a message's lines have equally many
numbers.
