# chorus

A weather model runs as thousands of numbered processes, which all print nearly the same messages. chorus
is a filter that makes such a log short enough to read. It lines the messages up by model step and
wording, and writes each one once, with a list of who said it. What needs attention gets a line of its
own: an outlier, an invalid number, a value beyond the bounds that you give, or a process that has gone
silent.

## Running it

Build it with `stet build -o out/chorus`. To ship it, use `stet release -o out/chorus`, which takes some
minutes because it also runs the proofs and the tests.

Each input line has to begin with its process's number. Pipe a job through chorus, and say how many
processes there are, as in `srun --label ./model 2>&1 | out/chorus -n 4000`. You can try it without a
cluster. This pretend model prints 31,748 lines, and goes wrong as it runs:

    $ python3 demo/model.py | out/chorus --machines demo/hosts
    step 1  said    4000  0-3999: step 1 mean T= [268.1..309.5] K
    step 1  said    4000  0-3999: solver took [11..14] iterations
    step 2  said    3999  0-1716,1718-3999: step 2 mean T= [266.8..311.2] K
    step 2  OUTLIER    1  1717: step 2 mean T= 912.4 K
    step 2  said    4000  0-3999: solver took [11..14] iterations
    step 3  said    3997  0-1715,1719-3999: step 3 mean T= [264.5..309.9] K
    step 3  INVALID    3  1716-1718: step 3 mean T= NaN K
    step 3  said    4000  0-3999: solver took [11..14] iterations
    step 4  said    3874  0-1124,1250-3070,3072-3999: step 4 mean T= [265.1..307.3] K
    step 4  SILENT     0  1125-1249: 125 processes, all of node10
    step 4  SILENT     0  3071: 1 process on node25
    step 4  said    3874  0-1124,1250-3070,3072-3999: solver took [11..14] iterations

## Reading the output

Each line is `step STEP KIND COUNT PROCESSES: TEXT`. So the third line above says that in step 2, 3,999
processes printed a usual temperature, from 266.8 to 311.2 K, and that they were all but process 1717.
Numbers that differ are shown as `[lowest..highest]`. The counts add up to the input's lines, and messages
come in the order of their first lines. The step is `-` where none is known.

| Kind | Meaning |
|-|-|
| `said` | These processes printed the usual values. |
| `OUTLIER` | A wide gap parts this value from the rest. |
| `INVALID` | The line has an invalid number, such as NaN, an infinity or Fortran's `*****`. |
| `LOW`, `HIGH` | A number is below or above the bounds that you gave. |
| `fill` | A number is one of the fill values that you gave. |
| `SILENT` | These processes hadn't said the message above when the wait or the input ended. |
| `LATE` | The message had already been written when these processes said it. |
| `other` | The line has no label, or is from a process beyond N, and is shown as it came. |

Kinds combine in the order `LATE,INVALID,LOW,HIGH,OUTLIER,fill`.

chorus exits with 0, with 2 for a bad option or unreadable input, and with 3 if output was lost. With `-b`,
it exits with 1 in place of 0 if any line was INVALID, LOW or HIGH. Ctrl-C writes what's held first.

Much of this is proved for every input: no line is lost or counted twice, lists name just those who spoke,
and no invalid number is hidden in a range. Reading the lines is only partly proved, and writing out the
text is only tested. See "What's proved, and what's tested", and also "Known faults" and "Limits".

## Options

| Option | Meaning |
|-|-|
| `FILE` | Read this file, and not standard input. |
| `-n`, `--processes N` | The processes are 0 to N-1. A message is written as soon as all have said it. |
| `-m`, `--machines FILE` | Name silent processes by machine, from this host file. It also gives N, and has to agree with `-n`. Each line, `NAME`, `NAME:COUNT` or `NAME slots=COUNT`, takes the next processes. |
| `-b`, `--bounds FILE` | Check the numbers against what this file says is physical. See Bounds, below. |
| `-d`, `--digits N` | Round the ends of ranges to N significant digits, from 1 to 17. See Digits, below. |
| `-w`, `--wait TIME` | A message waits this long after its first line, such as `500ms` or `2m`. The default is `5s`. |
| `-s`, `--step-word WORD` | This word comes before a step's number. The option can be repeated, and replaces `step`, `timestep`, `time-step`, `nstep` and `istep`. |

Without N, every message takes the whole wait, and the job ends at the highest process heard so far.

## How lines are merged

Lines are labeled as Slurm (`17: text`), MPICH (`[17] text`) or Open MPI (`[1,17]<stdout>:text`) labels
them. They merge if they have the same step and wording. A line that names no step is in the one that its
process named last, so every process has to print the step. Two lines have the same wording if only their
numbers and padding differ. If a process repeats a message within a step, its second line merges with the
others' second, and so on.

### Outliers

A value is an outlier if a wide gap parts it from the rest. A gap is wide if it's over three times the
spread of the closest two thirds, and over half the range that leads up to it. A crowd of like outliers
shares a line.

Late values are judged by the largest batch of lines already written together for that message, or the
earliest on a tie. One is an outlier if its own gap from that batch's usual range is wide, by that
batch's spread. If that batch had no more lines than the late one, or under three valid values in that
place, they're judged among themselves.

### Silence

Everyone is expected to say a message if half of the job has said it, or an earlier one in the same
wording. For a rarer one, only processes that haven't reached its step are called silent. A process
that has said a message at least once in a step, and has reached a later step, isn't silent for its
further repeats. So a solver that converges sooner isn't named, if its next step begins within the wait.

Silent processes aren't named again until the step or the list changes, or one of them has spoken in that
step.

## Bounds

Comparing processes misses a blow-up that has spread, or that hides behind a fill value, and takes a
shower for an outlier. A bounds file says what's physical. This run exits with 1:

    $ cat demo/bounds
    # What's physical in sea.log. Blank lines, and lines like this, are skipped.
    sst {271..310 fill 9.96921e36 -999}
    rain {0.. patchy} mm
    level {} u,v= {-150..150} {-150..150}
    $ out/chorus -n 5 --bounds demo/bounds demo/sea.log
    step 1  said       2  2,4: step 1 sst [288.1..288.3]
    step 1  fill       2  0-1: step 1 sst 9.96921e+36
    step 1  HIGH       1  3: step 1 sst 912.4
    step 1  said       5  0-4: rain [0.0..42.5] mm
    step 1  said       4  0-2,4: level 7 u,v= [9.8..11.0] [-6.1..-5.0]
    step 1  LOW        1  3: level 7 u,v= -203.5 -5.9

Each line is a pattern: a piece of a wording, with braces for each number. It applies wherever it fits
in a message. Case matters, and padding is compared as in wordings. It may not cut a word of letters,
digits and `_`, so `T= {0..}` doesn't fit `dT= 5`.

Braces hold these terms, each optional, in this order: `LOW..HIGH`, where one end may be left out;
`fill` and one or more values; `patchy`. Numbers are written as in the log, and compared as doubles, so
give a fill value as the model rounds it. `{}` fits a number and says nothing of it. Where several
braces have terms for one number, only the earliest line's leftmost fit counts.

A number is the first of these that applies, whether it's late or not:

1. `INVALID`. It still fits its braces.
2. `fill`, if it equals a fill value. It merges only with equal values.
3. `LOW` or `HIGH`, if it's below LOW or above HIGH, however many processes agree. Each side is grouped
   among itself as outliers are, by its own finest printed digit.
4. Usual, if it's `patchy`.
5. Usual or `OUTLIER`, as under Outliers. Numbers under 1 to 3 take no part in that, or in judging late
   values, though a batch's size counts all its lines.

At the end, each pattern that fitted no message gets a line on standard error, such as
`chorus: --bounds: line 3 matched nothing`. That doesn't change the exit code. If the file can't be read
or has a bad line, chorus says why and exits with 2, before it reads any input. A bad line has no
braces, unpaired braces, a number outside braces (`T2` is a word), a malformed term, an invalid number,
or LOW above HIGH.

## Digits

Fortran's free format prints 17 digits. `--digits` shortens the ends of ranges, on a line of any kind:

    $ printf '%s\n' '0: T= 268.21374511718750 K' '1: T= 309.48760986328125 K' | out/chorus -d 4
    step -  said       2  0-1: T= [268.2..309.5] K

The low end is rounded down and the high end up, so a range still holds all of its numbers. At 3:

| Printed | Shown | Rule |
|-|-|-|
| `[1.239..4.561]` | `[1.23..4.57]` | An end moves outward, by less than one unit of its last digit. |
| `[0.00000000..0.00123678]` | `[0.0..0.00124]` | Digits count from the first that isn't 0. A zero keeps one after the point. |
| `[99871.23..101325.78]` | `[99871.2..101325.8]` | Only digits after the point are dropped, and one always stays there. |
| `[0.5..14567]` | `[0.5..14567]` | Whole numbers and short ones stay, and nothing is padded. |
| `[-0.32478E+02..+.045678]` | `[-0.325E+02..+.0457]` | The sign, the exponent and a missing 0 stay. |
| `[9.12341..9.99996]` | `[9.12..10.00]` | A carry may leave one digit more. |

Rounding may not take an end to or past a value of another kind (usual, OUTLIER, LOW, HIGH or fill), in
the same place of that message, among the lines written together. Such an end keeps the fewest more
digits that avoid it. So at 4, beside the OUTLIER 288.15, `[288.1001..288.1003]` is `[288.1..288.11]`.

Nothing else changes. A number that's shown alone stays as printed, and so do steps, invalid numbers and
`other` lines. Outliers, bounds and fill values are judged on all the printed digits, so with few digits
a range can still reach past a bound, a value of its own kind that's in another line, or a value that's
written earlier or later, as a LATE one is. Two ranges of different kinds can overlap where neither has a
value.

## How steps and numbers are read

You only need this section if a line doesn't come out as you expect. Most of it is about Fortran's formats.

### Steps

A step word may be followed by spaces and `number`, `no.` or `no`, in any case. The step may be behind
`(` or `[`, if the matching bracket or a `/` follows it, spaces aside. Spaces, `=`, `:` and `#` may come
before the step or its bracket. So `Step No. 12` and `step [12/90]` name step 12, and `time step (60 s)`
names none. Where several step words fit in one place, the longest that names a step wins, so the order
of `-s` doesn't matter.

A step word in a rate names no step. The rates are `/step`, `/time step`, `per step`, `per time step`,
`per model step` and `per model time step`, with any step word, in any case. Other words between make no
rate, so `3 m/s step 2` names step 2.

### Numbers

Fortran leaves no space before a negative number that fills its field. So a `-` or `+` is the sign of
the number after it, whatever it touches, if that number has a decimal point followed by a digit.
That covers `qmin-0.32`, `NaN-.500` and `step 12-0.5E+01`, which is in step 12. So is the sign of an
infinity or NaN that directly follows a number, as in `1.0-Infinity`. `1-5`, `2027-01-08` and `L-inf`
have hyphens, and `0.1234-105` is one number.

A point directly after any number is padding, if a space, a comma, `)`, `]`, a signed decimal or the
line's end follows it. So `T= 91234. K`, `T= 280.10 K` and `T= NaN K` have one wording, and so do
`took 12.` and `took 12`.

These are invalid numbers, and are shown as printed:

- `NaN`, `NaNQ`, `Inf` and `Infinity` in any case, `NaNS` in just that case, and a number too large for
  a double. After `=`, spaces aside, such a word may touch a unit, as in `T=nanK` or `u=-infm/s`. The
  units are K, C, Pa, hPa, m, mm, km, s, ms, g, kg, W and J, with no letter after them.
- A word made wholly of those, such as `NaNInfinity`, is that many numbers, shown with a space between.
- `1.#IND`, `1.#INF` and `1.#QNAN`, with any sign, trailing zeros and exponent.
- Three or more stars. In a line that begins with a star they're a banner, unless it has only numbers,
  such stars and spaces, and not stars alone, as in `***** 2.0`.

After a colon and a space in a message, `*** TEXT ***` is a banner too, if each side has exactly three
stars, and TEXT begins with two capitals, has no star, and doesn't end with `:` or `=`. So
`ocean: *** WARNING ***` is healthy, but `task: *** of ***` and `ITER: *** RANK: ***` are invalid.

Seven or more hex digits in a row are a word, if they'd otherwise begin with a too-large number that has
no point or sign. So `7e512ab` and `12e4567` are words, but `1e999` and `1234567e+999` are invalid.

### Spacing

Spacing mostly follows a message's first line. But a number with no sign that touched a word or a number
there gets a space before it, even in `run.step0012.nc`. Where a sign touched one, a value shown with a
sign still touches, and a range or any other value gets a space. So `0.5-1.5 km` and `netcdf-4.9.2` come
out as printed when all agree. A point that's padding is shown where the first line has it, as in
`ps= [101300..101325]. Pa` and `ps= NaN. Pa`.

## Speed and memory

chorus reads from half a million to two million lines a second, depending on the machine. It's far
slower if every line has its own wording, as with checksums in hex, and the steps are interleaved. That's
some 30,000 lines a second for 4,000 processes, and it falls further as the job grows: four times as many
processes can take twenty to thirty times as long.

Bounds are fitted once for each message that's written, so fifty patterns cost a large job no measurable
time. They add some 15% for a job of one process, and more if its lines are rows of many numbers.

chorus needs some 45 bytes for each short line that's waiting. For each message that it doesn't know
everyone to have said, it keeps at least 400 bytes, plus 50 for each number in the wording, plus the list
of who said it. That list is small if they're neighbors, but from scattered processes it's large. A
message from every second process of 4,000 keeps 32 KB. A message that everyone has said takes under a
byte for each step, or some 70 if the step is a stamp, and its wording takes some 300 once.

The wait applies to files too, so give a long one for a large log that's sorted by process.

## Known faults

These are chorus's own faults, and haven't been fixed.

**Faults that can hide trouble**

- When the steps start again, as after a spin-up, a dead process isn't named until they reach the first
  run's last step.
- A larger late batch of only fill values replaces the batch that judged late values. After 280 to 283
  and five late fill values, a late 281 and 340 share a range.
- A color code hides the word after it, so a bold `step 1` names no step, and a red `NaN` isn't marked.
- `{"step": 3}`, `step 1e+06` and `step 2027.01.08` name no step. Only the start of the step is read in
  `step 2027-01-08 06Z`, `step 20270108 06:00` and `step 2027-01-08_06.30.00`. So such steps can merge.
- If N is too small, the other processes' lines are `other`, and go unchecked with no warning. A host
  file can cause that, since a bare name counts as one process, and `n[1-2]` as one machine.
- SIGUSR1 and SIGXCPU, which a scheduler may send before a time limit, lose the lines that are held.

**False alarms**

- `inf` or `nan` beside an accented letter, as in `inférieur`, is marked INVALID, and so is `||r||_inf`.
- A process that prints `-nan(ind)` is marked INVALID, but is also called silent for the usual wording.
- Gaps are measured in doubles, so 0.52 is an OUTLIER beside three of 0.55, though its gap is exactly
  three units.
- A time of day or a count with commas is judged in pieces. `06:01:00` is an OUTLIER beside three of
  `06:00:59`, and a process that prints `1,024` beside others' `999` is called silent.
- A signal can cut a line short, and the `28` of `280.4` is then judged as a value.

**Other faults**

- A step that touches its word gets a space, so `run.step0012.nc` is shown as `run.step 0012.nc`.
- `--digits` also shortens dotted text that differs. At 2, `1.12.3` and `1.14.3` give `[1.1..1.2].3`.
- A pattern can't match a literal brace.
- A step word has to begin with a letter from A to Z, so `-s étape` is refused.

## Limits

The input can't settle these.

**Steps**

- `step 12,345` is one number, and `step 12:281.5` is step `12:281`.
- `step 12.0`, `step-3` and `step_3` name no step, so they merge with the next. `-s step-` or
  `-s step_` helps with the last two.
- Dates that begin with the day, or end with a fraction, are read only in part. `step 08-Jan-2027` and
  `step 08/01/2027` are step 8, and `step 2027-01-08.5` is step `2027-01` with the value -8.5.
- In `timestep=60 nstep=5`, the first word wins, unless `-s nstep` is given.
- A rate that isn't listed, such as `ms/model step: 12` or `ms per ocean step: 12`, names step 12.
- A step in a file's name counts, so after `wrote run.step0012.nc` its process is in step 12.

**Numbers**

- A hyphen can't always be told from a minus. In `0.5-1.5`, the second number counts as negative, but in
  `12-9999` and `w-300` it doesn't.
- `1.0001234.567`, `1.-2.` and `qmin-Infinity` are wordings of their own, so a process that prints one
  can be called silent for the usual wording. So is `1.0001.#IND`, where no sign parts the two.
- `91234.K`, `91234.;`, `91234.-Inf` and `91234..` are wordings of their own too, since the point isn't
  padding there. A pattern that goes on past the point, as `T= {150..350} K` does, misses such a number.
- Fields of stars that touch can't be counted, and are one number. So `T=****************` is INVALID,
  but its process can be called silent for `T= 280.10 281.20`.
- `Infinity91234.56` is a word and the number 56, and `Infinity-InfinityK` is a word. Neither is marked.
- In `NX: *** NY ***`, two overflowed fields look like a banner, and aren't marked.
  `ocean: *** Warning ***` and `ocean *** WARNING ***` are marked invalid.
- A too-large number such as `12345e999`, or a whole one of 310 digits, looks like hex, and isn't
  marked. A shorter id, such as `7e512a`, is marked invalid. Any other id that begins with a digit, such
  as `7e51abc`, is still a number and a word.
- A NaN that touches a unit that isn't listed, as in `T=nandeg`, is a word, and `[INF]` is marked
  invalid.
- `* T= ***** *` and a row that's all stars look like banners, and `T: nanK` is a word. None is marked.
- `no NaN found` and `Run complete ***` are marked invalid, and nothing can exempt them under `-b`.

**Outliers, where there are no bounds**

- A blow-up has no mark if it's on over a third of the processes, or if it fades with distance and so
  leaves no wide gap. Nor has a wild value that comes more than a wait before the others.

**Silence**

- When every process hangs together, nothing is said, since that looks like a slow step.
- After `next output at step 100`, a process counts as having reached step 100, since that can't be told
  from `step 100` and then `wrote step 3`. So if it hangs partway through its repeats in step 3, it isn't
  named for them. It's named when it misses a message that everyone is expected to say, and that it
  hasn't yet said in that step.
- A solver that converges sooner in the last step is named silent, since no later step follows.
- If only process 0 prints the step, the others are called silent in every step, and values from their
  different steps can share a range.
- Without N, a script's own line such as `20270108: job starts` is taken for a process, and all those
  below it are called silent.

## What's proved, and what's tested

The rules below are proved for every input. Three gaps apply to all of them:

- **They hold of each line as chorus reads it, and reading is only partly proved.** A line that's
  misread can count as another message or step. Then its process can be called silent, and a bad value
  can go unmarked. A word can also be taken for an invalid number. See Known faults and Limits.
- **They stop short of the printed text.** Putting numbers and ranges back into the wording, writing out
  every line and list, and the exit code are only tested.
- **It isn't proved that chorus never crashes.**

**Reading a line**

- Splitting a line into words and numbers loses, adds and moves nothing.
- A sign always begins a number if that has a point and then a digit, as in `qmin-0.32`.
- A number that stands apart is read whole. To stand apart, it begins the line, follows a space or `=`, or
  is a signed decimal. And after it comes a space, a comma, `)`, `]`, a signed decimal or the line's end,
  with or without a point first.
  - That covers whole numbers that fit in a double, decimals such as `-0.12E-01`, NaN, `NaNS`, infinities,
    `1.#IND` and the like, and stars that aren't a banner.
  - NaN or an infinity between `=` and a listed unit is read whole too.
  - These rules on signs and numbers need step words made of letters, which `-` or `_` may join.
- `step 12`, `Step No. 12`, `nstep=12` and `step [12]` name step 12, and so on for any whole number that
  stands apart. That's for the usual step words, where the line's first one begins the line or follows a
  space, and isn't in a rate.
- A line names no step if it has no step word, or only has one in a rate that's listed under Steps.
- Only tested: cutting the input into lines; labels; other numbers, such as those of `NaNInfinity`; a
  number's value, and so whether it's invalid; that words, ids in hex and banners aren't taken for numbers;
  and whether two wordings are the same, with or without a point. So are other steps and step words, such
  as `step 12/90`, `step 1,000` and dates; which of several step words wins; and that `substep 3` and
  `time step (60 s)` name none.

**Merging**

These hold with any bounds, or none.

- A line joins the waiting lines of the same wording, step and repeat, and no others. Its step is the one
  that it names, or else the one that its process named last.
- No line is dropped or counted twice while it waits. Unless output is lost, none is still waiting when
  chorus ends.
- The oldest message is ready just when all N processes have said it, or the wait from its first line is
  over.
- A process is never called silent for a message that it said.
- A message is LATE if and only if it was already written for other processes.
- A silent list has exactly those who are expected and haven't spoken, with one exception: a process that
  said the message earlier in that step, and has named a later step. That goes for a hung process too, if
  the model's steps have started again.
- A silent list is only left out if it's the same as the last one, in the same step, and no line of theirs
  in that step has been written since.
- Only tested: which of two steps is later, and that a message is written promptly once it's ready.

**Output lines**

- Each process that said a message is listed in exactly one of its lines, and nobody else is. A line's
  count is the number of processes that it lists.
- A line is marked INVALID if and only if its processes printed an invalid number, and it shows each one.
- A range holds the numbers of its line's processes, compared as doubles. Without `--digits`, both ends
  are numbers that they printed.
- A line is marked OUTLIER if and only if it has an outlier, by the rule under Outliers. No range mixes
  outliers with usual values. If there's a tie for the closest two thirds, either may be used.
- Late values are judged by the largest earlier batch, as under Outliers.
- A message's lines with nothing unusual all share one output line.
- SILENT lines name each process in the silent list once, and no other. Splitting the list by machine
  puts each process with its own.
- Only tested: what the last printed digit is worth, which is the least spread that the outlier rule
  uses; which outliers share a line; reading the host file; and the words after a silent list.

**Digits**

- A low end is never rounded up, nor a high end down. Each moves by less than one unit of its own last
  digit, compared exactly.
- Rounding keeps a number's sign and exponent. It pads nothing, leaves a decimal at least one digit after
  its point, and turns no other number into zero.
- `--digits` doesn't change a message's lines, their order, kinds, counts or process lists.
- An invalid number isn't shortened, nor is one that all of a line's processes printed alike.
- Each end is checked against the nearest value of another kind that was found, and stops short of it or
  stays as printed. Finding that value is only tested.
- Only tested: that an end is shortened to N digits or the fewest more, or at all; reading the option; and
  that the rest of the output stays the same.

**Bounds**

- Late or not, a number is judged by the first line of the bounds file that fits and has terms for it. If
  that line fits in several ways, the leftmost counts.
- A line is marked LOW, HIGH or fill if and only if each of its processes printed such a number.
- A LOW or HIGH number only shares a range with its own kind, and a fill value only with equal ones.
- Fill, LOW, HIGH and patchy values are never outliers, and take no part in judging other values.
- A message makes the run bad if and only if it has an INVALID, LOW or HIGH line, and no later message
  undoes that.
- Only tested: reading the bounds file; where a pattern fits; which LOW or HIGH numbers share a line; the
  order of lines and kinds; and naming the patterns that matched nothing.

The tests compare the output with a plain model's, check nearly half a million lines from 4,000
processes one by one, and read generated lines with and without the spaces before their signs.

Checked at run time: a message's lines have equally many numbers, a valid number is finite, a kept range
and a pair of bounds are in order, and a silent process is in the host file.

## Finding your way in the code

These modules in src/ are in the order that a line goes through them.

| Modules | Job |
|-|-|
| main, filter | They read the options and the input, and write what's ready. |
| labels, wording | They find a line's process, and split its text into a wording and numbers. |
| tokens, numbers, nonfinite, banners | They decide where each number ends, and which letters and stars are numbers. |
| steps, progress | They read and order steps, and follow which one each process is in. |
| merger, batch | They hold each message's lines until it's ready. |
| silence, machines | They decide who is named silent, and on which machine. |
| bounds, patterns, terms, outliers, summary | They judge each number's kind, and sum a message up as rows. |
| ranges, rounding, borders, report | They show ranges, apply `--digits` and write the lines. |

src/formats.stet and src/*_rules.stet define the terms that the claims use, and src/proofs/ has lemmas.
src/main.tests and src/end_to_end/ run the whole command on a simulated machine, and the scripts in test/
run the built one. To check a change, run `stet prove --thorough` and `stet test --thorough --scripts`.
NOTES.md has the rules that must always hold, and the finer ones that aren't given here.
