# Reviews

Each review describes the commit that it names. These of their bugs are still open:

- From the first, bug 4: fields of stars that touch, which README.md now lists as a limit, and `-nan(ind)`.
- From the second, bugs 3, 4 and 5.

## 2027-01-08, at 02fccf8

Tried on the built tool: Fortran, C and NumPy number formats, packed and overflowed fields, text that
resembles a number or a step, a run whose steps start again, live pipes and signals, links, a file
replaced or cut short while it's read, a full disk, and the tool's own output. 1,500 random logs, with
and without `-d`, gave no panic, lost line or changed mark. 51,000 pairs of numbers, at 1 to 17 digits,
were rounded as Python's decimals round them. Two million lines, a million processes, 300,000 repeats
and a 30 MB line each took under four seconds. No bug was found in `--digits`.

### Bugs, worst first

In these, the file `bounds` has the one line `T= {150..350} K`.

**1. A number that ends with its point, such as `91234.`, makes another message.** Fortran's `G12.5`
prints that for 10,000 to 99,999, `F8.0` always does, and NumPy's arrays do for whole values.

    $ printf '%s\n' '0: step 1 T= 280.10 K' '1: step 1 T= 91234. K' '2: step 1 T= 280.30 K' \
        '3: step 1 T= 280.20 K' | chorus -n 4 -b bounds
    step 1  said       3  0,2-3: step 1 T= [280.10..280.30] K
    step 1  SILENT     0  1: 1 process
    step 1  said       1  1: step 1 T= 91234. K

It exits with 0, and nothing is on standard error. Process 1 should be HIGH and not silent, with exit
code 1, as it is for `91234.0` (NOTES.md, rules 7 and 11). Without `-b` it should be an OUTLIER, and is
again `said` and SILENT. Likewise, where the others print `ps= 101325. Pa`, a process that prints
`ps= NaN Pa` or `ps=******** Pa` is called silent (rule 10). README.md's limits only have `1.-2.`, where
two numbers touch, and these have spaces around them.

**2. An infinity that touches another invalid number isn't marked.** `Infinity` fills a field of eight,
so `2F8.2` prints two with no space between.

    $ printf '%s\n' '0: step 1 T=  280.10  281.20' '1: step 1 T=InfinityInfinity' \
        '2: step 1 T=  280.30  281.40' | chorus -n 3 -b bounds
    step 1  said       2  0,2: step 1 T= [280.10..280.30] [281.20..281.40]
    step 1  SILENT     0  1: 1 process
    step 1  said       1  1: step 1 T=InfinityInfinity

It exits with 0, and does the same for `T=     NaNInfinity`. Process 1 should be INVALID and not silent,
with exit code 1 (rule 10), as it is for `280.10Infinity` and `Infinity Infinity`.

**3. A commit id or a checksum is marked INVALID, and fails a healthy run.**

    $ printf '%s\n' '0: commit 7e512ab' '0: T= 280 K' | chorus -n 1 -b bounds
    step -  INVALID    1  0: commit 7e512ab
    step -  said       1  0: T= 280 K

It exits with 1. No number here is invalid, so the line should be `said`, with exit code 0. `4d3000f`
does it too. README.md expects checksums in hex, and when 4,000 processes each printed an MD5 sum, 108
were marked INVALID.

**4. A process is called silent when two neighboring fields both overflow.** That's how a blow-up looks
in `2F8.2`.

    $ printf '%s\n' '0: step 1 T=  280.10  281.20' '1: step 1 T=****************' \
        '2: step 1 T=  280.30  281.40' | chorus -n 3
    step 1  said       2  0,2: step 1 T= [280.10..280.30] [281.20..281.40]
    step 1  SILENT     0  1: 1 process
    step 1  INVALID    1  1: step 1 T=****************

There should be no SILENT line. Rule 10 says that stars don't get their process called silent, and
README.md's limits don't have this case. `-nan(ind)`, which Microsoft's C prints, also gets a false
SILENT line when the others print `0.5`.

### For the owner to decide

Each of these follows README.md or NOTES.md, and was seen. Each could hurt a user.

- **When the steps start again, a dead process isn't named.** Processes 0 to 2 print `step N T= 280` for
  steps 1 to 3, as a spin-up. Then only 0 and 1 print steps 1 and 2 again. With `-n 3`, there's no SILENT
  line, even after the wait. Process 2 counts as done with its repeats, until the second run reaches the
  first one's last step. README.md's limit says that it's named at the next message that it misses, but
  here it misses them all.
- **If only process 0 prints the step,** everyone else is called silent in every step, and so is process 0
  for their lines. Once a process skips a line, values from different steps share a range.
- **Other steps merge too:** `{"step": 3}` with `{"step": 4}`, `step 12.0` with `step 13.0`, two times on
  `step 08-Jan-2027`, and `timestep=60 nstep=5` with `nstep=6`.
- **Some invalid numbers come out as `said`,** with a false SILENT line, and exit code 0 under `-b`:
  `* T= ***** *` in a box, a row that has overflowed entirely (`************`), `T: nanK` and
  `qmin-Infinity`.
- **So do wild values that fill their fields:** `280.1009123.456`, and the whole numbers in `12-9999`
  and `w-300`.
- **Healthy text fails a run under `-b`,** and nothing can exempt it: `no NaN found`, `Run complete ***`
  and `[INF] ok` are all INVALID.
- **Without bounds, a blow-up on over a third of the processes has no mark.** 280, 281, 282, 1e30 and
  1e30 are `said [280..1e30]`. So are just 280 and 1e30.
- **A signal can make up a value.** If it comes when only `T= 28` of `T= 280.4` has been read, that's an
  OUTLIER, with no sign that the line was cut. A signal cut a line of a plain FILE at the first try.
- **Without N, a script's own `20270108: job starts` is a process,** and twenty million are called silent.
- **`--digits` can mislead a little.** At 2, `[1.0..1.1]` reaches past the OUTLIER 1.05, which NOTES.md
  asks about, and the addresses `10.128.33.7` and `10.129.33.7` become `[10.1..10.2].33.7`.

## 2027-01-08, at d991cea

The code is the same as above, so those bugs still stand. This review looked away from number formats.
Tried on the built tool: step words alone and together, rates and stamps, labels, host files, other
languages and colors, the printed text, odd waits, and solvers that repeat unevenly or loop. Interleaved
logs, written in pieces of 1 to 300 bytes with waits of 0 to 20 ms, had each line counted once, for its
own process and step. Nothing went wrong with `nohup`, a stop and a resume, a terminal, FIFOs, pipes that
don't block, a signal with a slow reader, or output appended to the input. Nothing panicked.

### Bugs, worst first

**1. A step word is ignored if an earlier `-s` gives the start of it, and so steps merge.** README.md
advises `-s step_` for `step_3`. Since that replaces the usual words, a user keeps `step` as well:

    $ printf '%s\n' '0: step_1 T= 280' '1: step_2 T= 290' | chorus -n 2 -s step -s step_
    step -  said       2  0-1: step_[1..2] T= [280..290]

Steps 1 and 2 should stay apart (NOTES.md, rule 3), as they do with `-s step_ -s step`. README.md says
that `-s` can be repeated, and gives its order no meaning. There's no warning. `-s step -s step-`,
`-s step -s step_count` and `-s time -s time-step` do the same to their second word.

**2. The rate `ms/time step` names a step, so steps merge and healthy processes are called silent.**

    $ printf '%s\n' '0: step 1' '1: step 2' '0: ms/time step: 12' '1: ms/time step: 12' \
        '0: T= 280' '1: T= 290' | chorus -n 2
    step 1  said       1  0: step 1
    step 1  SILENT     0  1: 1 process
    step 2  said       1  1: step 2
    step 2  SILENT     0  0: 1 process
    step 12  said       2  0-1: ms/time step: 12
    step 12  said       2  0-1: T= [280..290]

There's no step 12. 280 is in step 1 and 290 in step 2, so they shouldn't merge (rule 3). README.md says
that a step word in a rate names no step, and `ms/step`, `ms/timestep` and `ms per time step` name none.
If both are in step 1, and their timings are 12 and 13, each is called silent for the timing and for
`T=`, which both said (rule 7). `ms per model step: 12` does that too.

**3. A word with `inf` or `nan` beside an accented letter is marked INVALID, and fails a healthy run.**
The file `bounds` is as above.

    $ echo '0: seuil inférieur: T= 280 K' | chorus -n 1 -b bounds
    step -  INVALID    1  0: seuil inférieur: T= 280 K

It exits with 1. That's French for "lower threshold", so it should be `said`, with exit code 0, as
`inferieur` is. The place names `Nançay` and `Hénan` are INVALID too. And the pattern
`seuil inférieur: T= {150..350}` is refused, for "a number outside braces".

**4. A file's name is printed with a space in it, if it has a step.**

    $ echo '0: wrote run.step0012.nc' | chorus -n 1
    step 12  said       1  0: wrote run.step 0012.nc

No process printed that name. It should be `run.step0012.nc`, since README.md says that spacing follows
a message's first line. `cd step12` becomes `cd step 12`.

**5. A message from scattered processes keeps 10 to 80 times the memory that README.md gives.** That's
some 400 bytes, plus 50 for each number. With `-n 4000 -w 10ms`, let each even process print
`step N soil T= 280` in each step. 1,000 steps took 37 MB and 4,000 took 133 MB, which is 32 KB for each
message. Processes 0 to 1999 took 13 MB for the same 4,000 steps. With five processes in every sixteen,
as when only land tiles speak, it's 5 KB each, so a million such messages would take 5 GB.

### For the owner to decide

Each of these was seen, and could hurt a user, but neither README.md nor NOTES.md clearly rules it out.

- **Too small an N turns the checks off.** A host file with just `node1` and `node2`, as
  `scontrol show hostnames` prints it, gives N = 2. Then `2: T= NaN K` and `3: T= 912 K` are `other`, and
  `-b` exits with 0, with nothing on standard error. `n[1-2]:2` and `a,b,c,d` are each one machine.
- **A wild value that comes early is never marked.** If process 0 prints 912.4 more than a wait before
  the others print 280.1 to 280.3, it's `said`, and they're LATE.
- **A blow-up that fades with distance has no outlier.** 3,800 processes print 10 to 29, and each of 200
  more prints 1.3 times the last. Without bounds, that's `said [10..1.419e+24]`.
- **A step in a file's name moves its writer there.** In step 13, after `0: wrote run.step0012.nc`,
  process 0's `T= 280` is in step 12, and it's called silent for the others' `T=`.
- **A healthy run can end with SILENT lines.** A solver that converges sooner in the last step is named,
  even if its process then prints `done`.
- **More steps that merge:** `step 2027-01-08 06Z` with `12Z`, `step 20270108 06:00` with `12:00`,
  `step 2027-01-08_06.00.00` with `06.30.00`, `step 2027.01.08` with `2027.01.09`, and `step 1e+06` with
  `2e+06`.
- **Color codes hide the word after them.** A bold `step 1` merges with a bold `step 2`, and a red `NaN`
  is `said`, with exit code 0 under `-b`.
- **A time of day or a count with commas is judged in pieces.** `06:01:00` is an OUTLIER among three of
  `06:00:59`, and so is `2,003` beside `1,998` and `1,999`. `1,024` beside `998` and `999` is called silent.
- **Two more for the lists above:** the norm `||r||_inf = 1e-6` is INVALID, and `NaN91234.56`, where the
  second field is full, is `said` and called silent.
- **SIGUSR1 and SIGXCPU, which schedulers can send before a time limit, lose what's held.** A waiting
  `T= NaN` was never written.
- **README.md's 30,000 lines a second falls as the job grows.** With `host=nid000017` in each line, ten
  steps sorted by process took 0.6 s for 4,000 processes, 12 s for 16,000, and over a minute for 40,000.
- **`-s étape` is refused,** with "must begin with a letter".
