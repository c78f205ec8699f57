# Reviews

## 2027-01-08, at 02fccf8

Tried on the built tool: Fortran, C and NumPy number formats, packed and overflowed fields, text that
resembles a number or a step, a run whose steps start again, live pipes and signals, links, a file
replaced or cut short while it's read, a full disk, and the tool's own output. 1,500 random logs, with
and without `-d`, gave no panic, lost line or changed mark. 51,000 pairs of numbers, at 1 to 17 digits,
were rounded as Python's decimals round them. Two million lines, a million processes, 300,000 repeats
and a 30 MB line each took under four seconds. No bug was found in `--digits`.

### Bugs, worst first

In these, the file `bounds` has the one line `T= {150..350} K`.

**1. A number that ends with its point, such as `91234.`, makes another message.** Fortran's `G12.5`
prints that for 10,000 to 99,999, `F8.0` always does, and NumPy's arrays do for whole values.

    $ printf '%s\n' '0: step 1 T= 280.10 K' '1: step 1 T= 91234. K' '2: step 1 T= 280.30 K' \
        '3: step 1 T= 280.20 K' | chorus -n 4 -b bounds
    step 1  said       3  0,2-3: step 1 T= [280.10..280.30] K
    step 1  SILENT     0  1: 1 process
    step 1  said       1  1: step 1 T= 91234. K

It exits with 0, and nothing is on standard error. Process 1 should be HIGH and not silent, with exit
code 1, as it is for `91234.0` (NOTES.md, rules 7 and 11). Without `-b` it should be an OUTLIER, and is
again `said` and SILENT. Likewise, where the others print `ps= 101325. Pa`, a process that prints
`ps= NaN Pa` or `ps=******** Pa` is called silent (rule 10). README.md's limits only have `1.-2.`, where
two numbers touch, and these have spaces around them.

**2. An infinity that touches another invalid number isn't marked.** `Infinity` fills a field of eight,
so `2F8.2` prints two with no space between.

    $ printf '%s\n' '0: step 1 T=  280.10  281.20' '1: step 1 T=InfinityInfinity' \
        '2: step 1 T=  280.30  281.40' | chorus -n 3 -b bounds
    step 1  said       2  0,2: step 1 T= [280.10..280.30] [281.20..281.40]
    step 1  SILENT     0  1: 1 process
    step 1  said       1  1: step 1 T=InfinityInfinity

It exits with 0, and does the same for `T=     NaNInfinity`. Process 1 should be INVALID and not silent,
with exit code 1 (rule 10), as it is for `280.10Infinity` and `Infinity Infinity`.

**3. A commit id or a checksum is marked INVALID, and fails a healthy run.**

    $ printf '%s\n' '0: commit 7e512ab' '0: T= 280 K' | chorus -n 1 -b bounds
    step -  INVALID    1  0: commit 7e512ab
    step -  said       1  0: T= 280 K

It exits with 1. No number here is invalid, so the line should be `said`, with exit code 0. `4d3000f`
does it too. README.md expects checksums in hex, and when 4,000 processes each printed an MD5 sum, 108
were marked INVALID.

**4. A process is called silent when two neighboring fields both overflow.** That's how a blow-up looks
in `2F8.2`.

    $ printf '%s\n' '0: step 1 T=  280.10  281.20' '1: step 1 T=****************' \
        '2: step 1 T=  280.30  281.40' | chorus -n 3
    step 1  said       2  0,2: step 1 T= [280.10..280.30] [281.20..281.40]
    step 1  SILENT     0  1: 1 process
    step 1  INVALID    1  1: step 1 T=****************

There should be no SILENT line. Rule 10 says that stars don't get their process called silent, and
README.md's limits don't have this case. `-nan(ind)`, which Microsoft's C prints, also gets a false
SILENT line when the others print `0.5`.

### For the owner to decide

Each of these follows README.md or NOTES.md, and was seen. Each could hurt a user.

- **When the steps start again, a dead process isn't named.** Processes 0 to 2 print `step N T= 280` for
  steps 1 to 3, as a spin-up. Then only 0 and 1 print steps 1 and 2 again. With `-n 3`, there's no SILENT
  line, even after the wait. Process 2 counts as done with its repeats, until the second run reaches the
  first one's last step. README.md's limit says that it's named at the next message that it misses, but
  here it misses them all.
- **If only process 0 prints the step,** everyone else is called silent in every step, and so is process 0
  for their lines. Once a process skips a line, values from different steps share a range.
- **Other steps merge too:** `{"step": 3}` with `{"step": 4}`, `step 12.0` with `step 13.0`, two times on
  `step 08-Jan-2027`, and `timestep=60 nstep=5` with `nstep=6`.
- **Some invalid numbers come out as `said`,** with a false SILENT line, and exit code 0 under `-b`:
  `* T= ***** *` in a box, a row that has overflowed entirely (`************`), `T: nanK` and
  `qmin-Infinity`.
- **So do wild values that fill their fields:** `280.1009123.456`, and the whole numbers in `12-9999`
  and `w-300`.
- **Healthy text fails a run under `-b`,** and nothing can exempt it: `no NaN found`, `Run complete ***`
  and `[INF] ok` are all INVALID.
- **Without bounds, a blow-up on over a third of the processes has no mark.** 280, 281, 282, 1e30 and
  1e30 are `said [280..1e30]`. So are just 280 and 1e30.
- **A signal can make up a value.** If it comes when only `T= 28` of `T= 280.4` has been read, that's an
  OUTLIER, with no sign that the line was cut. A signal cut a line of a plain FILE at the first try.
- **Without N, a script's own `20270108: job starts` is a process,** and twenty million are called silent.
- **`--digits` can mislead a little.** At 2, `[1.0..1.1]` reaches past the OUTLIER 1.05, which NOTES.md
  asks about, and the addresses `10.128.33.7` and `10.129.33.7` become `[10.1..10.2].33.7`.
