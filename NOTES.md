# Notes

## Rules that must always hold

Where the program breaks one of these today, README.md lists that under Known faults.

1. Each input line is counted in exactly one output line.
2. A list of processes names exactly those that said the message.
3. Messages from different model steps never merge.
4. An invalid number is never hidden inside a range. Apart from README.md's limits, it's marked in every
   form that's listed there, and no bad value is hidden by a point that ends it or infinities that touch.
5. A range, as it's shown, holds every number that it stands for, with its sign. A distant outlier stays
   out of it, unless it's `patchy`.
6. No line is held for longer than the wait, apart from time spent writing earlier output.
7. A process that said a message is never called silent for it, even if its numbers are invalid, touch
   each other or end with a point. That doesn't reach the wordings under README.md's limits.
8. A late value that's distant from the larger batch written before it is marked, and never shares a
   range with a usual one, unless it's `patchy`.
9. A process that hangs partway through a message's repeats is named silent. That doesn't reach one that
   has announced a later step, as under README.md's limits.
10. A fill value never shares a range with any other value. Any other valid number outside its bounds is
    marked LOW or HIGH, and never shares a range with one that's inside them or beyond the other end.
11. Bounds never change a line's step, who is counted for a message, or who is called silent.
12. `--digits` changes only the ends of ranges, and not the lines, their order, kinds, counts or process
    lists, or the exit code. An end moves outward, by less than one unit of its own last digit. It never
    takes in a value of another kind that the range didn't hold unrounded, among the lines written
    together.

## Other rules

### Steps

- A step is a whole number, or a stamp such as `2027-01-08_06:00`, after the line's first step word
  that has one. Case, a plus sign and leading zeros don't matter.
- A date that begins with its year may have slashes, and spaces before its time, which are shown as
  `_`. The seconds of `06:00:30.25` keep their fraction. `step 12/90` is step 12.
- All steps that Fortran prints as equally many stars are one step, which comes after every number of
  that width.
- A process has reached the furthest step that it has named, even if it then names an earlier one.
  Every step is later than the time before the first.

### Numbers and words

- Digits that follow a letter, as in `no2` or `node17`, are wording. After `_`, they're a number.
  So is a step that touches its word, as in `step12` or `step no2`.
- Letters after `-` or `_` go on with a word, so `nan-inf-check` and `550e8400-e29b` are each one word.
- The sign rule comes before an exponent, so `12.5E-0.32` is 12.5 and -0.32. An invalid number counts as
  a number for that rule, so `NaN-Infinity` is two.
- An exponent needs no letter if it has three digits and at most one comes before the point. So
  `-.1234+105` is one number, and `20.5-100` is two.
- A point that's padding is passed over in a row that begins with stars, as in `***** 3.`, and before
  a step's bracket, so `step (12.)` is step 12. `*****.` counts as stars alone.
- In a banner after a colon, any padding counts as a space, and the capitals are A to Z. Its text may
  have numbers and name a step, but its stars name none.
- A word of several NaNs and infinities may touch a unit wherever one may, as in `T=nannanK`.
- `1.#IND` and the like stand for decimals, in just that case. So `qmin-1.#IND` has a sign, and they
  may touch any unit.

### Output

- Lines with the same invalid text in the same place merge, so a NaN on every process is one line.
- Fewer than three values have no outlier. Where most agree exactly, their spread counts as one unit
  of the finest printed digit.
- Up to eight different outliers on each side get a line each. More are grouped by the same gap rule.
- Machines that are wholly silent share a line, and so do those with one silent process. Any other
  machine with silent processes gets its own.
- Padding is written as one space. Other bytes pass through, even if they aren't UTF-8.
- For spacing, a sign that touches a point, as in `max.-0.5` or `12.-0.5`, touches a word or number.
- A last line with no newline is counted, even if a signal or a read error cut it short.

### Bounds

- A pattern is fitted to a wording, where a number is no part of a word. So `T={0..}` fits `T=280K`,
  and `{0..}` fits `out_17`. Fits may overlap, and one whose terms all lose still counts as a match.
- The words that a pattern may not cut have letters of any script, so `T= {}` doesn't fit `ΔT= 5`.
- The text outside a pattern's braces is read as a line of the log. So `NaN`, `step12` and stars that
  aren't a banner are numbers there, and are refused.
- In a pattern, a point that touches the next braces is wording, so `{}.{}` fits `1.2.3`.
- In a bounds file, `#` only begins a comment at the start of a line, spaces aside. The file needn't be
  UTF-8, and may have CR LF or a byte-order mark. Only its first bad line is named.
- `{..}`, `{0 .. 5}` and `{fill -999.}` are malformed, and `{0...5}` ends at .5.
- If fill values are equal as doubles but differ in their digits, both ends are shown.
- Patterns that matched nothing are named after a signal too, but not after a read error or lost output.

### Digits

- A carry fills the place of a missing 0, so `.99996` can become `1.0000`. It never changes an exponent,
  even one with no letter, so `9.99996+105` can become `10.000+105`.
- A number's kind is its own, so a usual number in an INVALID or OUTLIER line is usual. A patchy one is
  usual too. An end is compared with other values by its digits, and not as a double, and may keep more
  than 17.
- Only a number that a process printed can be invalid. So the largest double is rounded like any other
  end, to `1.80E+308` at 3 digits.
