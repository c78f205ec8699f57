// How numbers are read from a line and shown, whether they're valid or not.
import server/scenarios
import ../main { expect_output }

test "numbers don't run together after a line in which they touch" with scenarios {
  expect_output(
    "",
    ["0: u**** 1****", "1: u 3 1 2"],
    ["step -  said       1  1: u 3 1 2", "step -  INVALID    1  0: u **** 1 ****"],
  )
}

test "a negative number that fills its field is an outlier, and not silence" with scenarios {
  expect_output(
    "-n 4",
    [
      "0: step 1 q= 0.12000E-01 0.10000E-06",
      "1: step 1 q= 0.13000E-01 0.12000E-06",
      "2: step 1 q= 0.14000E-01-0.32000E-01",
      "3: step 1 q= 0.15000E-01 0.11000E-06",
    ],
    [
      "step 1  said       3  0-1,3: step 1 q= [0.12000E-01..0.15000E-01] [0.10000E-06..0.12000E-06]",
      "step 1  OUTLIER    1  2: step 1 q= 0.14000E-01 -0.32000E-01",
    ],
  )
}

test "a number that has lost both its zero and its E is still one number" with scenarios {
  expect_output(
    "-n 5",
    ["0: q 0.1234E+01", "1: q 0.1235E+01", "2: q -.1234+105", "3: q -.1234+999", "4: q 0.1236E+01"],
    [
      "step -  said       3  0-1,4: q [0.1234E+01..0.1236E+01]",
      "step -  OUTLIER    1  2: q -.1234+105",
      "step -  INVALID    1  3: q -.1234+999",
    ],
  )
}

test "packed numbers make one message, whatever their signs" with scenarios {
  expect_output(
    "-n 4",
    [
      "0: step 2 u,v,w= 0.31000E+01-0.42000E+01-0.10000E+00",
      "1: step 2 u,v,w=-0.25000E+01 0.18000E+01-0.30000E+00",
      "2: step 2 u,v,w= 0.12000E+01-0.15000E+01 0.20000E+00",
      "3: step 2 u,v,w=-0.50000E+00 0.36000E+01 0.10000E+00",
    ],
    [
      "step 2  said       4  0-3: step 2 u,v,w= [-0.25000E+01..0.31000E+01] [-0.42000E+01..0.36000E+01] [-0.30000E+00..0.20000E+00]",
    ],
  )
}

test "a negative number that touches a word keeps its sign" with scenarios {
  expect_output(
    "-n 4",
    ["0: step 4 qmin-0.32", "1: step 4 qmin 9.50", "2: step 4 qmin-0.30", "3: step 4 qmin-0.31"],
    [
      "step 4  said       3  0,2-3: step 4 qmin [-0.32..-0.30]",
      "step 4  OUTLIER    1  1: step 4 qmin 9.50",
    ],
  )
}

test "versions, dates and spans come out as they were printed" with scenarios {
  expect_output(
    "-n 2",
    [
      "0: step 5 netcdf-4.9.2 on 2027-01-08, levels 1-5 at 0.5-1.5 km, L-inf 0.1234-105",
      "1: step 5 netcdf-4.9.2 on 2027-01-08, levels 1-7 at 0.5-1.5 km, L-inf 0.5678-105",
    ],
    [
      "step 5  said       2  0-1: step 5 netcdf-4.9.2 on 2027-01-08, levels 1-[5..7] at 0.5-1.5 km, L-inf [0.1234-105..0.5678-105]",
    ],
  )
}

test "a sign that touched still does, but a range gets a space" with scenarios {
  expect_output(
    "-n 2",
    ["0: step 6 tend+1.50+2.25-3.00", "1: step 6 tend+1.50-2.25-3.00"],
    ["step 6  said       2  0-1: step 6 tend+1.50 [-2.25..+2.25]-3.00"],
  )
}

test "the first line decides where a sign may touch, and any other value gets a space"
    with scenarios {
  expect_output(
    "",
    ["0: q-1.5 2.-0.5 t=-1.5 u -1.5", "1: q -Inf 2. 0.5 t= 1.5 u-1.5"],
    [
      "step -  said       1  0: q-1.5 2.-0.5 t=-1.5 u -1.5",
      "step -  INVALID    1  1: q-Inf 2. 0.5 t=1.5 u -1.5",
    ],
  )
}

test "a point after a number is shown where the first line has it" with scenarios {
  expect_output(
    "-n 3",
    [
      "0: step 2 ps= 101325. Pa",
      "1: step 2 ps= NaN Pa",
      "2: step 2 ps= 101300. Pa",
      "0: q [1.5 2.5]",
      "1: q [1.  2. ]",
      "2: q [2. 3.]",
      "0: took 12.5.",
      "1: took 12.",
      "2: took 13.",
      "0: u,v= 4.5, 7.5",
      "1: u,v= 4., 7.",
      "2: u,v= 5., 8.",
    ],
    [
      "step 2  said       2  0,2: step 2 ps= [101300..101325]. Pa",
      "step 2  INVALID    1  1: step 2 ps= NaN. Pa",
      "step 2  said       3  0-2: q [[1..2] [2..3]]",
      "step 2  said       3  0-2: took [12..13].",
      "step 2  said       3  0-2: u,v= [4..5], [7..8]",
    ],
  )
}

test "a blow-up that ends with its point is marked, and isn't silent" with scenarios {
  expect_output(
    "-n 4 -b bounds",
    [
      "0: step 1 T= 280.10 K",
      "1: step 1 T= 91234. K",
      "2: step 1 T= 280.30 K",
      "3: step 1 T= 280.20 K",
    ],
    [
      "step 1  said       3  0,2-3: step 1 T= [280.10..280.30] K",
      "step 1  HIGH       1  1: step 1 T= 91234 K",
    ],
    patterns: [`T= {150..350}`],
    exit_code: 1,
  )
}

test "a sign may touch an invalid number, or begin one" with scenarios {
  expect_output(
    "-n 4",
    [
      "0: step 3 flux 1.000 0.250",
      "1: step 3 flux 1.000-Infinity",
      "2: step 3 flux   NaN-.500",
      "3: step 3 flux 1.000-0.750",
    ],
    [
      "step 3  said       2  0,3: step 3 flux 1.000 [-0.750..0.250]",
      "step 3  INVALID    1  1: step 3 flux 1.000 -Infinity",
      "step 3  INVALID    1  2: step 3 flux NaN -.500",
    ],
  )
}

test "an invalid number may touch its unit" with scenarios {
  expect_output(
    "-n 4",
    [
      "0: step 1 T=280.1K u=3.5m/s level=info",
      "1: step 1 T=nanK u=3.6m/s level=info",
      "2: step 1 T=280.3K u=-infm/s level=info",
      "3: step 1 T=280.2K u=3.7m/s level=info",
    ],
    [
      "step 1  said       2  0,3: step 1 T=[280.1..280.2]K u=[3.5..3.7]m/s level=info",
      "step 1  INVALID    1  1: step 1 T=nanK u=3.6m/s level=info",
      "step 1  INVALID    1  2: step 1 T=280.3K u=-infm/s level=info",
    ],
  )
}

test "NaNS and Microsoft's spellings are invalid numbers" with scenarios {
  expect_output(
    "-n 5",
    [
      "0: step 2 q 0.5 found 0 NaNs",
      "1: step 2 q 1.#IND found 0 NaNs",
      "2: step 2 q -1.#IND found 0 NaNs",
      "3: step 2 q NaNS found 0 NaNs",
      "4: step 2 q 1.#INF00e+000 found 0 NaNs",
    ],
    [
      "step 2  said       1  0: step 2 q 0.5 found 0 NaNs",
      "step 2  INVALID    1  1: step 2 q 1.#IND found 0 NaNs",
      "step 2  INVALID    1  2: step 2 q -1.#IND found 0 NaNs",
      "step 2  INVALID    1  3: step 2 q NaNS found 0 NaNs",
      "step 2  INVALID    1  4: step 2 q 1.#INF00e+000 found 0 NaNs",
    ],
  )
}

test "infinities that touch are marked, and aren't silent" with scenarios {
  expect_output(
    "-n 4 -b bounds",
    [
      "0: step 1 T=  280.10  281.20",
      "1: step 1 T=InfinityInfinity",
      "2: step 1 T=     NaNInfinity",
      "3: step 1 T=  280.30  281.40",
      "0: info from Nanning",
      "1: info from Nanning",
      "2: info from Nanning",
      "3: info from Nanning",
    ],
    [
      "step 1  said       2  0,3: step 1 T= [280.10..280.30] [281.20..281.40]",
      "step 1  INVALID    1  1: step 1 T= Infinity Infinity",
      "step 1  INVALID    1  2: step 1 T= NaN Infinity",
      "step 1  said       4  0-3: info from Nanning",
    ],
    patterns: [`T= {150..350}`],
    exit_code: 1,
  )
}

test "stars that begin a row of numbers aren't a banner" with scenarios {
  expect_output(
    "-n 3",
    [
      "0: *** step 3 ***",
      "1: *** step 3 ***",
      "2: *** step 3 ***",
      "0:   1.0 2.0",
      "1: ***** 2.0",
      "2:   1.1 2.0",
      "0: **********",
      "1: **********",
      "2: **********",
    ],
    [
      "step 3  said       3  0-2: *** step 3 ***",
      "step 3  said       2  0,2: [1.0..1.1] 2.0",
      "step 3  INVALID    1  1: ***** 2.0",
      "step 3  said       3  0-2: **********",
    ],
  )
}

test "stars that begin a row are marked, though a number there ends with its point" with scenarios {
  expect_output(
    "-n 2",
    ["0:   1.0 2.5", "1: ***** 3."],
    ["step -  said       1  0: 1.0 2.5", "step -  INVALID    1  1: ***** 3"],
  )
}

test "invalid numbers that touch or begin a row are marked, but a banner isn't" with scenarios {
  expect_output(
    "-n 2",
    [
      "0: T=280.5 281.5K",
      "1: T=nannanK",
      "0: 1.0 2.5",
      "1: ***** 3.",
      "0: run: *** AT step 7 ***",
      "1: run: *** AT step 7 ***",
      "0: q 1.0 2.0 3.0",
      "1: q NaN-InfInf",
    ],
    [
      "step -  said       1  0: T=280.5 281.5K",
      "step -  INVALID    1  1: T=nan nanK",
      "step -  said       1  0: 1.0 2.5",
      "step -  INVALID    1  1: ***** 3",
      "step 7  said       2  0-1: run: *** AT step 7 ***",
      "step 7  said       1  0: q 1.0 2.0 3.0",
      "step 7  INVALID    1  1: q NaN -Inf Inf",
    ],
  )
}

test "a banner after a colon doesn't fail a healthy run" with scenarios {
  expect_output(
    "-n 1 -b bounds",
    [
      "0: ocean: *** WARNING *** restart is old",
      "0: slurmstepd: error: *** JOB 12345 ON node1 CANCELLED ***",
      "0: T= 280 K",
    ],
    [
      "step -  said       1  0: ocean: *** WARNING *** restart is old",
      "step -  said       1  0: slurmstepd: error: *** JOB 12345 ON node1 CANCELLED ***",
      "step -  said       1  0: T= 280 K",
    ],
    patterns: [`T= {150..350}`],
  )
}

test "a commit id or a checksum doesn't fail a healthy run" with scenarios {
  expect_output(
    "-n 1 -b bounds",
    ["0: commit 7e512ab", "0: commit 12e4567", "0: run 550e8400-e29b", "0: T= 280 K"],
    [
      "step -  said       1  0: commit 7e512ab",
      "step -  said       1  0: commit 12e4567",
      "step -  said       1  0: run 550e8400-e29b",
      "step -  said       1  0: T= 280 K",
    ],
    patterns: [`T= {150..350}`],
  )
}

test "stars that are no banner, and too-large numbers that are no id, are invalid" with scenarios {
  expect_output(
    "-n 1 -b bounds",
    [
      "0: task: *** of ***",
      "0: ITER: *** RANK: ***",
      "0: NX *** NY ***",
      "0: ocean: *** WARNING *** T= ***** K",
      "0: q 1e999",
      "0: r 0.1234567E400",
      "0: s 1234567e+999",
    ],
    [
      "step -  INVALID    1  0: task: *** of ***",
      "step -  INVALID    1  0: ITER: *** RANK: ***",
      "step -  INVALID    1  0: NX *** NY ***",
      "step -  INVALID    1  0: ocean: *** WARNING *** T= ***** K",
      "step -  INVALID    1  0: q 1e999",
      "step -  INVALID    1  0: r 0.1234567E400",
      "step -  INVALID    1  0: s 1234567e+999",
    ],
    patterns: [`T= {150..350}`],
    exit_code: 1,
  )
}
