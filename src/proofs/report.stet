// Carries the claims about rows over to output lines.
part of report

spec fn times_in(shares: [Share], process: Process) -> Int {
  shares.count(share => share.processes.lists(process))
}

proof fn in_one_row(rows: [Row], process: Process) {
  require summary.lists_nobody_twice(rows)
  claim rows.count(row => row.processes.lists(process))
    == Int(any row in rows { row.processes.lists(process) })
}

proof fn row_shows_invalid(row: Row, saying: summary.Saying, said: PrintedLine, line: Line) {
  require summary.stands_for(row, saying), batch.is_saying_of(saying, said), is_line_of(line, row)
  claim flags_invalid(line, said)
}

proof fn row_shows_bounds(
  row: Row,
  saying: summary.Saying,
  said: PrintedLine,
  line: Line,
  fit: Fit,
) {
  require summary.follows_terms(row, saying, fit),
    batch.is_saying_of(saying, said),
    is_line_of(line, row)
  claim flags_bounds(line, said, fit)
}
