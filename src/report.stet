// Writes output lines, which all have the form "step STEP KIND COUNT PROCESSES: TEXT".
part proofs/report

import ./batch { PrintedLine }
import ./bounds { Fit }
import ./kinds { Kind }
import ./machines { Machines, Share }
import ./merger { Message, Output }
import ./numbers
import ./processes { Process, ProcessSet }
import ./ranges { Shortening }
import ./rounding { Precision }
import ./steps { Step }
import ./summary { Row }

// An output line that stands for `count` input lines.
data Line { kind: Text, count: Int, who: ProcessSet, text: List<u8>, is_bad: Bool }

// What the output so far has shown, and which lines of the bounds file fitted it.
pub data Findings { has_bad_line: Bool = false, matched: Set<Int> = Set() }

pub fn write(
  edit out: List<u8>,
  edit findings: Findings,
  output: Output,
  machines: Machines?,
  precision: Precision?,
) {
  // One bad line is never forgotten, and nothing else counts as one.
  claim if output is :message(message) {
    if lines_of(message, precision) returns lines {
      findings.has_bad_line == (old findings.has_bad_line or any line in lines { line.is_bad })
    }
  } else {
    findings.has_bad_line == old findings.has_bad_line
  }

  match output {
    :message(message) => {
      findings.matched.extend(message.fit.line_numbers)
      for line in lines_of(message, precision) {
        if line.is_bad { findings.has_bad_line = true }
        write_line(edit out, message.step, line.kind, line.count, "{line.who}", line.text)
      }

      for (who, text) in describe_silent(message.silent, machines) {
        write_line(edit out, message.step, "SILENT", 0, "{who}", text)  // It counts no input line.
      }
    }
    :unlabeled(line) => write_line(edit out, none, "other", 1, "-", line)
  }
}

// The line is marked if and only if the process printed an invalid number, and shows each one.
spec fn flags_invalid(line: Line, said: PrintedLine) -> Bool {
  line.kind.contains("INVALID") == (any text in said.printed { numbers.value_of(text) is none })
    and every text in said.printed {
      numbers.value_of(text) is not none or line.text.contains(text)
    }
}

spec fn printed_any(said: PrintedLine, fit: Fit, kind: Kind) -> Bool {
  any at, text in said.printed {
    numbers.value_of(text) is some(value) and fit.terms_at(at).kind_of(value) == kind
  }
}

// The line has each of these marks if and only if the process printed such a number.
spec fn flags_bounds(line: Line, said: PrintedLine, fit: Fit) -> Bool {
  opaque
  line.kind.contains("LOW") == printed_any(said, fit, :low)
    and line.kind.contains("HIGH") == printed_any(said, fit, :high)
    and line.kind.contains("fill") == printed_any(said, fit, :fill)
}

fn lines_of(message: Message, precision: Precision?) -> List<Line> {
  // Each speaker is listed in exactly one line, and nobody else is in any.
  claim every process: Process {
    result.count(line => line.who.lists(process)) == Int(message.batch.speakers.has(process))
  }

  claim every line in result { 0 < line.count == line.who.member_count() }
  claim result.sum(line => line.count) == message.batch.speakers.size
  claim every line in result {
    every said in message.batch.lines {
      if line.who.lists(said.process) {
        flags_invalid(line, said) and flags_bounds(line, said, message.fit)
      }
    }
  }

  claim every line in result {
    line.is_bad
      == (line.kind.contains("INVALID") or line.kind.contains("LOW") or line.kind.contains("HIGH"))
  }

  // So what's proved of the rows' ranges and outliers holds for the lines too. The rows don't
  // depend on the precision, so it can only change a line's text.
  claim if summary.summarize(message.batch.sayings(), message.fit, message.earlier) returns summed {
    result.size == summed.size and every at, row in summed {
      is_line_of(result[at], row) and result[at].kind == kind_of(row, message.is_late)
    }
  }

  sayings = message.batch.sayings()
  rows = summary.summarize(sayings, message.fit, message.earlier)
  shortening = precision.map(digits => Shortening.of(rows, digits))
  lines = rows.map(row => line_of(row, message, shortening))
  prove every process: Process {
    lines.count(line => line.who.lists(process)) == Int(message.batch.speakers.has(process))
  } by {
    in_one_row(rows, process)
    prove lines.count(line => line.who.lists(process))
      == rows.count(row => row.processes.lists(process))
    prove message.batch.speakers.has(process) == any saying in sayings { saying.process == process }
  }

  prove every index, line in lines {
    every at, said in message.batch.lines {
      if line.who.lists(said.process) {
        flags_invalid(line, said) and flags_bounds(line, said, message.fit)
      }
    }
  } by {
    prove summary.stands_for(rows[index], sayings[at])
    row_shows_invalid(rows[index], sayings[at], said, line)
    row_shows_bounds(rows[index], sayings[at], said, line, message.fit)
  }

  lines
}

spec fn is_line_of(line: Line, row: Row) -> Bool {
  line.count == row.count
    and identical(line.who, row.processes)
    and line.kind.contains("INVALID") == (any field in row.fields { field is :invalid(_) })
    and line.kind.contains("LOW") == row.has(:low)
    and line.kind.contains("HIGH") == row.has(:high)
    and line.kind.contains("OUTLIER") == row.has(:outlier)
    and line.kind.contains("fill") == row.has(:fill)
    and line.is_bad == (line.kind.contains("INVALID") or row.has(:low) or row.has(:high))
    and every field in row.fields {
      if field is :invalid(text) { line.text.contains(text) }
    }
}

fn line_of(row: Row, message: Message, shortening: Shortening?) -> Line {
  claim is_line_of(result, row)
  claim result.kind.contains("LATE") == message.is_late
  claim result.kind == kind_of(row, message.is_late)

  Line {
    kind: kind_of(row, message.is_late),
    count: row.count,
    who: row.processes,
    text: message.batch.text_with(ranges.show(row, shortening)),
    is_bad: row.is_bad(),
  }
}

// Whole machines share one line, and so do processes that are the only silent one on theirs. Any
// other machine gets a line of its own.
fn describe_silent(silent: ProcessSet, machines: Machines?) -> List<(ProcessSet, Text)> {
  // Each silent process is named once, and no other is.
  claim every process: Process {
    result.count(line => line.0.lists(process)) == Int(silent.lists(process))
  }

  if silent.is_empty() { return [] }
  known = machines else return [(silent, count_of(silent))]

  var whole = List<Share>(), single = List<Share>(), lines = List<(ProcessSet, Text)>()
  shares = known.shares(silent)
  for at, share in shares {
    invariant every process: Process {
      times_in(whole, process)
          + times_in(single, process)
          + lines.count(line => line.0.lists(process))
        == times_in(shares[..at], process)
    }

    size = share.processes.size()
    if size == share.machine_size {
      whole.push(share)
    } else if size == 1 {
      single.push(share)
    } else {
      lines.push(
        (share.processes, "{count_of(share.processes)} of {share.machine_size} on {share.name}")
      )
    }
  }

  if not whole.is_empty() { lines.insert(0, together(whole, ", all of")) }
  if not single.is_empty() {
    lines.push(together(single, if single.size == 1 { " on" } else { ", one each on" }))
  }

  lines
}

fn together(shares: [Share], link: Str) -> (ProcessSet, Text) {
  claim every process: Process { result.0.lists(process) == (times_in(shares, process) > 0) }

  all = ProcessSet.of_runs(shares.flat_map(share => share.processes.runs))
  (all, "{count_of(all)}{link} {shares.map(share => share.name).join(", ")}")
}

fn count_of(set: ProcessSet) -> Text { set.size().with_noun("process", "processes") }

// What needs attention is in capitals.
fn kind_of(row: Row, is_late: Bool) -> Text {
  claim result.contains("LATE") == is_late
  claim result.contains("INVALID") == any field in row.fields { field is :invalid(_) }
  claim result.contains("LOW") == row.has(:low)
  claim result.contains("HIGH") == row.has(:high)
  claim result.contains("OUTLIER") == row.has(:outlier)
  claim result.contains("fill") == row.has(:fill)

  var kinds = List<Str>()
  if is_late { kinds.push("LATE") }
  if row.is_invalid() { kinds.push("INVALID") }
  if row.has(:low) { kinds.push("LOW") }
  if row.has(:high) { kinds.push("HIGH") }
  if row.has(:outlier) { kinds.push("OUTLIER") }
  if row.has(:fill) { kinds.push("fill") }
  text: Text = if kinds.is_empty() { "said" } else { kinds.join(",") }

  // Stating all six marks as one fact saves the prover a long search.
  prove text.contains("LATE") == is_late
    and text.contains("INVALID") == row.is_invalid()
    and text.contains("LOW") == row.has(:low)
    and text.contains("HIGH") == row.has(:high)
    and text.contains("OUTLIER") == row.has(:outlier)
    and text.contains("fill") == row.has(:fill)

  text
}

fn write_line(edit out: List<u8>, step: Step?, kind: Str, count: Int, who: Str, text: [u8]) {
  out.extend("step {step else "-"}  {kind.pad_end(7)} {"{count}".pad_start(4)}  {who}:")
  if not text.is_empty() { out.push(' ') }
  out.extend(text)
  out.push('\n')
}
