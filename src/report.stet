// Writes output lines, which all have the form "step STEP KIND COUNT PROCESSES: TEXT".
import ./machines { Machines, Share }
import ./merger { Message, Output }
import ./processes { Process, ProcessSet }
import ./summary { Row }
import ./wording { Step }

pub fn write(edit out: List<u8>, output: Output, machines: Machines?) {
  match output {
    :message(message) => {
      write_message(edit out, message)
      for (who, text) in describe_silent(message.silent, machines) {
        write_line(edit out, message.step, "SILENT", 0, "{who}", text)  // It counts no input line.
      }
    }
    :unlabeled(line) => write_line(edit out, none, "other", 1, "-", line)
  }
}

fn write_message(edit out: List<u8>, message: Message) {
  for row in summary.summarize(message.batch.sayings()) {
    text = message.batch.text_with(row.fields)
    write_line(
      edit out,
      message.step,
      kind_of(row, message.is_late),
      row.count,
      "{row.processes}",
      text,
    )
  }
}

// Whole machines share one line, and so do processes that are the only silent one on theirs. Any
// other machine gets a line of its own.
fn describe_silent(silent: ProcessSet, machines: Machines?) -> List<(ProcessSet, Text)> {
  // Each silent process is named once, and no other is.
  claim every process: Process {
    result.count(line => line.0.lists(process)) == Int(silent.lists(process))
  }

  if silent.is_empty() { return [] }
  known = machines else return [(silent, count_of(silent))]

  var whole = List<Share>(), single = List<Share>(), lines = List<(ProcessSet, Text)>()
  shares = known.shares(silent)
  for at, share in shares {
    invariant every process: Process {
      times_in(whole, process)
          + times_in(single, process)
          + lines.count(line => line.0.lists(process))
        == times_in(shares[..at], process)
    }

    size = share.processes.size()
    if size == share.machine_size {
      whole.push(share)
    } else if size == 1 {
      single.push(share)
    } else {
      lines.push(
        (share.processes, "{count_of(share.processes)} of {share.machine_size} on {share.name}")
      )
    }
  }

  if not whole.is_empty() { lines.insert(0, together(whole, ", all of")) }
  if not single.is_empty() {
    lines.push(together(single, if single.size == 1 { " on" } else { ", one each on" }))
  }

  lines
}

spec fn times_in(shares: [Share], process: Process) -> Int {
  shares.count(share => share.processes.lists(process))
}

fn together(shares: [Share], link: Str) -> (ProcessSet, Text) {
  claim every process: Process { result.0.lists(process) == (times_in(shares, process) > 0) }

  all = ProcessSet.of_runs(shares.flat_map(share => share.processes.runs))
  (all, "{count_of(all)}{link} {shares.map(share => share.name).join(", ")}")
}

fn count_of(set: ProcessSet) -> Text { set.size().with_noun("process", "processes") }

// What needs attention is in capitals.
fn kind_of(row: Row, is_late: Bool) -> Text {
  var kinds = List<Str>()
  if is_late { kinds.push("LATE") }
  if row.is_invalid() { kinds.push("INVALID") }
  if row.is_outlier { kinds.push("OUTLIER") }
  if kinds.is_empty() { "said" } else { kinds.join(",") }
}

fn write_line(edit out: List<u8>, step: Step?, kind: Str, count: Int, who: Str, text: [u8]) {
  out.extend("step {step else "-"}  {kind.pad_end(7)} {"{count}".pad_start(4)}  {who}:")
  if not text.is_empty() { out.push(' ') }
  out.extend(text)
  out.push('\n')
}
