// Writes output lines, which all have the form "step STEP KIND COUNT PROCESSES: TEXT".
import ./merger { Message, Output }
import ./summary { Row }
import ./wording { Step }

pub fn write(edit out: List<u8>, output: Output) {
  match output {
    :message(message) => write_message(edit out, message)
    :unlabeled(line) => write_line(edit out, none, "other", 1, "-", line)
  }
}

fn write_message(edit out: List<u8>, message: Message) {
  for row in summary.summarize(message.batch.sayings()) {
    text = message.batch.text_with(row.fields)
    write_line(
      edit out,
      message.step,
      kind_of(row, message.is_late),
      row.count,
      "{row.processes}",
      text,
    )
  }

  // Its count is 0, since it stands for no input line.
  if not message.silent.is_empty() {
    text = message.silent.size().with_noun("process", "processes")
    write_line(edit out, message.step, "SILENT", 0, "{message.silent}", text)
  }
}

// What needs attention is in capitals.
fn kind_of(row: Row, is_late: Bool) -> Text {
  var kinds = List<Str>()
  if is_late { kinds.push("LATE") }
  if row.is_invalid() { kinds.push("INVALID") }
  if row.is_outlier { kinds.push("OUTLIER") }
  if kinds.is_empty() { "said" } else { kinds.join(",") }
}

fn write_line(edit out: List<u8>, step: Step?, kind: Str, count: Int, who: Str, text: [u8]) {
  out.extend("step {step else "-"}  {kind.pad_end(7)} {"{count}".pad_start(4)}  {who}:")
  if not text.is_empty() { out.push(' ') }
  out.extend(text)
  out.push('\n')
}
