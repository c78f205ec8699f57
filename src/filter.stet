// Feeds the input to a Merger as it arrives, and writes each message when it's ready.
import io
import tasks
import ./machines { Machines }
import ./merger { Merger, Output }
import ./report { Findings }
import ./rounding { Precision }

const write_size = 1 << 16

pub data OutputLost { cause: io.Error }

type Reading = go_on | ended | failed(io.Error)

// If it's canceled, or the input can't be read, it still writes all that it holds.
pub fn run(
  take input: io.Reader,
  take merger: Merger,
  machines: Machines?,
  precision: Precision?,
) -> Findings {
  // Unless output is lost, it ends by emptying the merger.
  claim if succeeds or fails io.Error(_) { last Merger.take_oldest returned none }
  claim if succeeds or fails io.Error(_) {
    after Merger.add(_, _, _) returned _ { Merger.take_oldest returned none }
  }

  // This clock stops while we write. Otherwise a slow reader of the output, such as a pager, would
  // make stragglers of processes whose lines are only waiting in the pipe.
  var now = 0s, reading = Reading.go_on, findings = Findings {}
  while reading is :go_on and not tasks.is_canceled() {
    started = Clock.monotonic()
    searched = input.buffered().size
    reading = read_more(
      edit input,
      if merger.deadline() is some(deadline) { deadline - now } else { forever },
    )
    add_whole_lines(edit merger, edit input, searched, now + (Clock.monotonic() - started))
    now += Clock.monotonic() - started

    write_all(edit findings, machines, precision, () => merger.take_ready(now))
  }

  if not input.buffered().is_empty() { merger.add(input.buffered(), now) }
  write_all(edit findings, machines, precision, () => merger.take_oldest())

  if reading is :failed(cause) { fail cause }
  findings
}

fn read_more(edit input: io.Reader, limit: Duration) -> Reading {
  had = input.buffered().size
  outcome = tasks.within(limit, () => {
    size = input.fill(had + 1) catch e { return Reading.failed(e) }
    if size > had { Reading.go_on } else { Reading.ended }
  })

  match outcome {
    :whole(reading) => reading
    :cut_short(_) => :go_on
  }
}

// The first `searched` bytes are known to have no newline, so a long line is only searched once.
fn add_whole_lines(edit merger: Merger, edit input: io.Reader, searched: Int, now: Duration) {
  end = searched + (input.buffered()[searched..].find_last('\n') else return)
  for line in input.buffered()[..end].split('\n') { merger.add(line, now) }
  input.skip(end + 1)
}

fn write_all(
  edit findings: Findings,
  machines: Machines?,
  precision: Precision?,
  next: fn() -> Output?,
) {
  var out = List<u8>()
  while next() is some(output) {
    report.write(edit out, edit findings, output, machines, precision)
    if out.size >= write_size { flush(edit out) }
  }

  if not out.is_empty() { flush(edit out) }
}

fn flush(edit out: List<u8>) {
  tasks.uncanceled(forever, () => io.write_stdout(out)) catch cause { fail OutputLost { cause } }
  out.clear()
}
