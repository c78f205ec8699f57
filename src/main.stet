// chorus [OPTIONS] [FILE]
import cli
import io
import sockets
import ./bounds { BadLine, Bounds }
import ./filter
import ./machines { BadFile, Machines }
import ./merger { Merger, Settings }
import ./processes { max_processes }
import ./rounding { Precision }
import ./steps

type StepWord = Text
  where it.first_bytes(1).bytes.any(c => c.is_letter()), "must begin with a letter"

type JobSize = Int where 1 <= it <= max_processes
type Wait = Duration where it >= 0s, "can't be negative"

// Merges the output of many numbered processes, and writes each message once.
data Options {
  file: cli.FileOrDash?,  // read this, and not standard input
  processes: JobSize?,    // how many processes there are, numbered from 0
  machines: cli.File?,    // the job's host file, with a line NAME or NAME:COUNT for each machine
  bounds: cli.File?,      // a file of what's physical, with lines such as T= {150..350 fill -999}
  digits: Precision?,     // round the ends of ranges outward, to N significant digits
  wait: Wait = 5s,        // how long a message waits for stragglers
  // the word before a step's number, in place of step, nstep and the like
  step_words: List<StepWord>,
}

Options is cli.Cli {
  file as "FILE",
  processes as "-n --processes N",
  machines as "-m --machines FILE",
  bounds as "-b --bounds FILE",
  digits as "-d --digits N",
  wait as "-w --wait TIME",
  step_words as "-s --step-word WORD"
}

type CountsDiffer { listed: Int, given: Int }

// Returns the exit code.
fn run(options: Options) -> u8 {
  machines = options.machines.map(file => Machines.parse(io.read_text(file.path())))
  listed = machines?.process_count
  if (listed, options.processes) is (some(in_file), some(given)) and in_file != given {
    fail CountsDiffer { listed: in_file, given }
  }

  words = step_words(options)
  bounds = options.bounds.map(file => Bounds.parse(io.read(file.path()), words)) else Bounds.new()
  settings = Settings {
    step_words: words,
    process_count: listed else options.processes,
    wait: options.wait,
    bounds,
  }

  input = io.reader_or_stdin(options.file?.path())
  findings = filter.run(input, Merger.new(settings), machines, options.digits)
  for line in bounds.line_numbers() {
    if not findings.matched.has(line) { Log.line("chorus: --bounds: line {line} matched nothing") }
  }

  if options.bounds is not none and findings.has_bad_line { 1 } else { 0 }
}

fn step_words(options: Options) -> List<Text> {
  if options.step_words.is_empty() {
    steps.usual_step_words
  } else {
    options.step_words.map(word => Text(word))
  }
}

fn run_and_report(options: Options) -> u8 {
  run(options) catch e {
    return match e {
      io.Error(cause) => io.report(2, "chorus: {cause}")
      BadFile(problem) => io.report(2, "chorus: --machines: {problem}")
      BadLine(line) => io.report(2, "chorus: --bounds: line {line.number} {line.problem}")
      CountsDiffer(counts) => io.report(
        2,
        "chorus: --machines has {counts.listed} processes, but --processes is {counts.given}",
      )
      filter.OutputLost(lost) if lost.cause.reason is :closed => 141  // As for `| head`.
      filter.OutputLost(lost) => io.report(3, "chorus: output was lost: {lost.cause}")
    }
  }
}

fn main() -> u8 {
  options = cli.read<Options>("chorus") catch e { return cli.report(e) }

  // The last lines before a hung job is stopped matter most, so they're written first.
  (exit_code, received) =
    sockets.until_signal([:int, :term, :hup], 30s, () => run_and_report(options))
  if received is some(signal) { Signals.exit_with_signal(signal) }
  exit_code
}
