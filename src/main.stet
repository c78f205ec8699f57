// chorus [OPTIONS] [FILE]
import cli
import io
import ./merger { Merger }
import ./report
import ./wording

type StepWord = Text
  where it.first_bytes(1).bytes.any(c => c.is_letter()), "must begin with a letter"

// Merges the output of many numbered processes, and writes each message once.
data Options {
  file: cli.FileOrDash?,  // read this, and not standard input
  // the word before a step's number, in place of step, nstep and the like
  step_words: List<StepWord>,
}

Options is cli.Cli { file as "FILE", step_words as "-s --step-word WORD" }

fn run(options: Options) {
  var merger = Merger.new(step_words(options))
  io.reader_or_stdin(options.file?.path()).each_line(line => merger.add(line))

  var out = List<u8>()
  while merger.take_oldest() is some(output) { report.write(edit out, output) }
  io.write_stdout(out)
}

fn step_words(options: Options) -> List<Text> {
  if options.step_words.is_empty() {
    wording.usual_step_words
  } else {
    options.step_words.map(word => Text(word))
  }
}

fn main() -> u8 {
  options = cli.read<Options>("chorus") catch e { return cli.report(e) }
  run(options) catch e { return io.report(2, "chorus: {e}") }
  0
}
