// Finds which process printed a line, from the label that its launcher put before it.
import ./processes { Process }

pub data Labeled { process: Process, text: [u8] }

// Returns none for a line with no label, such as one of the launcher's own.
pub fn read(line: [u8]) -> Labeled? {
  start = line.trim_start()
  if start.strip_prefix("[") is some(rest) { bracketed(rest) } else { with_colon(start) }
}

// Slurm's `srun --label` writes "17: text". The space tells that from a time, such as 17:05.
fn with_colon(line: [u8]) -> Labeled? {
  (number, rest) = line.cut(':')
  text = try rest
  if text.first() is some(next) and not next.is_space() { return none }
  labeled(number, text)
}

// MPICH writes "[17] text", and Open MPI writes "[1,17]<stdout>:text", where 1 is the job.
fn bracketed(after_bracket: [u8]) -> Labeled? {
  (inside, rest) = after_bracket.cut(']')
  text = try rest
  (_, some(number)) = inside.cut(',') else return labeled(inside, text)
  untagged = try (text.strip_prefix("<stdout>:") else text.strip_prefix("<stderr>:"))
  labeled(number, untagged)
}

fn labeled(number: [u8], text: [u8]) -> Labeled? {
  process = try Process.of(try number.parse_digits(10))
  Labeled { process, text: text.trim() }
}

test "each launcher's label is read" {
  line = each("17: a b", "  0017:  a b \r", "[17] a b", "[1,17]<stdout>:a b", "[1,17]<stderr>: a b")
  expect read(line) == Labeled { process: 17, text: "a b" }
}

expect read("3:") == Labeled { process: 3, text: "" }

test "a line with no well-formed label has no process" {
  line =
    each("", "srun: error", "17:05 up", "17", "-1: a", "2147483648: a", "[x] a", "[1,2] a", "[3")
  expect read(line) is none
}
