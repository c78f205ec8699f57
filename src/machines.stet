// Knows which machine each process runs on, from a launcher's host file.
import ./processes { ProcessCount, ProcessSet, Run }

// The processes of one line of the file. A machine may have several lines.
data Block { name: Text, run: Run }

pub type Machines {
  blocks: List<Block>,
  sizes: Map<Text, Int>,
  pub readonly process_count: ProcessCount,
}

// Some of one machine's processes, out of the `machine_size` that it has.
pub data Share { name: Text, processes: ProcessSet, machine_size: Int }

pub type BadFile = bad_line(Int) | too_many | empty

pub BadFile is Shown {
  fn text(self) -> LogLine {
    match self {
      :bad_line(number) => "line {number} should be NAME, NAME:COUNT or NAME slots=COUNT"
      :too_many => "it has more processes than MPI can number"
      :empty => "it names no machine"
    }
  }
}

// Each line takes the next processes, from 0 up.
pub fn Machines.parse(text: Str) -> Machines {
  var blocks = List<Block>(), sizes = Map<Text, Int>(), total: ProcessCount = 0
  for index, line in text.lines() {
    entry = line.cut('#').0
    if entry.is_blank() { continue }
    (name, count) = parse_entry(entry) else fail BadFile.bad_line(index + 1)
    if count > processes.max_processes - total { fail BadFile.too_many }

    blocks.push(Block { name, run: Run { first: total, last: total + count - 1 } })
    sizes.get_or_insert(name, 0) += count
    total += count
  }

  if total == 0 { fail BadFile.empty }
  Machines { blocks, sizes, process_count: total }
}

fn parse_entry(entry: Str) -> (Str, Int)? {
  (name, digits) = match entry.words().list() {
    [word] => (word.cut(':').0, word.cut(':').1 else "1")
    [word, slots] => (word, try slots.strip_prefix("slots="))
    else => return none
  }

  count = try digits.parse_digits(10)
  if name.is_empty() or count == 0 { none } else { (name, count) }
}

// Splits a set by machine, in the order of each share's first process.
pub fn Machines.shares(self, set: ProcessSet) -> List<Share> {
  require set.runs.all(run => run.last < @process_count)

  var runs_by_name = Map<Text, List<Run>>()
  for run in set.runs {
    for block in @blocks[@blocks.partition_point(block => block.run.last < run.first)..] {
      if block.run.first > run.last { break }
      overlap = Run { first: max(run.first, block.run.first), last: min(run.last, block.run.last) }
      runs_by_name.get_or_insert(block.name, []).push(overlap)
    }
  }

  runs_by_name.map((name, runs) => Share {
    name,
    processes: ProcessSet.of_runs(runs),
    machine_size: @sizes[name],
  })
}
