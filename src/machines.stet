// Knows which machine each process runs on, from a launcher's host file.
part proofs/machines

import ./processes { Process, ProcessCount, ProcessSet, Run }

// The processes of one line of the file. A machine may have several lines.
data Block { name: Text, run: Run }

pub type Machines {
  blocks: List<Block>,
  sizes: Map<Text, Int>,
  pub readonly process_count: ProcessCount,
}
  claim are_end_to_end(@blocks, @process_count)
  claim are_sizes_of(@sizes, @blocks)

// The blocks take the processes below `count` in order, so each process is in exactly one.
spec fn are_end_to_end(blocks: [Block], count: Int) -> Bool {
  count == (if blocks.last() is some(last) { last.run.last + 1 } else { 0 })
    and every at, block in blocks {
      block.run.first == (if at == 0 { 0 } else { blocks[at - 1].run.last + 1 })
        and every earlier in 0..at { blocks[earlier].run.last < block.run.first }
    }
}

spec fn size_of(name: Text, blocks: [Block]) -> Int {
  blocks.sum(block => if block.name == name { block.run.last - block.run.first + 1 } else { 0 })
}

spec fn are_sizes_of(sizes: Map<Text, Int>, blocks: [Block]) -> Bool {
  every name: Text { (sizes.get(name) else 0) == size_of(name, blocks) }
}

spec fn is_on(process: Int, name: Text, blocks: [Block]) -> Bool {
  any block in blocks {
    block.name == name and block.run.first <= process <= block.run.last
  }
}

// Some of one machine's processes, out of the `machine_size` that it has.
pub data Share { name: Text, processes: ProcessSet, machine_size: Int }

pub type BadFile = bad_line(Int) | too_many | empty

pub BadFile is Shown {
  fn text(self) -> LogLine {
    match self {
      :bad_line(number) => "line {number} should be NAME, NAME:COUNT or NAME slots=COUNT"
      :too_many => "it has more processes than MPI can number"
      :empty => "it names no machine"
    }
  }
}

// Each line takes the next processes, from 0 up.
pub fn Machines.parse(text: Str) -> Machines {
  var blocks = List<Block>(), sizes = Map<Text, Int>(), total: ProcessCount = 0
  for index, line in text.lines() {
    invariant are_end_to_end(blocks, total) and are_sizes_of(sizes, blocks)

    entry = line.cut('#').0
    if entry.is_blank() { continue }
    (name, count) = parse_entry(entry) else fail BadFile.bad_line(index + 1)
    if count > processes.max_processes - total { fail BadFile.too_many }

    blocks.push(Block { name, run: Run { first: total, last: total + count - 1 } })
    sizes.get_or_insert(name, 0) += count
    total += count
  }

  if total == 0 { fail BadFile.empty }
  Machines { blocks, sizes, process_count: total }
}

fn parse_entry(entry: Str) -> (Str, Int)? {
  (name, digits) = match entry.words().list() {
    [word] => (word.cut(':').0, word.cut(':').1 else "1")
    [word, slots] => (word, try slots.strip_prefix("slots="))
    else => return none
  }

  count = try digits.parse_digits(10)
  if name.is_empty() or count == 0 { none } else { (name, count) }
}

// Splits a set by machine, in the order of each share's first process.
pub fn Machines.shares(self, set: ProcessSet) -> List<Share> {
  require set.runs.all(run => run.last < @process_count)

  // Each process of the set is in exactly one share, which is its own machine's.
  claim every process: Process {
    result.count(share => share.processes.lists(process)) == Int(set.lists(process))
  }

  claim every share in result {
    share.machine_size == size_of(share.name, @blocks) and every process: Process {
      share.processes.lists(process) == (set.lists(process) and is_on(process, share.name, @blocks))
    }
  }

  var runs_by_name = Map<Text, List<Run>>()
  for at, run in set.runs {
    invariant every name: Text {
      every process: Process {
        has_run_for(runs_by_name, name, process)
          == (processes.covers(set.runs[..at], process) and is_on(process, name, @blocks))
      }
    }

    @share_out(run, edit runs_by_name)
  }

  shares = runs_by_name.map((name, runs) => Share {
    name,
    processes: ProcessSet.of_runs(runs),
    machine_size: @sizes[name],
  })

  prove every share in shares {
    every process: Process {
      share.processes.lists(process) == (set.lists(process) and is_on(process, share.name, @blocks))
    }
  }

  prove every process: Process {
    shares.count(share => share.processes.lists(process)) == Int(set.lists(process))
  } by {
    if set.lists(process) {
      owner = @blocks[block_of(process, @blocks, @process_count)].name
      prove has_run_for(runs_by_name, owner, process)
      prove any share in shares { share.name == owner }
      in_one_share(shares, process, owner)
    }
  }

  shares
}

fn Machines.share_out(self, run: Run, edit runs_by_name: Map<Text, List<Run>>) {
  claim every name: Text {
    every process: Process {
      has_run_for(runs_by_name, name, process)
        == (has_run_for(old runs_by_name, name, process)
          or (run.first <= process <= run.last and is_on(process, name, @blocks)))
    }
  }

  for at in @blocks.partition_point(block => block.run.last < run.first)..@blocks.size {
    invariant every name: Text {
      every process: Process {
        has_run_for(runs_by_name, name, process)
          == (has_run_for(old runs_by_name, name, process)
            or (run.first <= process <= run.last and is_on(process, name, @blocks[..at])))
      }
    }

    block = @blocks[at]
    if block.run.first > run.last { break }
    overlap = Run { first: max(run.first, block.run.first), last: min(run.last, block.run.last) }
    runs_by_name.get_or_insert(block.name, []).push(overlap)
  }
}
