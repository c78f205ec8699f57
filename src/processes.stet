// Sets of process numbers, kept as runs, which print as "0-16,18,20-3999".
part proofs/processes

pub const max_processes = 1 << 31  // MPI numbers its processes with a C int.

pub type Process = Int where 0 <= it < max_processes
pub type ProcessCount = Int where 0 <= it <= max_processes

pub data Run { first: Process, last: Process } where first <= last

pub type ProcessSet { pub readonly runs: List<Run> }
  // The runs are in order and never touch, so no process is listed twice, and no list is shorter.
  claim are_apart(@runs)

spec fn are_apart(runs: [Run]) -> Bool {
  every j in 0..runs.size {
    every i in 0..j { runs[i].last + 1 < runs[j].first }
  }
}

pub spec fn covers(runs: [Run], process: Int) -> Bool {
  any run in runs { run.first <= process <= run.last }
}

pub spec fn ProcessSet.lists(self, process: Int) -> Bool { covers(@runs, process) }

pub spec fn ProcessSet.member_count(self) -> Int { @runs.sum(run => run.last - run.first + 1) }

pub fn ProcessSet.new() -> ProcessSet { ProcessSet { runs: [] } }

pub fn ProcessSet.of(processes: [Process]) -> ProcessSet {
  claim every process: Process { result.lists(process) == processes.has(process) }
  claim if processes.all_distinct(process => process) { result.member_count() == processes.size }

  set = ProcessSet.of_runs(processes.map(process => Run { first: process, last: process }))
  proof if processes.all_distinct(process => process) {
    count_is_of_listed(set, processes.map(process => Int(process)))
  }

  set
}

// The runs may overlap, and come in any order.
pub fn ProcessSet.of_runs(take runs: List<Run>) -> ProcessSet {
  claim every process: Process { result.lists(process) == covers(old runs, process) }

  runs.sort_by_int(run => run.first)
  var joined = List<Run>()
  for at, run in runs {
    invariant every process: Process { covers(joined, process) == covers(runs[..at], process) }

    if joined.last() is some(previous) and run.first <= previous.last + 1 {
      joined[joined.size - 1] = Run { first: previous.first, last: max(previous.last, run.last) }
    } else {
      joined.push(run)
    }
  }

  ProcessSet { runs: joined }
}

pub fn ProcessSet.union(take self, other: ProcessSet) -> ProcessSet {
  claim every process: Process {
    result.lists(process) == ((old self).lists(process) or other.lists(process))
  }

  claim if (every process: Process { not ((old self).lists(process) and other.lists(process)) }) {
    result.member_count() == (old self).member_count() + other.member_count()
  }

  both = ProcessSet.of_runs(@runs + other.runs)
  proof counts_add_up(old self, other, both)
  both
}

pub fn ProcessSet.without(self, other: ProcessSet) -> ProcessSet {
  claim every process: Process {
    result.lists(process) == (@lists(process) and not other.lists(process))
  }

  @others(max_processes).union(other).others(max_processes)
}

// Returns the processes below `count` that aren't in this set.
pub fn ProcessSet.others(self, count: ProcessCount) -> ProcessSet {
  claim every process: Process {
    result.lists(process) == (process < count and not @lists(process))
  }

  var gaps = List<Run>(), next = 0
  for run in @runs {
    end = min(run.first, count)
    if next < end { gaps.push(Run { first: next, last: end - 1 }) }
    next = run.last + 1
  }

  if next < count { gaps.push(Run { first: next, last: count - 1 }) }
  ProcessSet { runs: gaps }
}

pub fn ProcessSet.has(self, process: Process) -> Bool {
  claim result == @lists(process)

  at = @runs.partition_point(run => run.last < process)
  at < @runs.size and @runs[at].first <= process
}

pub fn ProcessSet.is_empty(self) -> Bool {
  claim result == every process: Process { not @lists(process) }

  @runs.is_empty()
}

pub fn ProcessSet.size(self) -> Int {
  claim result == @member_count()

  @runs.sum(run => run.last - run.first + 1)
}

pub ProcessSet is Equal

pub ProcessSet is Shown {
  fn text(self) -> Text {
    @runs
      .map(run => if run.first == run.last { "{run.first}" } else { "{run.first}-{run.last}" })
      .join(",")
  }
}
