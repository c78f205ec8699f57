// Sets of process numbers, kept as runs, which print as "0-16,18,20-3999".

pub const max_processes = 1 << 31  // MPI numbers its processes with a C int.

pub type Process = Int where 0 <= it < max_processes
pub type ProcessCount = Int where 0 <= it <= max_processes

pub data Run { first: Process, last: Process } where first <= last

pub type ProcessSet { pub readonly runs: List<Run> }
  // The runs are in order and never touch, so no process is listed twice, and no list is shorter.
  claim are_apart(@runs)

spec fn are_apart(runs: [Run]) -> Bool {
  every j in 0..runs.size {
    every i in 0..j { runs[i].last + 1 < runs[j].first }
  }
}

pub spec fn covers(runs: [Run], process: Int) -> Bool {
  any run in runs { run.first <= process <= run.last }
}

pub spec fn ProcessSet.lists(self, process: Int) -> Bool { covers(@runs, process) }

spec fn members_of(runs: [Run]) -> [Int] {
  claim result.size == runs.sum(run => run.last - run.first + 1)
  claim every process in result { covers(runs, process) }
  claim every process: Process {
    if covers(runs, process) { result.has(process) }
  }

  run = runs.last() else return []
  prove every process in run.first..run.last + 1 {
    range_list(run.first, run.last + 1)[process - run.first] == process
  }

  prove every process in run.first..run.last + 1 {
    range_list(run.first, run.last + 1).has(process)
  }

  members_of(runs[..runs.size - 1]) + range_list(run.first, run.last + 1)
}

pub spec fn ProcessSet.member_count(self) -> Int { @runs.sum(run => run.last - run.first + 1) }

pub fn ProcessSet.new() -> ProcessSet { ProcessSet { runs: [] } }

pub fn ProcessSet.of(processes: [Process]) -> ProcessSet {
  claim every process: Process { result.lists(process) == processes.has(process) }
  claim if processes.all_distinct(process => process) { result.member_count() == processes.size }

  set = ProcessSet.of_runs(processes.map(process => Run { first: process, last: process }))
  proof if processes.all_distinct(process => process) {
    count_is_of_listed(set, processes.map(process => Int(process)))
  }

  set
}

// The runs may overlap, and come in any order.
pub fn ProcessSet.of_runs(take runs: List<Run>) -> ProcessSet {
  claim every process: Process { result.lists(process) == covers(old runs, process) }

  runs.sort_by_int(run => run.first)
  var joined = List<Run>()
  for at, run in runs {
    invariant every process: Process { covers(joined, process) == covers(runs[..at], process) }

    if joined.last() is some(previous) and run.first <= previous.last + 1 {
      joined[joined.size - 1] = Run { first: previous.first, last: max(previous.last, run.last) }
    } else {
      joined.push(run)
    }
  }

  ProcessSet { runs: joined }
}

pub fn ProcessSet.union(take self, other: ProcessSet) -> ProcessSet {
  claim every process: Process {
    result.lists(process) == ((old self).lists(process) or other.lists(process))
  }

  claim if (every process: Process { not ((old self).lists(process) and other.lists(process)) }) {
    result.member_count() == (old self).member_count() + other.member_count()
  }

  both = ProcessSet.of_runs(@runs + other.runs)
  proof counts_add_up(old self, other, both)
  both
}

// Returns the processes below `count` that aren't in this set.
pub fn ProcessSet.others(self, count: ProcessCount) -> ProcessSet {
  claim every process: Process {
    result.lists(process) == (process < count and not @lists(process))
  }

  var gaps = List<Run>(), next = 0
  for run in @runs {
    end = min(run.first, count)
    if next < end { gaps.push(Run { first: next, last: end - 1 }) }
    next = run.last + 1
  }

  if next < count { gaps.push(Run { first: next, last: count - 1 }) }
  ProcessSet { runs: gaps }
}

pub fn ProcessSet.has(self, process: Process) -> Bool {
  claim result == @lists(process)

  at = @runs.partition_point(run => run.last < process)
  at < @runs.size and @runs[at].first <= process
}

pub fn ProcessSet.is_empty(self) -> Bool {
  claim result == every process: Process { not @lists(process) }

  @runs.is_empty()
}

pub fn ProcessSet.size(self) -> Int {
  claim result == @member_count()

  @runs.sum(run => run.last - run.first + 1)
}

pub ProcessSet is Equal

pub ProcessSet is Shown {
  fn text(self) -> Text {
    @runs
      .map(run => if run.first == run.last { "{run.first}" } else { "{run.first}-{run.last}" })
      .join(",")
  }
}

proof fn members_are_distinct(runs: [Run]) {
  require are_apart(runs)
  claim members_of(runs).all_distinct(process => process)

  if runs.size > 0 { members_are_distinct(runs[..runs.size - 1]) }
}

// A set's size is how many processes it lists.
pub proof fn count_is_of_listed(set: ProcessSet, listed: [Int]) {
  require listed.all_distinct(process => process)
  require every process in listed { set.lists(process) }
  claim listed.size <= set.member_count()
  claim (listed.size == set.member_count()) == every process: Process {
    if set.lists(process) { listed.has(process) }
  }

  members_are_distinct(set.runs)
  pigeonhole(listed, process => process, members_of(set.runs))
  if (every process: Process {
    if set.lists(process) { listed.has(process) }
  }) {
    pigeonhole(members_of(set.runs), process => process, listed)
  }
}

// So a set of processes below `count` has them all if it's that large.
pub proof fn full_set_has_all(set: ProcessSet, count: ProcessCount) {
  require every process: Process {
    if set.lists(process) { process < count }
  }

  claim set.member_count() <= count
  claim (set.member_count() == count) == every process in 0..count { set.lists(process) }

  members_are_distinct(set.runs)
  pigeonhole_in_range(members_of(set.runs), process => process, 0, count)
  if (every process in 0..count { set.lists(process) }) {
    count_is_of_listed(set, range_list(0, count))
  }
}

proof fn counts_add_up(left: ProcessSet, right: ProcessSet, both: ProcessSet) {
  require every process: Process {
    both.lists(process) == (left.lists(process) or right.lists(process))
  }

  claim if (every process: Process { not (left.lists(process) and right.lists(process)) }) {
    both.member_count() == left.member_count() + right.member_count()
  }

  if (every process: Process { not (left.lists(process) and right.lists(process)) }) {
    members_are_distinct(left.runs)
    count_is_of_listed(both, members_of(left.runs) + members_of(right.runs))
  }
}

// The same, for a set and a list of other processes.
pub proof fn full_pair_has_all(set: ProcessSet, others: [Int], count: ProcessCount) {
  require every process: Process {
    if set.lists(process) { process < count }
  }

  require others.all_distinct(process => process)
  require every process in others { 0 <= process < count and not set.lists(process) }
  claim (set.member_count() + others.size == count)
    == every process in 0..count { set.lists(process) or others.has(process) }

  members_are_distinct(set.runs)
  all = members_of(set.runs) + others
  pigeonhole_in_range(all, process => process, 0, count)
  if (every process in 0..count { set.lists(process) or others.has(process) }) {
    pigeonhole(range_list(0, count), process => process, all)
  }
}
