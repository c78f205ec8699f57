// Ties a set's size to the processes that it lists.
part of processes

spec fn members_of(runs: [Run]) -> [Int] {
  claim result.size == runs.sum(run => run.last - run.first + 1)
  claim every process in result { covers(runs, process) }
  claim every process: Process {
    if covers(runs, process) { result.has(process) }
  }

  run = runs.last() else return []
  prove every process in run.first..run.last + 1 {
    range_list(run.first, run.last + 1)[process - run.first] == process
  }

  prove every process in run.first..run.last + 1 {
    range_list(run.first, run.last + 1).has(process)
  }

  members_of(runs[..runs.size - 1]) + range_list(run.first, run.last + 1)
}

proof fn members_are_distinct(runs: [Run]) {
  require are_apart(runs)
  claim members_of(runs).all_distinct(process => process)

  if runs.size > 0 { members_are_distinct(runs[..runs.size - 1]) }
}

// A set's size is how many processes it lists.
pub proof fn count_is_of_listed(set: ProcessSet, listed: [Int]) {
  require listed.all_distinct(process => process)
  require every process in listed { set.lists(process) }
  claim listed.size <= set.member_count()
  claim (listed.size == set.member_count()) == every process: Process {
    if set.lists(process) { listed.has(process) }
  }

  members_are_distinct(set.runs)
  pigeonhole(listed, process => process, members_of(set.runs))
  if (every process: Process {
    if set.lists(process) { listed.has(process) }
  }) {
    pigeonhole(members_of(set.runs), process => process, listed)
  }
}

// So a set of processes below `count` has them all if it's that large.
pub proof fn full_set_has_all(set: ProcessSet, count: ProcessCount) {
  require every process: Process {
    if set.lists(process) { process < count }
  }

  claim set.member_count() <= count
  claim (set.member_count() == count) == every process in 0..count { set.lists(process) }

  members_are_distinct(set.runs)
  pigeonhole_in_range(members_of(set.runs), process => process, 0, count)
  if (every process in 0..count { set.lists(process) }) {
    count_is_of_listed(set, range_list(0, count))
  }
}

// The same, for a set and a list of other processes.
pub proof fn full_pair_has_all(set: ProcessSet, others: [Int], count: ProcessCount) {
  require every process: Process {
    if set.lists(process) { process < count }
  }

  require others.all_distinct(process => process)
  require every process in others { 0 <= process < count and not set.lists(process) }
  claim (set.member_count() + others.size == count)
    == every process in 0..count { set.lists(process) or others.has(process) }

  members_are_distinct(set.runs)
  all = members_of(set.runs) + others
  pigeonhole_in_range(all, process => process, 0, count)
  if (every process in 0..count { set.lists(process) or others.has(process) }) {
    pigeonhole(range_list(0, count), process => process, all)
  }
}

proof fn counts_add_up(left: ProcessSet, right: ProcessSet, both: ProcessSet) {
  require every process: Process {
    both.lists(process) == (left.lists(process) or right.lists(process))
  }

  claim if (every process: Process { not (left.lists(process) and right.lists(process)) }) {
    both.member_count() == left.member_count() + right.member_count()
  }

  if (every process: Process { not (left.lists(process) and right.lists(process)) }) {
    members_are_distinct(left.runs)
    count_is_of_listed(both, members_of(left.runs) + members_of(right.runs))
  }
}
