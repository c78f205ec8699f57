// Shows that each process ends up in one share.
part of machines

spec fn has_run_for(runs_by_name: Map<Text, List<Run>>, name: Text, process: Int) -> Bool {
  runs_by_name.get(name) is some(runs) and processes.covers(runs, process)
}

spec fn block_of(process: Int, blocks: [Block], count: Int) -> Int {
  require are_end_to_end(blocks, count), 0 <= process < count
  claim 0 <= result < blocks.size and blocks[result].run.first <= process <= blocks[result].run.last

  first = blocks[blocks.size - 1].run.first
  if first <= process {
    blocks.size - 1
  } else {
    block_of(process, blocks[..blocks.size - 1], first)
  }
}

proof fn in_one_share(shares: [Share], process: Process, owner: Text) {
  require shares.all_distinct(share => share.name)
  require every share in shares { share.processes.lists(process) == (share.name == owner) }
  claim shares.count(share => share.processes.lists(process))
    == Int(any share in shares { share.name == owner })
}
