// Lemmas about a topic's rounds.
part of merger

proof fn full_rounds_are_finished(rounds: [Round], count: ProcessCount?) {
  require are_in_order(rounds, count else processes.max_processes)
  require every round in rounds {
    round.held is none and count is some(known) and round.written.member_count() == known
  }

  claim is_finished(rounds, -1, count)

  if count is some(known) {
    prove every round in rounds {
      every process: Process { process >= known or round.written.lists(process) }
    } by {
      processes.full_set_has_all(round.written, known)
    }
  }
}

proof fn complete_round_has_all(rounds: [Round], position: Int, count: ProcessCount?) {
  require are_in_order(rounds, count else processes.max_processes), 0 <= position < rounds.size
  claim has_everyone(rounds[position], count)
    == (count is some(known) and rounds[position].said_by() == known)

  if count is some(known) {
    round = rounds[position]
    held = if round.held is some(batch) {
      batch.speakers.keys().map(process => Int(process))
    } else {
      []
    }

    prove every process: Process {
      round.records(process) == (round.written.lists(process) or held.has(process))
    }

    processes.full_pair_has_all(round.written, held, known)
  }
}
