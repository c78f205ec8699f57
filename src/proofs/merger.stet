// Lemmas about a topic's rounds.
part of merger

proof fn full_rounds_are_finished(rounds: [Round], count: ProcessCount?) {
  require are_in_order(rounds, count else processes.max_processes)
  require every round in rounds {
    round.held is none and count is some(known) and round.written.member_count() == known
  }

  claim is_finished(rounds, -1, count)

  if count is some(known) {
    prove every round in rounds {
      every process: Process { process >= known or round.written.lists(process) }
    } by {
      processes.full_set_has_all(round.written, known)
    }
  }
}
