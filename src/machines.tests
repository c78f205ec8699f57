test "each launcher's host file is read" {
  text = each("a\na\nb\n", "a:2\r\nb:1", "# the job\na slots=2\n\n b  # spare")
  machines = Machines.parse(text)
  expect machines.process_count == 3
  expect machines.shares(ProcessSet.of([1, 2])) == [
    Share { name: "a", processes: ProcessSet.of([1]), machine_size: 2 },
    Share { name: "b", processes: ProcessSet.of([2]), machine_size: 1 },
  ]
}

test "a bad file is refused" {
  line = each("a:", "a:0", "a:-1", ":2", "a 2", "a slots=x", "a slots=1 b")
  expect Machines.parse("ok\n{line}") fails :bad_line(2)
  expect Machines.parse("a:2147483648\nb") fails :too_many
  expect Machines.parse("# nothing\n") fails :empty
}

type Name = a | b | c
type Slots = Int where 1 <= it <= 4

test "each process goes to its own machine" (lines: List<(Name, Slots)>, picks: List<u8>) {
  var text = "a\n", owners: List<Name> = [:a]
  for (name, slots) in lines {
    text.add("{name.name}:{slots}\n")
    owners.grow_by(slots, name)
  }

  picked: List<processes.Process> = picks.map(pick => processes.Process(Int(pick) % owners.size))
  shares = Machines.parse(text).shares(ProcessSet.of(picked))
  for process, owner in owners {
    holders = shares.filter(share => share.processes.has(process))
    expected = if picked.has(process) {
      "{owner.name} {owners.count(name => name == owner)}"
    } else {
      ""
    }

    expect holders.map(share => "{share.name} {share.machine_size}").join(",") == expected
  }
}
