type Small = Int where 0 <= it < 24

// Reads a printed list back, as a person would.
fn read_back(text: Str) -> List<Int> {
  var listed = List<Int>()
  for part in text.split(',') {
    if part.is_empty() { continue }
    (first, last) = part.cut('-')
    from = first.to_int() else panic("not a number")
    to = (last else first).to_int() else panic("not a number")
    for process in from..=to { listed.push(process) }
  }

  listed
}

expect "{ProcessSet.of([7, 1, 0, 2, 5, 8, 1])}" == "0-2,5,7-8"
expect "{ProcessSet.of([max_processes - 1, 0])}" == "0,2147483647"
expect "{ProcessSet.of([0, 3, 4, 9]).others(7)}" == "1-2,5-6"
expect "{ProcessSet.new().others(max_processes)}" == "0-2147483647"

test "a printed union reads back as its members" (left: List<Small>, right: List<Small>) {
  set = ProcessSet.of(left.map(n => Process(n))).union(ProcessSet.of(right.map(n => Process(n))))
  var members = List<Int>()
  for process in 0..24 {
    is_member = left.has(process) or right.has(process)
    expect set.has(process) == is_member
    if is_member { members.push(process) }
  }

  expect read_back("{set}") == members
  expect set.size() == members.size
}
