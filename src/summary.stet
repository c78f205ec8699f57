// Sums up what many processes said in the same words, as a few rows.
import ./numbers { Number, Valid }
import ./outliers { Bands }
import ./processes { Process, ProcessSet }

// One input line, without its wording.
pub data Saying { process: Process, numbers: List<Number> }

// What a row shows in the place of one number. Only valid numbers can be the ends of a range.
pub type Field = range(low: Valid, high: Valid) | invalid([u8])

// One output line, which stands for `count` input lines.
pub data Row { count: Int, processes: ProcessSet, fields: List<Field>, is_outlier: Bool }

// Sayings share a row if their numbers have the same classes.
type Class = valid(distance: Int) | invalid([u8])
type Groups = Map<List<Class>, List<Saying>>

spec fn shows(field: Field, number: Number) -> Bool {
  match number {
    :valid(valid) => field is :range(low, high) and low.value <= valid.value <= high.value
    :invalid(text) => field is :invalid(shown) and shown == text
  }
}

spec fn stands_for(row: Row, saying: Saying) -> Bool {
  row.processes.lists(saying.process)
    and row.fields.size == saying.numbers.size
    and every at in 0..row.fields.size { shows(row.fields[at], saying.numbers[at]) }
}

spec fn has_classes(saying: Saying, classes: [Class]) -> Bool {
  saying.numbers.size == classes.size and every at in 0..classes.size {
    match saying.numbers[at] {
      :valid(_) => classes[at] is :valid(_)
      :invalid(text) => classes[at] is :invalid(same) and same == text
    }
  }
}

spec fn are_groups_of(groups: Groups, sayings: [Saying]) -> Bool {
  groups.entry_list().sum(entry => entry.value.size) == sayings.size
    and every saying in sayings {
      any _, group in groups {
        any member in group { identical(member, saying) }
      }
    }
    and every classes, group in groups {
      group.size > 0 and every member in group {
        has_classes(member, classes) and any saying in sayings { identical(member, saying) }
      }
    }
}

// No process is in two groups, or twice in one.
spec fn are_disjoint(groups: Groups) -> Bool {
  every classes, group in groups {
    group.all_distinct(member => member.process) and every other_classes, other in groups {
      classes == other_classes or every member in group {
        every rival in other { member.process != rival.process }
      }
    }
  }
}

pub spec fn share_no_process(row: Row, other: Row) -> Bool {
  every process: Process {
    not (row.processes.lists(process) and other.processes.lists(process))
  }
}

spec fn lists_nobody_twice(rows: [Row]) -> Bool {
  every j in 0..rows.size {
    every i in 0..j { share_no_process(rows[i], rows[j]) }
  }
}

// One of the row's own processes printed this number in this place.
spec fn was_printed(number: Valid, at: Int, row: Row, sayings: [Saying]) -> Bool {
  any saying in sayings {
    row.processes.lists(saying.process) and has_at(saying, at, number)
  }
}

spec fn has_at(saying: Saying, at: Int, number: Valid) -> Bool {
  saying.numbers.get(at) is some(:valid(own)) and identical(own, number)
}

spec fn ends_were_printed(field: Field, at: Int, group: [Saying]) -> Bool {
  if field is :range(low, high) {
    (any saying in group { has_at(saying, at, low) })
      and (any saying in group { has_at(saying, at, high) })
  } else {
    true
  }
}

// The row counts the processes that it lists, and its ranges end at numbers that they printed.
spec fn is_exact(row: Row, sayings: [Saying]) -> Bool {
  0 < row.count == row.processes.member_count() and every at, field in row.fields {
    if field is :range(low, high) {
      was_printed(low, at, row, sayings) and was_printed(high, at, row, sayings)
    }
  }
}

// Each saying has a row that stands for it, and a row only lists a process for such a saying.
spec fn sums_up(rows: [Row], sayings: [Saying]) -> Bool {
  every saying in sayings {
    any row in rows { stands_for(row, saying) }
  } and every row in rows { lists_only_speakers(row, sayings) }
}

spec fn lists_only_speakers(row: Row, sayings: [Saying]) -> Bool {
  every process: Process {
    if row.processes.lists(process) {
      any saying in sayings { saying.process == process and stands_for(row, saying) }
    }
  }
}

// The usual row comes first, and then the others, by their first processes.
pub fn summarize(sayings: [Saying]) -> List<Row> {
  require sayings.all(saying => saying.numbers.size == sayings[0].numbers.size)
  proved require sayings.all_distinct(saying => saying.process)

  claim result.sum(row => row.count) == sayings.size
  claim sums_up(result, sayings)
  claim lists_nobody_twice(result)
  claim every row in result { is_exact(row, sayings) }

  first = sayings.first() else return []
  var rows = rows_by_class(sayings, List.filled_by(first.numbers.size, at => bands_of(sayings, at)))
  rows.sort_by(row => (row.is_outlier or row.is_invalid(), row.processes.runs[0].first))
  rows
}

fn rows_by_class(sayings: [Saying], columns: [Bands?]) -> List<Row> {
  proved require sayings.all_distinct(saying => saying.process)

  claim result.sum(row => row.count) == sayings.size
  claim sums_up(result, sayings)
  claim lists_nobody_twice(result)
  claim every row in result { is_exact(row, sayings) }

  var rows = List<Row>()
  groups = group_by_class(sayings, columns).entry_list()
  for at, group in groups {
    invariant every done in groups[..at] {
      every saying in done.value {
        any row in rows { stands_for(row, saying) }
      }
    }

    invariant every row in rows { lists_only_speakers(row, sayings) }
    invariant every row in rows { is_exact(row, sayings) }
    invariant rows.size == at
      and every done in 0..at { lists_only_speakers(rows[done], groups[done].value) }
    invariant lists_nobody_twice(rows)

    rows.push(row_of(group.key, group.value))
  }

  rows
}

fn group_by_class(sayings: [Saying], columns: [Bands?]) -> Groups {
  proved require sayings.all_distinct(saying => saying.process)

  claim are_groups_of(result, sayings)
  claim are_disjoint(result)

  var groups: Groups = Map()
  for at, saying in sayings {
    invariant are_groups_of(groups, sayings[..at])
    invariant are_disjoint(groups)

    groups.get_or_insert(classes_of(saying, columns), []).push(saying)
  }

  groups
}

// Returns none if no saying has a valid number there.
fn bands_of(sayings: [Saying], at: Int) -> Bands? {
  var values = List<F64>(), resolution = F64.infinity()
  for saying in sayings {
    if saying.numbers[at] is :valid(number) {
      values.push(number.value)
      resolution = min(resolution, number.resolution())
    }
  }

  if values.is_empty() { none } else { Bands.of(values, resolution) }
}

fn classes_of(saying: Saying, columns: [Bands?]) -> List<Class> {
  require saying.numbers.size == columns.size

  claim has_classes(saying, result)

  List.filled_by(columns.size, at => match saying.numbers[at] {
    :valid(number) => {
      bands = columns[at] else panic("a column with a valid number has bands")
      Class.valid(bands.distance(number.value))
    }
    :invalid(text) => Class.invalid(text)
  })
}

fn row_of(classes: [Class], group: [Saying]) -> Row {
  proved require group.size > 0, every saying in group { has_classes(saying, classes) }
  proved require group.all_distinct(saying => saying.process)

  claim result.count == group.size
  claim is_exact(result, group)
  claim every saying in group { stands_for(result, saying) }
  claim every process: Process {
    if result.processes.lists(process) {
      any saying in group { saying.process == process }
    }
  }

  var fields = List<Field>()
  for at, class in classes {
    invariant fields.size == at
      and every done, field in fields { ends_were_printed(field, done, group) }

    fields.push(match class {
      :valid(_) => range_of(group, at)
      :invalid(text) => :invalid(text)
    })
  }

  Row {
    count: group.size,
    processes: ProcessSet.of(group.map(saying => saying.process)),
    fields,
    is_outlier: classes.any(class => class is :valid(distance) and distance != 0),
  }
}

fn range_of(group: [Saying], at: Size) -> Field {
  proved require every saying in group {
    at < saying.numbers.size and saying.numbers[at] is :valid(_)
  }

  claim every saying in group { shows(result, saying.numbers[at]) }
  claim result is :range(_, _) and ends_were_printed(result, at, group)

  var low = valid_at(group[0], at), high = low
  for saying in group {
    number = valid_at(saying, at)
    if number.is_below(low) { low = number }
    if high.is_below(number) { high = number }
  }

  :range(low, high)
}

fn valid_at(saying: Saying, at: Size) -> Valid {
  proved require at < saying.numbers.size and saying.numbers[at] is :valid(_)

  :valid(number) = saying.numbers[at] else panic("the number is valid")
  number
}

pub fn Row.is_invalid(self) -> Bool { @fields.any(field => field is :invalid(_)) }

pub fn Field.text(self) -> List<u8> {
  match self {
    :range(low, high) if low.is_below(high) => concat(["[", low.text, "..", high.text, "]"])
    :range(only, _) => copy only.text
    :invalid(text) => copy text
  }
}
