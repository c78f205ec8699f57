// Sums up what many processes said in the same words, as a few rows.
part summary_rules, proofs/summary

import ./numbers { Number, Valid }
import ./outliers { Bands, Norm, is_distant, is_fair, is_norm_of }
import ./processes { Process, ProcessSet }

pub const min_values_for_norm = 3

// One input line, without its wording.
pub data Saying { process: Process, numbers: List<Number> }

// What a row shows in the place of one number. Only valid numbers can be the ends of a range.
pub type Field = range(low: Valid, high: Valid) | invalid([u8])

// One output line, which stands for `count` input lines.
pub data Row { count: Int, processes: ProcessSet, fields: List<Field>, is_outlier: Bool }

// What's kept of lines that were written together, to judge late ones by. It has a norm for each
// place with enough valid numbers, so its size doesn't grow with the lines.
pub data Precedent { line_count: Int = 0, norms: List<Norm?> = [] }

// Sayings share a row if their numbers have the same classes.
type Class = valid(distance: Int) | invalid([u8])
type Groups = Map<List<Class>, List<Saying>>

pub fn Precedent.of(sayings: [Saying]) -> Precedent {
  claim is_precedent_of(result, sayings)

  norms = List.filled_by(sayings.first()?.numbers.size else 0, at => norm_of(sayings, at))
  Precedent { line_count: sayings.size, norms }
}

fn norm_of(sayings: [Saying], at: Int) -> Norm? {
  claim is_norm_at(result, sayings, at)

  (values, resolution) = values_at(sayings, at)
  if values.size < min_values_for_norm { none } else { Norm.of(values, resolution) }
}

// The usual row comes first, and then the others, by their first processes.
pub fn summarize(sayings: [Saying], earlier: Precedent) -> List<Row> {
  require sayings.all(saying => saying.numbers.size == sayings[0].numbers.size)
  proved require sayings.all_distinct(saying => saying.process)

  claim result.sum(row => row.count) == sayings.size
  claim sums_up(result, sayings)
  claim lists_nobody_twice(result)
  claim every row in result { is_exact(row, sayings) }
  claim every row in result { keeps_outliers_apart(row, sayings, earlier) }
  claim has_one_usual_row(result)

  first = sayings.first() else return []
  columns = List.filled_by(first.numbers.size, at => bands_of(sayings, earlier, at))
  var rows = rows_by_class(sayings, earlier, columns)
  rows.sort_by(row => (row.is_outlier or row.is_invalid(), row.processes.runs[0].first))
  rows
}

fn rows_by_class(sayings: [Saying], earlier: Precedent, columns: [Bands?]) -> List<Row> {
  proved require every at, bands in columns { are_bands_for(bands, sayings, earlier, at) }
  proved require sayings.all_distinct(saying => saying.process)

  claim result.sum(row => row.count) == sayings.size
  claim sums_up(result, sayings)
  claim lists_nobody_twice(result)
  claim every row in result { is_exact(row, sayings) }
  claim every row in result { keeps_outliers_apart(row, sayings, earlier) }
  claim has_one_usual_row(result)

  var rows = List<Row>()
  groups = group_by_class(sayings, earlier, columns).entry_list()
  for at, group in groups {
    invariant every done in groups[..at] {
      every saying in done.value {
        any row in rows { stands_for(row, saying) }
      }
    }

    invariant every row in rows { lists_only_speakers(row, sayings) }
    invariant every row in rows { is_exact(row, sayings) }
    invariant rows.size == at
      and every done in 0..at { lists_only_speakers(rows[done], groups[done].value) }
    invariant lists_nobody_twice(rows)
    invariant every done in 0..at {
      if is_usual(rows[done]) { groups[done].key == usual_classes(columns.size) }
    }

    invariant every row in rows { keeps_outliers_apart(row, sayings, earlier) }

    row = row_of(group.key, group.value)
    prove every saying in sayings {
      if row.processes.lists(saying.process) {
        is_classed_fairly(saying, group.key, sayings, earlier)
      }
    }

    prove every place, class in group.key {
      if class is :valid(distance) { range_is_judged(row, place, sayings, earlier, distance != 0) }
    }

    prove keeps_outliers_apart(row, sayings, earlier)
    rows.push(row)
  }

  rows
}

fn group_by_class(sayings: [Saying], earlier: Precedent, columns: [Bands?]) -> Groups {
  proved require every at, bands in columns { are_bands_for(bands, sayings, earlier, at) }
  proved require sayings.all_distinct(saying => saying.process)

  claim are_groups_of(result, sayings)
  claim are_disjoint(result)
  claim every classes, _ in result { classes.size == columns.size }
  claim every classes, group in result {
    every member in group { is_classed_fairly(member, classes, sayings, earlier) }
  }

  var groups: Groups = Map()
  for at, saying in sayings {
    invariant are_groups_of(groups, sayings[..at])
    invariant are_disjoint(groups)
    invariant every classes, group in groups {
      every member in group { is_classed_fairly(member, classes, sayings, earlier) }
    }

    classes = classes_of(saying, columns)
    prove is_classed_fairly(saying, classes, sayings, earlier)
    groups.get_or_insert(classes, []).push(saying)
  }

  groups
}

// Returns none if no saying has a valid number there.
fn bands_of(sayings: [Saying], earlier: Precedent, at: Int) -> Bands? {
  claim are_bands_for(result, sayings, earlier, at)

  (values, resolution) = values_at(sayings, at)
  if values.is_empty() {
    none
  } else if earlier.line_count > sayings.size and earlier.norms[at] is some(norm) {
    Bands.against(norm, values, resolution)
  } else {
    Bands.of(values, resolution)
  }
}

// Returns the valid numbers in one place, and what their finest printed digit is worth.
fn values_at(sayings: [Saying], at: Int) -> (List<F64>, F64) {
  claim identical(result.0, column(sayings, at)), identical(result.1, finest(sayings, at))

  var values = List<F64>(), resolution = F64.infinity()
  for done, saying in sayings {
    invariant identical(values, column(sayings[..done], at))
      and identical(resolution, finest(sayings[..done], at))

    if saying.numbers[at] is :valid(number) {
      values.push(number.value)
      resolution = min(resolution, number.resolution())
    }
  }

  (values, resolution)
}

fn classes_of(saying: Saying, columns: [Bands?]) -> List<Class> {
  require saying.numbers.size == columns.size

  claim has_classes(saying, result)
  claim every at, class in result {
    if class is :valid(distance) {
      columns[at] is some(bands)
        and saying.numbers[at] is :valid(number)
        and (distance == 0) == bands.is_usual(number.value)
    }
  }

  List.filled_by(columns.size, at => match saying.numbers[at] {
    :valid(number) => {
      bands = columns[at] else panic("a column with a valid number has bands")
      Class.valid(bands.distance(number.value))
    }
    :invalid(text) => Class.invalid(text)
  })
}

fn row_of(classes: [Class], group: [Saying]) -> Row {
  proved require group.size > 0, every saying in group { has_classes(saying, classes) }
  proved require group.all_distinct(saying => saying.process)

  claim result.count == group.size
  claim is_exact(result, group)
  claim if is_usual(result) { classes == usual_classes(classes.size) }
  claim result.is_outlier == any class in classes { class is :valid(distance) and distance != 0 }
  claim every saying in group { stands_for(result, saying) }
  claim every process: Process {
    if result.processes.lists(process) {
      any saying in group { saying.process == process }
    }
  }

  var fields = List<Field>()
  for at, class in classes {
    invariant fields.size == at
      and every done, field in fields { ends_were_printed(field, done, group) }

    fields.push(match class {
      :valid(_) => range_of(group, at)
      :invalid(text) => :invalid(text)
    })
  }

  Row {
    count: group.size,
    processes: ProcessSet.of(group.map(saying => saying.process)),
    fields,
    is_outlier: classes.any(class => class is :valid(distance) and distance != 0),
  }
}

fn range_of(group: [Saying], at: Size) -> Field {
  proved require every saying in group {
    at < saying.numbers.size and saying.numbers[at] is :valid(_)
  }

  claim every saying in group { shows(result, saying.numbers[at]) }
  claim result is :range(_, _) and ends_were_printed(result, at, group)

  var low = valid_at(group[0], at), high = low
  for saying in group {
    number = valid_at(saying, at)
    if number.is_below(low) { low = number }
    if high.is_below(number) { high = number }
  }

  :range(low, high)
}

fn valid_at(saying: Saying, at: Size) -> Valid {
  proved require at < saying.numbers.size and saying.numbers[at] is :valid(_)

  :valid(number) = saying.numbers[at] else panic("the number is valid")
  number
}

pub fn Row.is_invalid(self) -> Bool { @fields.any(field => field is :invalid(_)) }

pub fn Field.text(self) -> List<u8> {
  // A range is only shown as one number if its ends are equal.
  claim match self {
    :range(low, high) => result == "[" + low.text + ".." + high.text + "]"
      or (high.value <= low.value and result == low.text)
    :invalid(text) => result == text
  }

  match self {
    :range(low, high) if low.is_below(high) => concat(["[", low.text, "..", high.text, "]"])
    :range(only, _) => copy only.text
    :invalid(text) => copy text
  }
}
