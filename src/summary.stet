// Sums up what many processes said in the same words, as a few rows.
import ./numbers { Number, Valid }
import ./outliers { Bands }
import ./processes { Process, ProcessSet }

// One input line, without its wording.
pub data Saying { process: Process, numbers: List<Number> }

// What a row shows in the place of one number. Only valid numbers can be the ends of a range.
pub type Field = range(low: Valid, high: Valid) | invalid([u8])

// One output line, which stands for `count` input lines.
pub data Row { count: Int, processes: ProcessSet, fields: List<Field>, is_outlier: Bool }

// Sayings share a row if their numbers have the same classes.
type Class = valid(distance: Int) | invalid([u8])

// The usual row comes first, and then the others, by their first processes.
pub fn summarize(sayings: [Saying]) -> List<Row> {
  first = sayings.first() else return []
  columns = List.filled_by(first.numbers.size, at => bands_of(sayings, at))
  groups = sayings.group_by(saying => classes_of(saying, columns))
  var rows = groups.map((classes, group) => row_of(classes, group))
  rows.sort_by(row => (row.is_outlier or row.is_invalid(), row.processes.runs[0].first))
  rows
}

// Returns none if no saying has a valid number there.
fn bands_of(sayings: [Saying], at: Int) -> Bands? {
  var values = List<F64>(), resolution = F64.infinity()
  for saying in sayings {
    if saying.numbers[at] is :valid(number) {
      values.push(number.value)
      resolution = min(resolution, number.resolution())
    }
  }

  if values.is_empty() { none } else { Bands.of(values, resolution) }
}

fn classes_of(saying: Saying, columns: [Bands?]) -> List<Class> {
  List.filled_by(columns.size, at => match saying.numbers[at] {
    :valid(number) => {
      bands = columns[at] else panic("a column with a valid number has bands")
      Class.valid(bands.distance(number.value))
    }
    :invalid(text) => Class.invalid(text)
  })
}

fn row_of(classes: [Class], group: [Saying]) -> Row {
  Row {
    count: group.size,
    processes: ProcessSet.of(group.map(saying => saying.process)),
    fields: List.filled_by(classes.size, at => field_of(group, at)),
    is_outlier: classes.any(class => class is :valid(distance) and distance != 0),
  }
}

fn field_of(group: [Saying], at: Int) -> Field {
  match group[0].numbers[at] {
    :invalid(text) => :invalid(text)
    :valid(first) => {
      var low = first, high = first
      for saying in group {
        :valid(number) = saying.numbers[at] else panic("a group's numbers have the same class")
        if number.is_below(low) { low = number }
        if high.is_below(number) { high = number }
      }

      :range(low, high)
    }
  }
}

pub fn Row.is_invalid(self) -> Bool { @fields.any(field => field is :invalid(_)) }

pub fn Field.text(self) -> List<u8> {
  match self {
    :range(low, high) if low.is_below(high) => concat(["[", low.text, "..", high.text, "]"])
    :range(only, _) => copy only.text
    :invalid(text) => copy text
  }
}
