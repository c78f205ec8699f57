// Sums up what many processes said in the same words, as a few rows.
import ./numbers { Number, Valid }
import ./processes { Process, ProcessSet }

// One input line, without its wording.
pub data Saying { process: Process, numbers: List<Number> }

// What a row shows in the place of one number. Only valid numbers can be the ends of a range.
pub type Field = range(low: Valid, high: Valid) | invalid([u8])

// One output line, which stands for `count` input lines.
pub data Row { count: Int, processes: ProcessSet, fields: List<Field> }

// Sayings share a row if their numbers have the same classes.
type Class = valid | invalid([u8])

// The largest row comes first.
pub fn summarize(sayings: [Saying]) -> List<Row> {
  var rows = sayings
    .group_by(saying => saying.numbers.map(number => class_of(number)))
    .map((_, group) => row_of(group))
  rows.sort_by(row => (-row.count, row.processes.runs[0].first))
  rows
}

fn class_of(number: Number) -> Class {
  match number {
    :valid(_) => :valid
    :invalid(text) => :invalid(text)
  }
}

fn row_of(group: [Saying]) -> Row {
  Row {
    count: group.size,
    processes: ProcessSet.of(group.map(saying => saying.process)),
    fields: List.filled_by(group[0].numbers.size, at => field_of(group, at)),
  }
}

fn field_of(group: [Saying], at: Int) -> Field {
  match group[0].numbers[at] {
    :invalid(text) => :invalid(text)
    :valid(first) => {
      var low = first, high = first
      for saying in group {
        :valid(number) = saying.numbers[at] else panic("a group's numbers have the same class")
        if number.is_below(low) { low = number }
        if high.is_below(number) { high = number }
      }

      :range(low, high)
    }
  }
}

pub fn Field.text(self) -> List<u8> {
  match self {
    :range(low, high) if low.is_below(high) => concat(["[", low.text, "..", high.text, "]"])
    :range(only, _) => copy only.text
    :invalid(text) => copy text
  }
}
