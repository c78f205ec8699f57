// Sums up what many processes said in the same words, as a few rows.
part summary_rules, proofs/summary

import ./bounds { Fit }
import ./kinds { Kind }
import ./numbers { Number, Valid }
import ./outliers { Bands, Norm, is_distant, is_fair, is_norm_of }
import ./processes { Process, ProcessSet }
import ./terms { Terms }

pub const min_values_for_norm = 3

// One input line, without its wording.
pub data Saying { process: Process, numbers: List<Number> }

// What a row shows in the place of one number. Only valid numbers can be the ends of a range, and
// all those in a range are of one kind.
pub type Field = range(kind: Kind, low: Valid, high: Valid) | invalid([u8])

// One output line, which stands for the `count` input lines in `sayings`.
pub data Row { count: Int, processes: ProcessSet, fields: List<Field>, sayings: List<Saying> }

// What's kept of lines that were written together, to judge late ones by. It has a norm for each
// place with enough numbers that could be outliers, so its size doesn't grow with the lines.
pub data Precedent { line_count: Int = 0, norms: List<Norm?> = [] }

// Sayings share a row if their numbers have the same classes. A band parts the numbers of one kind
// that are far from each other, or are different fill values.
type Class = valid(kind: Kind, band: Int) | invalid([u8])

type Groups = Map<List<Class>, List<Saying>>

// What decides the classes in one place. `inside` is for the numbers that the terms leave usual.
// There are no bands where there are no such numbers, or where they're patchy.
data Column { terms: Terms, inside: Bands?, low: Bands?, high: Bands? }

pub fn Precedent.of(sayings: [Saying], fit: Fit) -> Precedent {
  claim is_precedent_of(result, sayings, fit)

  norms = List.filled_by(
    sayings.first()?.numbers.size else 0,
    at => norm_of(sayings, at, fit.terms_at(at)),
  )
  Precedent { line_count: sayings.size, norms }
}

fn norm_of(sayings: [Saying], at: Int, terms: Terms) -> Norm? {
  claim is_norm_at(result, sayings, at, terms)

  if terms.is_patchy { return none }
  (values, resolution) = values_at(sayings, at, terms, :usual)
  if values.size < min_values_for_norm { none } else { Norm.of(values, resolution) }
}

// The usual row comes first, and then the others, by their first processes.
pub fn summarize(sayings: [Saying], fit: Fit, earlier: Precedent) -> List<Row> {
  require sayings.all(saying => saying.numbers.size == sayings[0].numbers.size)
  proved require sayings.all_distinct(saying => saying.process)

  claim result.sum(row => row.count) == sayings.size
  claim sums_up(result, sayings)
  claim lists_nobody_twice(result)
  claim every row in result { is_exact(row, sayings) }
  claim every row in result { keeps_outliers_apart(row, sayings, fit, earlier) }
  claim every row in result { keeps_bounds(row, sayings, fit) }
  claim has_one_usual_row(result)

  first = sayings.first() else return []
  columns = List.filled_by(first.numbers.size, at => column_of(sayings, fit, earlier, at))
  var rows = rows_by_class(sayings, fit, earlier, columns)
  rows.sort_by(row => (row.is_marked(), row.processes.runs[0].first))
  rows
}

fn rows_by_class(sayings: [Saying], fit: Fit, earlier: Precedent, columns: [Column]) -> List<Row> {
  proved require every at, known in columns { is_column_for(known, sayings, fit, earlier, at) }
  proved require sayings.all_distinct(saying => saying.process)

  claim result.sum(row => row.count) == sayings.size
  claim sums_up(result, sayings)
  claim lists_nobody_twice(result)
  claim every row in result { is_exact(row, sayings) }
  claim every row in result { keeps_outliers_apart(row, sayings, fit, earlier) }
  claim every row in result { keeps_bounds(row, sayings, fit) }
  claim has_one_usual_row(result)

  var rows = List<Row>()
  entries = group_by_class(sayings, fit, earlier, columns).entry_list()
  spec groups = entries
  for at, entry in take entries {
    invariant every done in groups[..at] {
      every saying in done.value {
        any row in rows { stands_for(row, saying) }
      }
    }

    invariant every row in rows { lists_only_speakers(row, sayings) }
    invariant every row in rows { is_exact(row, sayings) }
    invariant rows.size == at
      and every done in 0..at { lists_only_speakers(rows[done], groups[done].value) }
    invariant lists_nobody_twice(rows)
    invariant every done in 0..at {
      if is_usual(rows[done]) { groups[done].key == usual_classes(columns.size) }
    }

    invariant every row in rows { keeps_outliers_apart(row, sayings, fit, earlier) }
    invariant every row in rows { keeps_bounds(row, sayings, fit) }

    spec group = entry
    row = row_of(entry.key, entry.value)
    prove every saying in sayings {
      if row.processes.lists(saying.process) {
        is_classed_fairly(saying, group.key, sayings, fit, earlier)
      }
    }

    prove every place, class in group.key {
      class is :invalid(_) or range_is_judged(row, place, sayings, fit, earlier, class.is_outlier())
    }

    prove keeps_outliers_apart(row, sayings, fit, earlier)
    prove every member in group.value { follows_terms(row, member, fit) } by {
      row_follows_terms(row, group.key, group.value, member, fit)
    }

    prove keeps_bounds(row, sayings, fit)
    rows.push(row)
  }

  rows
}

fn group_by_class(sayings: [Saying], fit: Fit, earlier: Precedent, columns: [Column]) -> Groups {
  proved require every at, known in columns { is_column_for(known, sayings, fit, earlier, at) }
  proved require sayings.all_distinct(saying => saying.process)

  claim are_groups_of(result, sayings)
  claim are_disjoint(result)
  claim every classes, _ in result { classes.size == columns.size }
  claim every classes, group in result {
    every member in group {
      is_classed_fairly(member, classes, sayings, fit, earlier)
        and is_classed_by_terms(member, classes, fit)
    }
  }

  var groups: Groups = Map()
  for at, saying in sayings {
    invariant are_groups_of(groups, sayings[..at])
    invariant are_disjoint(groups)
    invariant every classes, group in groups {
      every member in group {
        is_classed_fairly(member, classes, sayings, fit, earlier)
          and is_classed_by_terms(member, classes, fit)
      }
    }

    classes = classes_of(saying, columns)
    prove is_classed_fairly(saying, classes, sayings, fit, earlier)
    prove is_classed_by_terms(saying, classes, fit)
    groups.get_or_insert(classes, []).push(saying)
  }

  groups
}

fn column_of(sayings: [Saying], fit: Fit, earlier: Precedent, at: Int) -> Column {
  claim is_column_for(result, sayings, fit, earlier, at)

  terms = fit.terms_at(at)
  inside = inside_bands(sayings, at, terms, earlier)
  low = if terms.low.is_finite() { stray_bands(sayings, at, terms, :low) } else { none }
  high = if terms.high.is_finite() { stray_bands(sayings, at, terms, :high) } else { none }
  Column { terms, inside, low, high }
}

fn inside_bands(sayings: [Saying], at: Int, terms: Terms, earlier: Precedent) -> Bands? {
  claim are_bands_for(result, sayings, terms, earlier, at)

  if terms.is_patchy { return none }
  (values, resolution) = values_at(sayings, at, terms, :usual)
  if values.is_empty() {
    none
  } else if earlier.line_count > sayings.size and earlier.norms[at] is some(norm) {
    Bands.against(norm, values, resolution)
  } else {
    Bands.of(values, resolution)
  }
}

fn stray_bands(sayings: [Saying], at: Int, terms: Terms, side: Kind) -> Bands? {
  (values, resolution) = values_at(sayings, at, terms, side)
  if values.is_empty() { none } else { Bands.of_strays(values, resolution) }
}

// Returns the numbers in one place that the terms give one kind, and what their finest printed
// digit is worth.
fn values_at(sayings: [Saying], at: Int, terms: Terms, kind: Kind) -> (List<F64>, F64) {
  claim identical(result.0, column(sayings, at, terms, kind))
  claim identical(result.1, finest(sayings, at, terms, kind))

  var values = List<F64>(), resolution = F64.infinity()
  for done, saying in sayings {
    invariant identical(values, column(sayings[..done], at, terms, kind))
      and identical(resolution, finest(sayings[..done], at, terms, kind))

    if saying.numbers[at] is :valid(number) and terms.kind_of(number.value) == kind {
      values.push(number.value)
      resolution = min(resolution, number.resolution())
    }
  }

  (values, resolution)
}

fn classes_of(saying: Saying, columns: [Column]) -> List<Class> {
  require saying.numbers.size == columns.size

  claim has_classes(saying, result)
  claim every at, class in result {
    if saying.numbers[at] is :valid(number) {
      columns[at].allows(class, number.value) and class.suits(columns[at].terms, number.value)
    }
  }

  List.filled_by(columns.size, at => match saying.numbers[at] {
    :valid(number) => columns[at].class_of(number.value)
    :invalid(text) => Class.invalid(text)
  })
}

fn Column.class_of(self, value: F64) -> Class {
  claim result.suits(@terms, value)
  claim if value.is_finite() { @allows(result, value) }

  match @terms.kind_of(value) {
    :fill => :valid(:fill, @terms.fills.find(value) else panic("a fill value is listed"))
    :low => :valid(:low, distance_in(@low, value))
    :high => :valid(:high, distance_in(@high, value))
    :usual | :outlier => {
      band = if @terms.is_patchy { 0 } else { distance_in(@inside, value) }
      :valid(if band == 0 { :usual } else { :outlier }, band)
    }
  }
}

fn distance_in(bands: Bands?, value: F64) -> Int {
  bands?.distance(value) else panic("a kind that a number has there has bands")
}

fn row_of(classes: [Class], take group: List<Saying>) -> Row {
  proved require group.size > 0, every saying in group { has_classes(saying, classes) }
  proved require group.all_distinct(saying => saying.process)
  proved require every class in classes {
    if class is :valid(:usual, band) { band == 0 }
  }

  claim result.count == (old group).size
  claim is_exact(result, old group)
  claim if is_usual(result) { classes == usual_classes(classes.size) }
  claim has_marks_of(result, classes)
  claim every saying in old group { stands_for(result, saying) }
  claim every process: Process {
    if result.processes.lists(process) {
      any saying in old group { saying.process == process }
    }
  }

  var fields = List<Field>()
  for at, class in classes {
    invariant fields.size == at
      and every done, field in fields { ends_were_printed(field, done, group) }
    invariant every done, field in fields { has_kind_of(field, classes[done]) }

    fields.push(match class {
      :valid(kind, _) => range_of(group, at, kind)
      :invalid(text) => :invalid(text)
    })
  }

  processes = ProcessSet.of(group.map(saying => saying.process))
  Row { count: group.size, processes, fields, sayings: group }
}

fn range_of(group: [Saying], at: Size, kind: Kind) -> Field {
  proved require every saying in group {
    at < saying.numbers.size and saying.numbers[at] is :valid(_)
  }

  claim every saying in group { shows(result, saying.numbers[at]) }
  claim result is :range(own, _, _) and own == kind and ends_were_printed(result, at, group)

  var low = valid_at(group[0], at), high = low
  for saying in group {
    number = valid_at(saying, at)
    if number.is_below(low) { low = number }
    if high.is_below(number) { high = number }
  }

  :range(kind, low, high)
}

fn valid_at(saying: Saying, at: Size) -> Valid {
  proved require at < saying.numbers.size and saying.numbers[at] is :valid(_)

  :valid(number) = saying.numbers[at] else panic("the number is valid")
  number
}

pub fn Field.kind(self) -> Kind? {
  if self is :range(kind, _, _) { kind } else { none }
}

pub fn Row.has(self, kind: Kind) -> Bool { @fields.any(field => field.kind() == kind) }

fn Row.is_marked(self) -> Bool { @fields.any(field => field.kind() != :usual) }

pub fn Row.is_invalid(self) -> Bool { @fields.any(field => field is :invalid(_)) }

// No healthy model prints such a line.
pub fn Row.is_bad(self) -> Bool { @is_invalid() or @has(:low) or @has(:high) }
