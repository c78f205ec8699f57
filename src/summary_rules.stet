// What the claims on `summarize` ask of its rows.
part of summary

spec fn shows(field: Field, number: Number) -> Bool {
  match number {
    :valid(valid) => field is :range(_, low, high) and low.value <= valid.value <= high.value
    :invalid(text) => field is :invalid(shown) and shown == text
  }
}

pub spec fn stands_for(row: Row, saying: Saying) -> Bool {
  row.processes.lists(saying.process)
    and row.fields.size == saying.numbers.size
    and every at in 0..row.fields.size { shows(row.fields[at], saying.numbers[at]) }
}

// Each saying has a row that stands for it, and a row only lists a process for such a saying.
spec fn sums_up(rows: [Row], sayings: [Saying]) -> Bool {
  every saying in sayings {
    any row in rows { stands_for(row, saying) }
  } and every row in rows { lists_only_speakers(row, sayings) }
}

spec fn lists_only_speakers(row: Row, sayings: [Saying]) -> Bool {
  every process: Process {
    if row.processes.lists(process) {
      any saying in sayings { saying.process == process and stands_for(row, saying) }
    }
  }
}

spec fn share_no_process(row: Row, other: Row) -> Bool {
  every process: Process {
    not (row.processes.lists(process) and other.processes.lists(process))
  }
}

pub spec fn lists_nobody_twice(rows: [Row]) -> Bool {
  every j in 0..rows.size {
    every i in 0..j { share_no_process(rows[i], rows[j]) }
  }
}

spec fn has_at(saying: Saying, at: Int, number: Valid) -> Bool {
  saying.numbers.get(at) is some(:valid(own)) and identical(own, number)
}

// One of the row's own processes printed this number in this place.
spec fn was_printed(number: Valid, at: Int, row: Row, sayings: [Saying]) -> Bool {
  any saying in sayings {
    row.processes.lists(saying.process) and has_at(saying, at, number)
  }
}

// The row counts the processes that it lists, and its ranges end at numbers that they printed.
spec fn is_exact(row: Row, sayings: [Saying]) -> Bool {
  0 < row.count == row.processes.member_count() and every at, field in row.fields {
    if field is :range(_, low, high) {
      was_printed(low, at, row, sayings) and was_printed(high, at, row, sayings)
    }
  }
}

// The numbers that the terms give one kind, in one place of the message.
spec fn column(sayings: [Saying], at: Int, terms: Terms, kind: Kind) -> [F64] {
  claim every value in result { value.is_finite() }
  claim every saying in sayings {
    if saying.numbers.get(at) is some(:valid(number)) and terms.kind_of(number.value) == kind {
      any value in result { identical(value, number.value) }
    }
  }

  last = sayings.last() else return []
  before = column(sayings[..sayings.size - 1], at, terms, kind)
  if last.numbers.get(at) is some(:valid(number)) and terms.kind_of(number.value) == kind {
    before + [number.value]
  } else {
    before
  }
}

// What the finest digit that's printed in them is worth.
spec fn finest(sayings: [Saying], at: Int, terms: Terms, kind: Kind) -> F64 {
  last = sayings.last() else return F64.infinity()
  before = finest(sayings[..sayings.size - 1], at, terms, kind)
  if last.numbers.get(at) is some(:valid(number)) and terms.kind_of(number.value) == kind {
    min(before, number.resolution())
  } else {
    before
  }
}

spec fn is_norm_at(norm: Norm?, sayings: [Saying], at: Int, terms: Terms) -> Bool {
  values = column(sayings, at, terms, :usual)
  if norm is some(known) {
    not terms.is_patchy
      and values.size >= 3
      and is_norm_of(known, values, finest(sayings, at, terms, :usual))
  } else {
    terms.is_patchy or values.size < 3
  }
}

pub spec fn is_precedent_of(precedent: Precedent, sayings: [Saying], fit: Fit) -> Bool {
  precedent.line_count == sayings.size
    and precedent.norms.size == (sayings.first()?.numbers.size else 0)
    and every at, norm in precedent.norms { is_norm_at(norm, sayings, at, fit.terms_at(at)) }
}

// Only a number that the terms leave usual can be an outlier, and only among such numbers, unless
// they're patchy. A larger batch that was written earlier decides, wherever it has a norm.
spec fn is_judged(
  saying: Saying,
  at: Int,
  sayings: [Saying],
  terms: Terms,
  earlier: Precedent,
  is_outlier: Bool,
) -> Bool {
  some(:valid(number)) = saying.numbers.get(at) else return false
  if terms.is_patchy or terms.kind_of(number.value) != :usual { return not is_outlier }
  if earlier.line_count > sayings.size
      and at < earlier.norms.size
      and earlier.norms[at] is some(norm) {
    return is_outlier == is_distant(norm, number.value)
  }

  values = column(sayings, at, terms, :usual)
  is_fair(values, finest(sayings, at, terms, :usual), number.value, is_outlier)
}

spec fn range_is_judged(
  row: Row,
  at: Int,
  sayings: [Saying],
  fit: Fit,
  earlier: Precedent,
  is_outlier: Bool,
) -> Bool {
  every saying in sayings {
    if row.processes.lists(saying.process) {
      is_judged(saying, at, sayings, fit.terms_at(at), earlier, is_outlier)
    }
  }
}

// No range mixes outliers with usual values, and a row is marked if and only if it has outliers.
spec fn keeps_outliers_apart(row: Row, sayings: [Saying], fit: Fit, earlier: Precedent) -> Bool {
  (every at, field in row.fields {
    field is :invalid(_)
      or range_is_judged(row, at, sayings, fit, earlier, false)
      or (row.has(:outlier) and range_is_judged(row, at, sayings, fit, earlier, true))
  })
    and (not row.has(:outlier)
      or any at in 0..row.fields.size { range_is_judged(row, at, sayings, fit, earlier, true) })
}

pub spec fn has_kind(saying: Saying, fit: Fit, kind: Kind) -> Bool {
  any at, number in saying.numbers {
    number is :valid(valid) and fit.terms_at(at).kind_of(valid.value) == kind
  }
}

spec fn may_share_range(terms: Terms, value: F64, other: F64) -> Bool {
  terms.kind_of(value) == terms.kind_of(other) and (terms.kind_of(value) != :fill or value == other)
}

// The row has just the marks that the saying calls for, and each number may share its range's ends.
pub spec fn follows_terms(row: Row, saying: Saying, fit: Fit) -> Bool {
  opaque
  row.has(:low) == has_kind(saying, fit, :low)
    and row.has(:high) == has_kind(saying, fit, :high)
    and row.has(:fill) == has_kind(saying, fit, :fill)
    and every at, field in row.fields {
      if field is :range(_, low, high) and saying.numbers.get(at) is some(:valid(number)) {
        may_share_range(fit.terms_at(at), number.value, low.value)
          and may_share_range(fit.terms_at(at), number.value, high.value)
      }
    }
}

spec fn keeps_bounds(row: Row, sayings: [Saying], fit: Fit) -> Bool {
  every saying in sayings {
    if row.processes.lists(saying.process) { follows_terms(row, saying, fit) }
  }
}

spec fn is_usual(row: Row) -> Bool {
  not (row.has(:low) or row.has(:high) or row.has(:outlier) or row.has(:fill))
    and every field in row.fields { field is :range(_, _, _) }
}

// Lines with nothing unusual all share a row.
spec fn has_one_usual_row(rows: [Row]) -> Bool {
  every j in 0..rows.size {
    every i in 0..j { not (is_usual(rows[i]) and is_usual(rows[j])) }
  }
}
