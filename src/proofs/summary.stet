// What the steps of `summarize` know about their groups.
part of summary

spec fn has_classes(saying: Saying, classes: [Class]) -> Bool {
  saying.numbers.size == classes.size and every at in 0..classes.size {
    match saying.numbers[at] {
      :valid(_) => classes[at] is not :invalid(_)
      :invalid(text) => classes[at] is :invalid(same) and same == text
    }
  }
}

spec fn are_groups_of(groups: Groups, sayings: [Saying]) -> Bool {
  groups.entry_list().sum(entry => entry.value.size) == sayings.size
    and every saying in sayings {
      any _, group in groups {
        any member in group { identical(member, saying) }
      }
    }
    and every classes, group in groups {
      group.size > 0 and every member in group {
        has_classes(member, classes) and any saying in sayings { identical(member, saying) }
      }
    }
}

// No process is in two groups, or twice in one.
spec fn are_disjoint(groups: Groups) -> Bool {
  every classes, group in groups {
    group.all_distinct(member => member.process) and every other_classes, other in groups {
      classes == other_classes or every member in group {
        every rival in other { member.process != rival.process }
      }
    }
  }
}

spec fn ends_were_printed(field: Field, at: Int, group: [Saying]) -> Bool {
  if field is :range(low, high) {
    (any saying in group { has_at(saying, at, low) })
      and (any saying in group { has_at(saying, at, high) })
  } else {
    true
  }
}

spec fn usual_classes(size: Int) -> [Class] { range_list(0, size).map(_ => Class.inside(0)) }

spec fn are_bands_for(
  bands: Bands?,
  sayings: [Saying],
  terms: Terms,
  earlier: Precedent,
  at: Int,
) -> Bool {
  every saying in sayings {
    if saying.numbers.get(at) is some(:valid(number))
        and terms.standing(number.value) == :ordinary {
      bands is some(known)
        and is_judged(saying, at, sayings, terms, earlier, not known.is_usual(number.value))
    }
  }
}

spec fn is_column_for(
  known: Column,
  sayings: [Saying],
  fit: Fit,
  earlier: Precedent,
  at: Int,
) -> Bool {
  identical(known.terms, fit.terms_at(at))
    and are_bands_for(known.ordinary, sayings, known.terms, earlier, at)
}

spec fn Class.is_outlier(self) -> Bool { self is :inside(distance) and distance != 0 }

spec fn Column.allows(self, class: Class, value: F64) -> Bool {
  if @terms.standing(value) == :ordinary {
    @ordinary is some(bands) and class.is_outlier() != bands.is_usual(value)
  } else {
    not class.is_outlier()
  }
}

spec fn is_classed_fairly(
  saying: Saying,
  classes: [Class],
  sayings: [Saying],
  fit: Fit,
  earlier: Precedent,
) -> Bool {
  every at, class in classes {
    class is :invalid(_)
      or is_judged(saying, at, sayings, fit.terms_at(at), earlier, class.is_outlier())
  }
}

spec fn Class.suits(self, terms: Terms, value: F64) -> Bool {
  match self {
    :inside(_) => terms.standing(value) is :patchy | :ordinary
    :low(_) => terms.standing(value) == :low
    :high(_) => terms.standing(value) == :high
    :fill(which) =>
      terms.standing(value) == :fill and terms.fills.get(which) is some(fill) and fill == value
    :invalid(_) => false
  }
}

spec fn is_classed_by_terms(saying: Saying, classes: [Class], fit: Fit) -> Bool {
  opaque
  every at, class in classes {
    if saying.numbers.get(at) is some(:valid(number)) {
      class.suits(fit.terms_at(at), number.value)
    }
  }
}

spec fn has_marks_of(row: Row, classes: [Class]) -> Bool {
  row.is_low == (any class in classes { class is :low(_) })
    and row.is_high == (any class in classes { class is :high(_) })
    and row.is_fill == (any class in classes { class is :fill(_) })
}

proof fn row_follows_terms(row: Row, classes: [Class], group: [Saying], saying: Saying, fit: Fit) {
  require has_marks_of(row, classes), is_exact(row, group)
  require has_classes(saying, classes), is_classed_by_terms(saying, classes, fit)
  require every member in group { is_classed_by_terms(member, classes, fit) }
  claim follows_terms(row, saying, fit)
}
