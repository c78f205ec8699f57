// What the steps of `summarize` know about their groups.
part of summary

spec fn has_classes(saying: Saying, classes: [Class]) -> Bool {
  saying.numbers.size == classes.size and every at in 0..classes.size {
    match saying.numbers[at] {
      :valid(_) => classes[at] is not :invalid(_)
      :invalid(text) => classes[at] is :invalid(same) and same == text
    }
  }
}

spec fn are_groups_of(groups: Groups, sayings: [Saying]) -> Bool {
  groups.entry_list().sum(entry => entry.value.size) == sayings.size
    and every saying in sayings {
      any _, group in groups {
        any member in group { identical(member, saying) }
      }
    }
    and every classes, group in groups {
      group.size > 0 and every member in group {
        has_classes(member, classes) and any saying in sayings { identical(member, saying) }
      }
    }
}

// No process is in two groups, or twice in one.
spec fn are_disjoint(groups: Groups) -> Bool {
  every classes, group in groups {
    group.all_distinct(member => member.process) and every other_classes, other in groups {
      classes == other_classes or every member in group {
        every rival in other { member.process != rival.process }
      }
    }
  }
}

spec fn ends_were_printed(field: Field, at: Int, group: [Saying]) -> Bool {
  if field is :range(_, low, high) {
    (any saying in group { has_at(saying, at, low) })
      and (any saying in group { has_at(saying, at, high) })
  } else {
    true
  }
}

spec fn usual_classes(size: Int) -> [Class] { range_list(0, size).map(_ => Class.valid(:usual, 0)) }

spec fn are_bands_for(
  bands: Bands?,
  sayings: [Saying],
  terms: Terms,
  earlier: Precedent,
  at: Int,
) -> Bool {
  every saying in sayings {
    if saying.numbers.get(at) is some(:valid(number))
        and not terms.is_patchy
        and terms.kind_of(number.value) == :usual {
      bands is some(known)
        and is_judged(saying, at, sayings, terms, earlier, not known.is_usual(number.value))
    }
  }
}

spec fn is_column_for(
  known: Column,
  sayings: [Saying],
  fit: Fit,
  earlier: Precedent,
  at: Int,
) -> Bool {
  identical(known.terms, fit.terms_at(at))
    and are_bands_for(known.inside, sayings, known.terms, earlier, at)
}

spec fn Class.is_outlier(self) -> Bool { self is :valid(:outlier, _) }

spec fn Column.allows(self, class: Class, value: F64) -> Bool {
  if not @terms.is_patchy and @terms.kind_of(value) == :usual {
    @inside is some(bands) and class.is_outlier() != bands.is_usual(value)
  } else {
    not class.is_outlier()
  }
}

spec fn is_classed_fairly(
  saying: Saying,
  classes: [Class],
  sayings: [Saying],
  fit: Fit,
  earlier: Precedent,
) -> Bool {
  every at, class in classes {
    class is :invalid(_)
      or is_judged(saying, at, sayings, fit.terms_at(at), earlier, class.is_outlier())
  }
}

spec fn Class.suits(self, terms: Terms, value: F64) -> Bool {
  :valid(kind, band) = self else return false
  match kind {
    :usual => terms.kind_of(value) == :usual and band == 0
    :outlier => terms.kind_of(value) == :usual
    :low | :high => terms.kind_of(value) == kind
    :fill => terms.kind_of(value) == :fill and terms.fills.get(band) is some(fill) and fill == value
  }
}

spec fn is_classed_by_terms(saying: Saying, classes: [Class], fit: Fit) -> Bool {
  opaque
  every at, class in classes {
    if saying.numbers.get(at) is some(:valid(number)) {
      class.suits(fit.terms_at(at), number.value)
    }
  }
}

spec fn has_kind_of(field: Field, class: Class) -> Bool {
  match class {
    :valid(kind, _) => field is :range(own, _, _) and own == kind
    :invalid(_) => field is :invalid(_)
  }
}

spec fn has_marks_of(row: Row, classes: [Class]) -> Bool {
  every kind: Kind {
    row.has(kind) == any class in classes { class is :valid(own, _) and own == kind }
  }
}

proof fn row_follows_terms(row: Row, classes: [Class], group: [Saying], saying: Saying, fit: Fit) {
  require has_marks_of(row, classes), is_exact(row, group)
  require has_classes(saying, classes), is_classed_by_terms(saying, classes, fit)
  require every member in group { is_classed_by_terms(member, classes, fit) }
  claim follows_terms(row, saying, fit)
}
