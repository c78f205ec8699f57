// Knows where the values in one place of a message change from one kind to another. With few
// digits, a range could otherwise seem to hold an outlier that has its own line.
import ./kinds { Kind }
import ./numbers { Valid }
import ./rounding { Direction }
import ./summary { Row }

data Judged { number: Valid, kind: Kind }

// Two values of different kinds, with none between them.
data Border { below: Valid, above: Valid }

pub type Borders { rising: List<Border> = [] }

// A number's kind is its own, whatever marks the rest of its line has. Values that are equal as
// doubles are of one kind.
pub fn Borders.of(rows: [Row], place: Int) -> Borders {
  // Most places have one kind and so no borders, and sorting their values would be wasted.
  if has_one_kind(rows, place) { return Borders {} }

  // The ends of the rows' ranges won't do, since a fill value can lie inside another kind's.
  var values = List<Judged>()
  for row in rows {
    kind = row.fields[place].kind() else continue
    for saying in row.sayings {
      if saying.numbers[place] is :valid(number) { values.push(Judged { number, kind }) }
    }
  }

  values.sort_with((left, right) => left.number.is_below(right.number))
  var rising = List<Border>()
  for at in 1..values.size {
    if values[at - 1].kind != values[at].kind {
      rising.push(Border { below: values[at - 1].number, above: values[at].number })
    }
  }

  Borders { rising }
}

fn has_one_kind(rows: [Row], place: Int) -> Bool {
  var seen: Kind? = none
  for row in rows {
    kind = row.fields[place].kind() else continue
    if seen is some(other) and other != kind { return false }
    seen = kind
  }

  true
}

// Given one of the values, returns the nearest on that side of it that's of another kind.
pub fn Borders.beyond(self, end: Valid, outward: Direction) -> Valid? {
  match outward {
    :down => @rising.last_where(border => border.below.value < end.value)?.below
    :up => @rising.first_where(border => end.value < border.above.value)?.above
  }
}
