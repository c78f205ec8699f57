// Knows where the values in one place of a message change from one kind to another. With few
// digits, a range could otherwise seem to hold an outlier that has its own line.
import ./kinds { Kind }
import ./numbers { Valid }
import ./rounding { Direction }

pub data Judged { number: Valid, kind: Kind }

// Two values of different kinds, with none between them.
data Border { below: Valid, above: Valid }

pub type Borders { rising: List<Border> = [] }

pub fn Borders.new() -> Borders { Borders {} }

// Values that are equal as doubles have to be of one kind.
pub fn Borders.of(take values: List<Judged>) -> Borders {
  if values.all(value => value.kind == values[0].kind) { return Borders {} }

  values.sort_with((left, right) => left.number.is_below(right.number))
  var rising = List<Border>()
  for at in 1..values.size {
    if values[at - 1].kind != values[at].kind {
      rising.push(Border { below: values[at - 1].number, above: values[at].number })
    }
  }

  Borders { rising }
}

// Given one of the values, returns the nearest on that side of it that's of another kind.
pub fn Borders.beyond(self, end: Valid, outward: Direction) -> Valid? {
  match outward {
    :down => @rising.last_where(border => border.below.value < end.value)?.below
    :up => @rising.first_where(border => end.value < border.above.value)?.above
  }
}
