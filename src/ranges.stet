// Shows a row's fields as text, and applies --digits to the ends of its ranges. rounding.stet
// shortens one number, and borders.stet finds the value that an end has to stop short of.
import ./borders { Borders }
import ./numbers { Valid }
import ./rounding { Direction, Precision }
import ./summary { Field, Row }

// How the ends of one message's ranges are shortened. It has borders for each place.
pub type Shortening { precision: Precision, borders: List<Borders> }

pub fn Shortening.of(rows: [Row], precision: Precision) -> Shortening {
  width = rows.first()?.fields.size else 0
  Shortening { precision, borders: List.filled_by(width, place => Borders.of(rows, place)) }
}

// With no shortening, each number is shown as it was printed.
pub fn show(row: Row, shortening: Shortening?) -> List<List<u8>> {
  require shortening is none or shortening?.borders.size == row.fields.size

  claim result.size == row.fields.size and every place, field in row.fields {
    if field is :invalid(text) { result[place] == text }
  }

  List.filled_by(row.fields.size, place => field_text(row.fields[place], place, shortening))
}

fn field_text(field: Field, place: Int, shortening: Shortening?) -> List<u8> {
  proved require if shortening is some(known) { 0 <= place < known.borders.size }

  // A range is only shown as one number if its ends are equal.
  claim match field {
    :range(_, low, high) => result
        == "["
          + end_text(low, :down, place, shortening)
          + ".."
          + end_text(high, :up, place, shortening)
          + "]"
      or (high.value <= low.value and result == low.text)
    :invalid(text) => result == text
  }

  // A number that everyone agrees on is never shortened.
  claim if field is :range(_, low, high) and identical(low, high) { result == low.text }

  match field {
    :range(_, low, high) if low.is_below(high) => concat([
      "[",
      end_text(low, :down, place, shortening),
      "..",
      end_text(high, :up, place, shortening),
      "]",
    ])
    :range(_, only, _) => copy only.text
    :invalid(text) => copy text
  }
}

// Ends are rounded outward. To the nearest, a range could leave out the very numbers at its ends.
fn end_text(end: Valid, outward: Direction, place: Int, shortening: Shortening?) -> List<u8> {
  claim if shortening is none { result == end.text }
  claim rounding.is_rounded(result, end.text, outward)
  claim if shortening is some(known) and known.borders[place].beyond(end, outward) is some(other) {
    result == end.text or stops_short(result, other, outward)
  }

  some(Shortening { precision, borders }) = shortening else return copy end.text
  other =
    borders[place].beyond(end, outward) else return rounding.round(end.text, precision, outward)

  // More digits never take an end further out, so the fewest can be found by halving.
  more = end.text.size.partition_point(
    extra => not stops_short(rounding.round(end.text, precision + extra, outward), other, outward)
  )
  if more == end.text.size {
    copy end.text
  } else {
    rounding.round(end.text, precision + more, outward)
  }
}

// An end that was rounded beyond the largest double has passed every value.
fn stops_short(shown: [u8], other: Valid, outward: Direction) -> Bool {
  :valid(end) = numbers.read(shown) else return false
  if outward is :up { end.is_below(other) } else { other.is_below(end) }
}
