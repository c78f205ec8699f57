// Shortens a printed number. It works on the digits, since a double can't hold them all.
import ./numbers

const digits = ascii_set("0123456789")

pub type Precision = Int where 1 <= it <= 17  // How many significant digits to show.
pub type Direction = down | up

// Only digits after the point are dropped, and the sign and the exponent stay as they are.
pub fn round(number: [u8], precision: Precision, direction: Direction) -> List<u8> {
  start = numbers.after_sign(number, 0)
  point = number.skip(start, digits)
  if number.get(point) != '.' { return copy number }

  end = number.skip(point + 1, digits)
  mantissa = concat([number[start..point], number[point + 1..end]])
  size = size_to_keep(mantissa, point - start, precision)
  if size >= mantissa.size { return copy number }

  is_away_from_zero = (direction is :down) == number.starts_with("-")
  kept = first_digits(mantissa, size, is_away_from_zero)
  whole_size = point - start + (kept.size - size)  // A carry may have added a digit.
  concat([number[..start], kept[..whole_size], ".", kept[whole_size..], number[end..]])
}

// One digit always stays after the point, and a zero keeps no more than that.
fn size_to_keep(mantissa: [u8], whole_size: Int, precision: Precision) -> Int {
  zeros = mantissa.skip(0, "0")
  if zeros == mantissa.size { whole_size + 1 } else { max(zeros + precision, whole_size + 1) }
}

fn first_digits(mantissa: [u8], size: Int, rounds_up: Bool) -> List<u8> {
  is_exact = mantissa.skip(size, "0") == mantissa.size
  if rounds_up and not is_exact { plus_one(mantissa[..size]) } else { copy mantissa[..size] }
}

fn plus_one(whole: [u8]) -> List<u8> {
  at = whole.find_last_where(digit => digit != '9')
    else return concat(["1", List.filled(whole.size, '0')])
  concat([whole[..at], [whole[at] + 1], List.filled(whole.size - at - 1, '0')])
}
