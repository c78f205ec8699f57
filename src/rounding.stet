// Shortens a printed number. It works on the digits, since a double can't hold them all.
part rounding_rules, proofs/rounding

import ./numbers

const digits = ascii_set("0123456789")

pub type Precision = Int where 1 <= it <= 17  // How many significant digits to show.
pub type Direction = down | up

// Only digits after the point are dropped, and the sign and the exponent stay as they are.
pub fn round(number: [u8], significant: Int, direction: Direction) -> List<u8> {
  require significant >= 1

  claim is_rounded(result, number, direction)

  // Nothing is padded, a decimal stays a decimal, and only a zero is shown as zero.
  claim result == number or 1 <= fraction_of(result).size < fraction_of(number).size
  claim (units_of(result) == 0) == (units_of(number) == 0)

  start = numbers.after_sign(number, 0)
  point = number.skip(start, digits)
  if number.get(point) != '.' { return copy number }

  end = number.skip(point + 1, digits)
  mantissa = concat([number[start..point], number[point + 1..end]])
  size = size_to_keep(mantissa, point - start, significant)
  if size >= mantissa.size { return copy number }

  is_away_from_zero = (direction is :down) == number.starts_with("-")
  kept = first_digits(mantissa, size, is_away_from_zero)
  whole_size = point - start + (kept.size - size)  // A carry may have added a digit.
  short = concat([number[..start], kept[..whole_size], ".", kept[whole_size..], number[end..]])
  proof reads_back(short, number[..start], kept[..whole_size], kept[whole_size..], number[end..])
  prove whole_of(short) + fraction_of(short) == kept
  prove whole_of(number) + fraction_of(number) == mantissa
  prove fraction_of(number).size - fraction_of(short).size == mantissa.size - size
  prove sign_of(short) == sign_of(number) and exponent_of(short) == exponent_of(number)
  prove (sign_of(number) == "-") == number.starts_with("-")
  short
}

// One digit always stays after the point, and a zero keeps no more than that.
fn size_to_keep(mantissa: [u8], whole_size: Int, significant: Int) -> Int {
  zeros = mantissa.skip(0, "0")
  if zeros == mantissa.size { whole_size + 1 } else { max(zeros + significant, whole_size + 1) }
}

fn first_digits(mantissa: [u8], size: Int, rounds_up: Bool) -> List<u8> {
  proved require 0 <= size <= mantissa.size, are_digits(mantissa)

  spec unit = Int(10).power(mantissa.size - size)
  claim are_digits(result), size <= result.size <= size + 1
  claim if rounds_up {
    0 <= value_of_digits(result, 10) * unit - value_of_digits(mantissa, 10) < unit
  } else {
    0 <= value_of_digits(mantissa, 10) - value_of_digits(result, 10) * unit < unit
  }

  claim if mantissa.skip(0, "0") < size { value_of_digits(result, 10) > 0 }
  claim if mantissa.skip(0, "0") == mantissa.size { value_of_digits(result, 10) == 0 }

  proof value_of_parts(mantissa, size)
  proof value_of_parts(mantissa[..size], 0)
  is_exact = mantissa.skip(size, "0") == mantissa.size
  if rounds_up and not is_exact { plus_one(mantissa[..size]) } else { copy mantissa[..size] }
}

fn plus_one(whole: [u8]) -> List<u8> {
  proved require are_digits(whole)

  claim are_digits(result), whole.size <= result.size <= whole.size + 1
  claim value_of_digits(result, 10) == value_of_digits(whole, 10) + 1

  nines_start = whole.find_last_where(digit => digit != '9').map(at => at + 1) else 0
  var sum = copy whole[..nines_start]
  if sum.is_empty() { sum.push('1') } else { sum[nines_start - 1] += 1 }
  sum.grow_by(whole.size - nines_start, '0')
  proof carry_adds_one(whole, sum, whole.size - nines_start)
  sum
}
