// What the claims on `round` ask of its result. They read both numbers from their text.
part of rounding

spec fn digits_end(number: [u8], from: Int) -> Int { number.skip(from, ascii_set("0123456789")) }

spec fn sign_of(number: [u8]) -> [u8] {
  if number.get(0) is some('+' | '-') { number[..1] } else { [] }
}

spec fn whole_end(number: [u8]) -> Int { digits_end(number, sign_of(number).size) }

spec fn whole_of(number: [u8]) -> [u8] { number[sign_of(number).size..whole_end(number)] }

spec fn has_point(number: [u8]) -> Bool { number.get(whole_end(number)) == '.' }

spec fn fraction_of(number: [u8]) -> [u8] {
  start = whole_end(number) + 1
  if has_point(number) { number[start..digits_end(number, start)] } else { [] }
}

spec fn exponent_of(number: [u8]) -> [u8] {
  number[whole_end(number) + Int(has_point(number)) + fraction_of(number).size..]
}

// The number in units of its own last digit, such as -250 for -2.50E+03.
spec fn units_of(number: [u8]) -> Int {
  size = value_of_digits(whole_of(number) + fraction_of(number), 10)
  if sign_of(number) == "-" { -size } else { size }
}

// `short` is on that side of `number` or equal to it, and less than its own last digit away.
pub spec fn is_rounded(short: [u8], number: [u8], direction: Direction) -> Bool {
  dropped = fraction_of(number).size - fraction_of(short).size
  unit = Int(10).power(dropped)
  excess = units_of(short) * unit - units_of(number)
  sign_of(short) == sign_of(number)
    and exponent_of(short) == exponent_of(number)
    and dropped >= 0
    and match direction {
      :down => -unit < excess <= 0
      :up => 0 <= excess < unit
    }
}

spec fn are_digits(text: [u8]) -> Bool {
  every byte in text { byte.is_digit() }
}
