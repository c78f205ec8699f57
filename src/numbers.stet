// The numbers that C and Fortran programs print, valid or not.
import ./formats { is_signed_decimal_at, is_unbroken, may_end_field }

const digits = ascii_set("0123456789")
const hex_digits = ascii_set("0123456789abcdefABCDEF")
const mantissa_bytes = ascii_set("0123456789.")
const min_stars = 3                                 // Two are more often a power, as in m**2.
const min_hex_digits = 7                            // Git shortens a commit id to this.
const max_exponent_digits = 4                       // That's enough for quadruple precision.
const hash_names = ["1.#IND", "1.#INF", "1.#QNAN"]  // Microsoft's C prints these for a decimal.

// A number keeps its text, so that the output only has digits that some process printed.
pub data Valid { text: [u8], value: F64 } where value.is_finite()
pub type Number = valid(Valid) | invalid([u8])

pub spec fn is_read_from(number: Number, text: [u8]) -> Bool {
  match number {
    :valid(valid) => valid.text == text and identical(value_of(text), some(valid.value))
    :invalid(kept) => kept == text and value_of(text) is none
  }
}

// Reads a text that `decimal_end`, `stars_end` or `nonfinite.name_end` found.
pub fn read(text: [u8]) -> Number {
  claim is_read_from(result, text)

  value = value_of(text) else return :invalid(text)
  :valid(Valid { text, value })
}

// Returns none for an invalid number.
pub fn value_of(text: [u8]) -> F64? { text.to_float() else fortran_float(text) }

fn fortran_float(text: [u8]) -> F64? {
  (mantissa, exponent) = cut_exponent(text)
  concat([mantissa, "e", exponent]).to_float()
}

// The exponent comes without its letter, and is 0 if there's none.
fn cut_exponent(text: [u8]) -> ([u8], [u8]) {
  end = text.skip(after_sign(text, 0), mantissa_bytes)
  if end == text.size { return (text, "0") }
  (text[..end], text[if text[end].is_letter() { end + 1 } else { end }..])
}

pub fn is_digit_at(text: [u8], at: Int) -> Bool { text.get(at) is some('0'..='9') }

pub fn has_sign(text: [u8]) -> Bool { text.first() is some('+' | '-') }

pub fn after_sign(text: [u8], at: Int) -> Int {
  if text.get(at) is some('+' | '-') { at + 1 } else { at }
}

// A hyphen can't always be told from a minus. Before a number that has a point and then a digit, we
// take it for a sign, whatever it touches. So we do before one such as 1.#IND.
pub fn is_decimal_sign_at(text: [u8], at: Int) -> Bool {
  claim result == is_signed_decimal_at(text, at)

  if text.get(at) is not some('+' | '-') { return false }
  point = text.skip(at + 1, digits)
  text.get(point) == '.'
    and (is_digit_at(text, point + 1) or hash_name_end(text, at + 1) is not none)
}

// Returns where a number such as 12, -.5, 1.5D+03 or -1.#INF00 ends, if one begins at `start`.
pub fn decimal_end(text: [u8], start: Int) -> Int? {
  claim if result is some(end) { is_unbroken(text, start, end) }
  claim if is_digit_at(text, start) or is_signed_decimal_at(text, start) { result is not none }
  claim if text.get(after_sign(text, start)) is not some('0'..='9' | '.') { result is none }
  claim every end: Size {
    if may_end_field(text, end)
        and (formats.is_whole(text, start, end)
          or formats.is_decimal(text, start, end)
          or formats.is_hash_form(text, start, end)) {
      result == end
    }
  }

  first_digit = after_sign(text, start)
  if hash_name_end(text, first_digit) is some(name_end) {
    zeros_end = text.skip(name_end, "0")
    return exponent_end(text, zeros_end) else zeros_end
  }

  var end = text.skip(first_digit, digits)
  if text.get(end) is some('.') {
    // A point that ends a sentence isn't part of the number.
    if is_digit_at(text, end + 1)
        or (end > first_digit and exponent_end(text, end + 1) is not none) {
      end = text.skip(end + 1, digits)
    }
  }

  if end == first_digit { return none }
  if text[first_digit..end].find('.') is some(0 | 1) and has_bare_exponent(text, end) {
    return end + 4
  }

  exponent_end(text, end) else end
}

// The number in `start..end` only looks too large, because it begins a word such as 7e512ab.
pub fn begins_hex_word(text: [u8], start: Int, end: Int) -> Bool {
  text.skip(start, hex_digits) >= max(end, start + min_hex_digits)
    and value_of(text[start..end]) is none
}

fn hash_name_end(text: [u8], start: Int) -> Int? {
  claim (result else start) == formats.past_hash_name(text, start), result != start
  claim if result is some(end) { is_unbroken(text, start, end) }

  if start < 0 or text.get(start + 2) != '#' { return none }
  start + (try hash_names.first_where(name => text[start..].starts_with(name))).size
}

// Fortran drops the E to make room for a third digit, as in 0.1234+105.
fn has_bare_exponent(text: [u8], start: Int) -> Bool {
  text.get(start) is some('+' | '-')
    and text.skip(start + 1, digits) == start + 4
    and not is_decimal_sign_at(text, start)
}

fn exponent_end(text: [u8], start: Int) -> Int? {
  claim if result is some(end) { text[start].is_letter() and is_unbroken(text, start, end) }

  if text.get(start) is not some('e' | 'E' | 'd' | 'D') { return none }
  if is_decimal_sign_at(text, start + 1) { return none }  // As in the longitude 12.5E-0.32.
  first_digit = after_sign(text, start + 1)
  end = text.skip(first_digit, digits)
  if 1 <= end - first_digit <= max_exponent_digits { end } else { none }
}

// Fortran fills a field with stars when its number doesn't fit.
pub fn stars_end(text: [u8], start: Int) -> Int? {
  claim every end: Size {
    if may_end_field(text, end) and formats.is_stars(text, start, end) { result == end }
  }

  claim if result is some(end) { is_unbroken(text, start, end) }

  end = text.skip(start, "*")
  if end - start >= min_stars { end } else { none }
}

// A number's digits without its point, which stand for 0.DIGITS times ten to the `magnitude`.
data Digits { is_negative: Bool, digits: List<u8>, magnitude: Int }

fn Valid.digits(self) -> Digits {
  (whole, fraction, exponent) = @parts()
  Digits {
    is_negative: @text.starts_with("-"),
    digits: concat([whole, fraction]),
    magnitude: whole.size + exponent,
  }
}

// Returns the digits before the point, those after it, and the exponent.
fn Valid.parts(self) -> ([u8], [u8], Int) {
  (mantissa, exponent) = cut_exponent(@text)
  (whole, fraction) = mantissa[after_sign(mantissa, 0)..].cut('.')
  (whole, fraction else "", exponent.to_int() else panic("an exponent has at most four digits"))
}

// What the last printed digit is worth, such as 0.01 for 2.50.
pub fn Valid.resolution(self) -> F64 {
  (_, fraction, exponent) = @parts()
  F64.from_decimal(1, exponent - fraction.size)
}

// Compares the printed digits, since two long checksums can round to the same float.
pub fn Valid.is_below(self, other: Valid) -> Bool {
  claim if @value < other.value { result }
  claim if other.value < @value { not result }

  if @value != other.value { return @value < other.value }
  if @text == other.text { return false }

  (sign, size) = @digits().sign_and_size()
  (other_sign, other_size) = other.digits().sign_and_size()
  if sign != other_sign {
    sign < other_sign
  } else if sign < 0 {
    other_size < size
  } else {
    size < other_size
  }
}

// The second part sorts numbers by their absolute values.
fn Digits.sign_and_size(self) -> (Int, (Int, List<u8>)) {
  significant = @digits.trim_chars("0")
  if significant.is_empty() { return (0, (0, [])) }
  (if @is_negative { -1 } else { 1 }, (@magnitude - @digits.skip(0, "0"), copy significant))
}
