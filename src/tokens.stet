// Decides where each word and number in a line ends, given what touches it.
import ./banners
import ./formats { is_field, is_signed_decimal_at, is_unbroken }
import ./numbers
import ./steps

pub const alphanumerics = ascii_set_where(c => c is 'a'..='z' | 'A'..='Z' | '0'..='9')
const after_point = ascii_set_where(c => c.is_space() or c is ',' | ')' | ']')

// Passes over a point that ends the number before `at`. That's padding, since the point of 91234.
// can't be told from a full stop, and the same field has none when it holds 280.10 or NaN.
pub fn past_point(text: [u8], at: Int) -> Int {
  if text.get(at) != '.' { return at }
  next = text.get(at + 1) else return at + 1
  if after_point.has(next) or numbers.is_decimal_sign_at(text, at + 1) { at + 1 } else { at }
}

// A word keeps its digits, since no2 and no3 are different things, but out_17 ends with a number.
pub fn word_end(text: [u8], start: Int) -> Int {
  claim if start < text.size and alphanumerics.has(text[start]) { is_unbroken(text, start, result) }

  claim if formats.may_end_field(text, start) { result == start }

  var end = text.skip(start, alphanumerics)
  while text.get(end) is some('_' | '-') and text.get(end + 1) is some(next) and next.is_letter() {
    end = text.skip(end + 1, alphanumerics)
  }

  end
}

pub fn number_end(text: [u8], start: Int, follows_number: Bool) -> Int? {
  claim if any word in steps.usual_step_words { formats.has_word_at(text, start, word) } {
    result is none
  }

  claim if result is some(end) { is_unbroken(text, start, end) }
  claim if is_signed_decimal_at(text, start) { result is not none }
  claim if formats.is_banner_side(text, start) { result is none }
  claim every end: Size {
    if is_field(text, start, end) { result == end }
  }

  // In 1-5 or 1.2.3, the mark is a separator, and not the start of a number.
  is_attached = start > 0 and (alphanumerics.has(text[start - 1]) or text[start - 1] == '.')
  match text[start] {
    '0'..='9' => {
      end = try numbers.decimal_end(text, start)
      if numbers.begins_hex_word(text, start, end) { none } else { end }
    }
    '+' | '-' | '.' if not is_attached =>
      numbers.decimal_end(text, start) else invalid_word_end(text, start)
    '+' | '-' if numbers.is_decimal_sign_at(text, start) => numbers.decimal_end(text, start)
    // In NaN-InfInf, the whole word was checked at NaN. To do that for each would be quadratic.
    '-' | 'n' | 'N' | 'i' | 'I' if follows_number and is_word_before(text, start) =>
      numbers.invalid_name_end(text, numbers.after_sign(text, start))
    '+' | '-' if follows_number => invalid_word_end(text, start)
    'n' | 'N' | 'i' | 'I' => invalid_word_end(text, start)
    '*' if not banners.is_side(text, start) => numbers.stars_end(text, start)
    else => none
  }
}

// The number that ends at `end` is a word such as NaN, and not one such as 1.#QNAN.
fn is_word_before(text: [u8], end: Int) -> Bool {
  text[end - 1].is_letter() and not numbers.ends_with_hash_name(text[..end])
}

// Only a whole word counts, so that inf_norm isn't taken for an infinity. But the word may be made
// of several invalid numbers, as NaN-Infinity and NaNInfinity are. This returns where the first
// ends.
fn invalid_word_end(text: [u8], start: Int) -> Int? {
  claim if result is some(end) { is_unbroken(text, start, end) }
  claim every end: Size {
    if formats.is_invalid_word(text, start, end)
        and (formats.may_end_field(text, end)
          or formats.is_between_equals_and_unit(text, start, end)) {
      result == end
    }
  }

  first_end = try numbers.invalid_name_end(text, numbers.after_sign(text, start))
  if numbers.unit_start(text, start) is not none { return first_end }

  end = try numbers.invalid_word_end(text, start)
  var last_end = end
  while text.get(last_end) == '-' and numbers.invalid_word_end(text, last_end) is some(next_end) {
    invariant if formats.may_end_field(text, end) { last_end == end }

    last_end = next_end
  }

  if word_end(text, last_end) == last_end { first_end } else { none }
}
