// Decides where each word and number in a line ends, given what touches it.
import ./formats { is_field, is_signed_decimal_at, is_unbroken }
import ./numbers
import ./steps

pub const alphanumerics = ascii_set_where(c => c is 'a'..='z' | 'A'..='Z' | '0'..='9')
const after_point = ascii_set_where(c => c.is_space() or c is ',' | ')' | ']')

// Passes over a point that ends the number before `at`. That's padding, since the point of 91234.
// can't be told from a full stop, and the same field has none when it holds 280.10 or NaN.
pub fn past_point(text: [u8], at: Int) -> Int {
  if text.get(at) != '.' { return at }
  next = text.get(at + 1) else return at + 1
  if after_point.has(next) or numbers.is_decimal_sign_at(text, at + 1) { at + 1 } else { at }
}

// A word keeps its digits, since no2 and no3 are different things, but out_17 ends with a number.
pub fn word_end(text: [u8], start: Int) -> Int {
  claim if start < text.size and alphanumerics.has(text[start]) { is_unbroken(text, start, result) }

  claim if formats.may_end_field(text, start) { result == start }

  var end = text.skip(start, alphanumerics)
  while text.get(end) is some('_' | '-') and text.get(end + 1) is some(next) and next.is_letter() {
    end = text.skip(end + 1, alphanumerics)
  }

  end
}

// Returns where the number ends, if one in digits or stars begins at `start`. nonfinite.stet finds
// those that are spelled in letters, and banners.stet says which stars are no number.
pub fn number_end(text: [u8], start: Int) -> Int? {
  claim if any word in steps.usual_step_words { formats.has_word_at(text, start, word) } {
    result is none
  }

  claim if result is some(end) { is_unbroken(text, start, end) }
  claim if is_signed_decimal_at(text, start) { result is not none }
  claim every end: Size {
    if is_field(text, start, end) {
      if formats.is_invalid_word(text, start, end) { result is none } else { result == end }
    }
  }

  match text[start] {
    '0'..='9' => {
      end = try numbers.decimal_end(text, start)
      if numbers.begins_hex_word(text, start, end) { none } else { end }
    }
    '+' | '-' | '.' if not is_attached(text, start) or numbers.is_decimal_sign_at(text, start) =>
      numbers.decimal_end(text, start)
    '*' => numbers.stars_end(text, start)
    else => none
  }
}

// The mark at `at` touches a word or a number. It's then most often a separator, as in 1-5 or
// 1.2.3.
pub fn is_attached(text: [u8], at: Int) -> Bool {
  at > 0 and (alphanumerics.has(text[at - 1]) or text[at - 1] == '.')
}
