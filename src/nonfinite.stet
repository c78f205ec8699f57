// Finds the NaNs and infinities in a line. They come in three sizes:
//
// - A name is one number, with any sign, as in -Inf.
// - A run is names that touch, as in NaNInfinity. Infinity fills a field of eight, so Fortran
//   prints the next one with no space between.
// - A word is runs that minus signs join, as in NaN-InfInf. Only a whole word counts, so that
//   inf_norm and nan-inf-check aren't taken for numbers.
import ./formats { is_between_equals_and_unit, is_invalid_word, is_unbroken, may_end_field }
import ./numbers
import ./steps
import ./tokens

const letters = ascii_set_where(c => c is 'a'..='z' | 'A'..='Z')
const units = ["K", "C", "Pa", "hPa", "m", "mm", "km", "s", "ms", "g", "kg", "W", "J"]

// Returns where the word ends, if one begins at `start`. It's inline because `split` asks at most
// of the bytes that it visits, and the first byte nearly always settles it.
pub inline fn word_end(text: [u8], start: Int, follows_number: Bool) -> Int? {
  claim if result is some(end) { is_unbroken(text, start, end) }
  claim if formats.is_signed_decimal_at(text, start) { result is none }
  claim if any word in steps.usual_step_words { formats.has_word_at(text, start, word) } {
    result is none
  }

  claim every end: Size {
    if is_invalid_word(text, start, end)
        and formats.may_begin_field(text, start)
        and (may_end_field(text, end) or is_between_equals_and_unit(text, start, end)) {
      result == end
    }
  }

  match text[start] {
    'n' | 'N' | 'i' | 'I' => {}
    // 1.0-Inf has a sign, but L-inf has a hyphen.
    '+' | '-' if follows_number or not tokens.is_attached(text, start) => {}
    else => return none
  }

  first_end = try run_end(text, start)
  if touches_unit(text, start, first_end) { return first_end }

  var end = first_end
  while text.get(end) == '-' and run_end(text, end) is some(next_end) {
    invariant if may_end_field(text, first_end) { end == first_end }

    end = next_end
  }

  if tokens.word_end(text, end) == end { end } else { none }
}

// The run in `start..end` lies between `=` and a unit, as in T=nanK.
fn touches_unit(text: [u8], start: Int, end: Int) -> Bool {
  claim if is_between_equals_and_unit(text, start, end) { result }

  unit = text[end..text.skip(end, letters)]
  units.any(known => unit == known) and text[..start].trim_end().ends_with("=")
}

// Returns where the run ends, if one begins at `start`. Other letters may follow it.
pub fn run_end(text: [u8], start: Int) -> Int? {
  claim if result is some(end) { is_unbroken(text, start, end) }
  claim if name_end(text, start) is some(end) and text.get(end) is not some('n' | 'N' | 'i' | 'I') {
    result == end
  }

  first_end = try name_end(text, start)
  var end = first_end
  while text.get(end) is some('n' | 'N' | 'i' | 'I') and name_end(text, end) is some(next_end) {
    invariant end == first_end or text.get(first_end) is some('n' | 'N' | 'i' | 'I')

    end = next_end
  }

  end
}

// Returns where the longest name ends, if one begins at `start`.
pub fn name_end(text: [u8], start: Int) -> Int? {
  first = numbers.after_sign(text, start)
  rest = text[first..]
  if rest.starts_with_no_case_ascii("inf") {
    return first + if rest.starts_with_no_case_ascii("infinity") { 8 } else { 3 }
  }

  if not rest.starts_with_no_case_ascii("nan") { return none }

  // In any other case, NaNS is a plural.
  first + if rest.starts_with_no_case_ascii("nanq") or rest.starts_with("NaNS") { 4 } else { 3 }
}
