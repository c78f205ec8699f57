// Reads the model step that a line names, and says which of two steps is later.
part steps_rules

import ./banners
import ./formats { is_field, is_signed_decimal_at }
import ./numbers
import ./tokens { alphanumerics }

const letters = ascii_set_where(c => c is 'a'..='z' | 'A'..='Z')
const digits = ascii_set("0123456789")
const spaces = ascii_set(" \t")
const after_step_word = ascii_set(" \t=:#")
const between_fields = ascii_set("-/_:T")

pub const usual_step_words: List<Text> = ["step", "timestep", "time-step", "nstep", "istep"]

// A whole number with no leading zeros or commas, or a stamp such as 2027-01-08_06:00.
pub type Step = Text
pub type Rank = List<Int>

// Steps sort by this: by each field's length up to any point, and then by its digits.
pub fn rank(step: Step?) -> Rank {
  name = step else return []
  sign = if name.starts_with("-") { -1 } else { 1 }
  name.split_in(between_fields).flat_map(field => {
    // Fortran prints stars once the step has passed every number of that width.
    [sign * field.find_or_end('.')]
      + field.bytes.map(c => sign * Int(if c == '*' { 255 } else { c }))
  })
}

// Returns the step and where it begins, if the word at `start` names one.
pub fn named_step(text: [u8], start: Int, step_words: [Text]) -> (Step, Int)? {
  claim if result is some((_, step_start)) { start <= step_start < text.size }
  claim if formats.is_unit_at(text, start) { result is none }
  claim if result is some((_, step_start)) {
    any word in step_words {
      formats.has_word_at(text, start, word) and start + word.size <= step_start
    }
  }

  claim if step_words == usual_step_words {
    follows_step_word(if result is some((step, _)) { step } else { none }, text, start)
  }

  claim if result is some((_, step_start)) and are_plain(step_words) {
    begins_no_field(text, start + 1, step_start)
  }

  // One word may be the start of another, as step is of step_, and their order mustn't matter.
  var named: (Step, Int)? = none, longest = 0
  for done, word in step_words {
    invariant longest == 0 or any known in step_words[..done] {
      known.size == longest and formats.has_word_at(text, start, known)
    }

    invariant if step_words == usual_step_words {
      every known in step_words[..done] { follows_word(named?.0, text, start, known) }
    }

    if word.size > longest and step_after(text, start, word) is some(found) {
      named = found
      longest = word.size
    }
  }

  named
}

// Does the same for one step word.
fn step_after(text: [u8], start: Int, word: [u8]) -> (Step, Int)? {
  claim follows_word(result?.0, text, start, word)
  claim if result is some((_, step_start)) {
    formats.has_word_at(text, start, word)
      and not formats.is_unit_at(text, start)
      and start + word.size <= step_start < text.size
      and begins_no_field(text, start + word.size, step_start)
  }

  // The number may touch the word, as in step10000, once it has filled its field.
  end = start + word.size
  if end >= text.size or letters.has(text[end]) { return none }
  if not text[start..end].equals_no_case_ascii(word) or gives_rate(text, start) { return none }

  step_from(text, number_word_end(text, end))
}

// Passes over the rest of "step number" or "step no.", if it's there.
fn number_word_end(text: [u8], start: Int) -> Int {
  claim start <= result and begins_no_field(text, start, result)
  claim every first: Size {
    every end: Size {
      if formats.leads_to_count(text, start, first, end) {
        formats.gives_count(text, result, first, end)
      }
    }
  }

  first = text.skip(start, spaces)
  end = text.skip(first, letters)
  if first == start { return start }
  if text[first..end].equals_no_case_ascii("number") { return end }
  if not text[first..end].equals_no_case_ascii("no") { return start }
  if text.get(end) == '.' { end + 1 } else { end }
}

// Returns the step and where it begins, if the text goes on as in " = 12", "(12)" or " [12/90]".
fn step_from(text: [u8], from: Int) -> (Step, Int)? {
  claim if result is some((_, start)) {
    from <= start < text.size and begins_no_field(text, from, start)
  }

  claim every start: Size {
    every end: Size {
      if formats.gives_count(text, from, start, end) {
        result is some((step, _)) and is_step_of(step, text[start..end])
      }
    }
  }

  first = text.skip(from, after_step_word)
  closing = closing_bracket(try text.get(first))
  start = if closing is none { first } else { text.skip(first + 1, after_step_word) }
  (step, end) = try step_at(text, start)

  // Brackets that hold more, as in "time step (60 s)", give no step.
  next = text.get(text.skip(tokens.past_point(text, end), spaces))
  if closing is none or next == closing or next == '/' { (step, start) } else { none }
}

table closing_bracket(opening: u8) -> u8? {
  '('  => ')'
  '['  => ']'
  else => none
}

// The step word at `at` is a unit, as in "ms/time step: 12" or "ms per model step 12".
fn gives_rate(text: [u8], at: Int) -> Bool {
  claim result == formats.is_unit_at(text, at)

  is_divisor(text, at)
    or (start_if_before(text, at, "time") is some(start) and is_divisor(text, start))
}

// The word at `at` follows "/", "per" or "per model".
fn is_divisor(text: [u8], at: Int) -> Bool {
  claim result == formats.follows_rate_sign(text, at)

  model_start = start_if_before(text, at, "model") else at
  text[..at].ends_with("/") or start_if_before(text, model_start, "per") is not none
}

// Returns where the word begins, if only spaces part it from `at`.
fn start_if_before(text: [u8], at: Int, word: [u8]) -> Int? {
  end = text[..at].trim_end().size
  start = end - word.size
  if end == at or start < 0 or (start > 0 and text[start - 1].is_letter()) { return none }
  if text[start..end].equals_no_case_ascii(word) { start } else { none }
}

// Returns the step that begins at `start`, and where it ends.
fn step_at(text: [u8], start: Int) -> (Step, Int)? {
  claim if result is not none { start < text.size }
  claim every end: Size {
    if formats.is_whole_count(text, start, end)
        and (text[start].is_digit()
          or (0 < start
            and (after_step_word.has(text[start - 1]) or text[start - 1] is '(' | '['))) {
      result is some((step, step_end)) and step_end == end and is_step_of(step, text[start..end])
    }
  }

  // A line that has a step word is no row of numbers.
  if start == text.size or banners.has_star_at(text, start, in_row: false) { return none }

  // A step may have too many digits for a double.
  end = try if text[start].is_digit() {
    numbers.decimal_end(text, start)
  } else {
    tokens.number_end(text, start)
  }

  if text[start] == '*' { return (text[start..end].utf8_lossy(), end) }

  // A fraction, as in "time step 0.5", is a length of time.
  if text.skip(numbers.after_sign(text, start), digits) != end { return none }

  grouped_end = thousands_end(text, numbers.after_sign(text, start), end)
  if grouped_end > end {
    return (step_named(text[start..grouped_end].replace(",", "")), grouped_end)
  }

  last_end = stamp_end(text, start, end)
  if last_end > end {
    return (step_named(text[start..last_end].words().list().join("_")), last_end)
  }

  (step_named(text[start..end]), end)
}

// Returns where a number such as 1,000 ends, given its first digits.
fn thousands_end(text: [u8], start: Int, first_end: Int) -> Int {
  claim formats.may_have_thousands_at(text, first_end) or result == first_end

  if first_end - start > 3 or text.get(start) == '0' { return first_end }
  var end = first_end
  while text.get(end) == ','
      and text.skip(end + 1, digits) == end + 4
      and text.skip(end + 1, alphanumerics) == end + 4
      and field_end(text, end + 4, ".") is none {
    end += 4
  }

  end
}

// Returns where a stamp such as 2027-01-08_06:00 ends, given its first number.
fn stamp_end(text: [u8], start: Int, first_end: Int) -> Int {
  claim if formats.may_end_field(text, first_end) { result == first_end }

  var end = first_end

  // Only a date may have slashes, or spaces after it. Elsewhere they end the step, as in 12/90.
  if first_end - start >= 4
      and field_end(text, first_end, "-/") is some(month_end)
      and field_end(text, month_end, "-/") is some(day_end) {
    hour_end = text.skip(text.skip(day_end, " "), digits)
    has_time = text[hour_end - 1].is_digit() and field_end(text, hour_end, ":") is not none
    end = if has_time { hour_end } else { day_end }
  }

  while field_end(text, end, "-_:T") is some(next_end) { end = next_end }

  has_seconds = text[start..end].count(c => c == ':') >= 2
  if has_seconds { field_end(text, end, ".") else end } else { end }
}

// Returns where the digits end, if some follow one of the marks at `at` and it isn't their sign.
fn field_end(text: [u8], at: Int, marks: [u8]) -> Int? {
  if not marks.has(try text.get(at)) or numbers.is_decimal_sign_at(text, at) { return none }
  if numbers.is_digit_at(text, at + 1) { text.skip(at + 1, digits) } else { none }
}

// Leaves out a plus sign and leading zeros.
fn step_named(printed: [u8]) -> Step {
  claim if formats.is_whole(printed, 0, printed.size) { is_step_of(result, printed) }

  first_digit = numbers.after_sign(printed, 0)
  last_digit = printed.skip(first_digit, digits) - 1
  first_significant = min(printed.skip(first_digit, "0"), last_digit)
  proof if first_digit <= last_digit {
    leading_zeros_add_nothing(printed[first_digit..], first_significant - first_digit)
  }

  step = printed[first_significant..].utf8_lossy()
  if printed.starts_with("-") { "-{step}" } else { step }
}
