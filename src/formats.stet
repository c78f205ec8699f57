// Says what a printed number looks like, for the claims about splitting a line. It's written from
// README.md, and shares no code with the scanner that it judges.

spec fn has_at(text: [u8], at: Int, bytes: [u8]) -> Bool {
  0 <= at < text.size and bytes.has(text[at])
}

spec fn are_digits(text: [u8], start: Int, end: Int) -> Bool {
  0 <= start <= end <= text.size and every at in start..end { text[at].is_digit() }
}

spec fn past_sign(text: [u8], at: Int) -> Int {
  if has_at(text, at, "+-") { at + 1 } else { at }
}

spec fn has_exactly(text: [u8], at: Int, bytes: [u8]) -> Bool {
  0 <= at and at + bytes.size <= text.size and text[at..at + bytes.size] == bytes
}

// Where 1.#IND, 1.#INF or 1.#QNAN ends, if one begins at `at`.
pub spec fn past_hash_name(text: [u8], at: Int) -> Int {
  if has_exactly(text, at, "1.#IND") or has_exactly(text, at, "1.#INF") { return at + 6 }
  if has_exactly(text, at, "1.#QNAN") { at + 7 } else { at }
}

// A sign, any digits, a point and a digit, as in -0.32 or +.5. So is -1.#IND, which stands for one.
pub spec fn is_signed_decimal_at(text: [u8], at: Int) -> Bool {
  has_at(text, at, "+-")
    and (past_hash_name(text, at + 1) > at + 1 or any point in at + 1..text.size - 1 {
      are_digits(text, at + 1, point) and text[point] == '.' and text[point + 1].is_digit()
    })
}

// As in 12 or -3.
pub spec fn is_whole(text: [u8], start: Int, end: Int) -> Bool {
  past_sign(text, start) < end and are_digits(text, past_sign(text, start), end)
}

// Digits alone that are too large for a double are a word in hex.
spec fn is_long_id(text: [u8], start: Int, end: Int) -> Bool {
  are_digits(text, start, end) and start + 7 <= end and text[start..end].to_float() is none
}

// As in 1.50, -.5, 0.12E-01, 0.1234-105 or -.1234+105.
pub spec fn is_decimal(text: [u8], start: Int, end: Int) -> Bool {
  any point in start..end {
    are_digits(text, past_sign(text, start), point)
      and has_at(text, point, ".")
      and any stop in point + 2..end + 1 {
        are_digits(text, point + 1, stop)
          and (stop == end
            or is_exponent(text, stop, end)
            or (point <= past_sign(text, start) + 1 and is_bare_exponent(text, stop, end)))
      }
  }
}

spec fn is_exponent(text: [u8], start: Int, end: Int) -> Bool {
  has_at(text, start, "eEdD")
    and is_whole(text, start + 1, end)
    and end - past_sign(text, start + 1) <= 4
}

spec fn is_bare_exponent(text: [u8], start: Int, end: Int) -> Bool {
  has_at(text, start, "+-") and are_digits(text, start + 1, end) and end == start + 4
}

pub spec fn is_invalid_word(text: [u8], start: Int, end: Int) -> Bool {
  first = past_sign(text, start)
  0 <= first <= end <= text.size
    and (text[first..end].equals_no_case_ascii("nan")
      or text[first..end] == "NaNS"
      or text[first..end].equals_no_case_ascii("inf")
      or text[first..end].equals_no_case_ascii("infinity"))
}

// As in -1.#IND or 1.#INF00e+000.
pub spec fn is_hash_form(text: [u8], start: Int, end: Int) -> Bool {
  name_end = past_hash_name(text, past_sign(text, start))
  name_end > past_sign(text, start) and any stop in name_end..end + 1 {
    has_only(text, name_end, stop, "0") and (stop == end or is_exponent(text, stop, end))
  }
}

// As the nan is in "T= nanK".
pub spec fn is_between_equals_and_unit(text: [u8], start: Int, end: Int) -> Bool {
  (any equals in 0..start {
    has_at(text, equals, "=") and has_only(text, equals + 1, start, " \t")
  })
    and 0 <= end
    and any stop in end + 1..text.size + 1 {
      unit = text[end..stop]
      ((stop == end + 1 and has_at(text, end, "KCmsgWJ"))
          or unit == "Pa"
          or unit == "hPa"
          or unit == "mm"
          or unit == "km"
          or unit == "ms"
          or unit == "kg")
        and (stop == text.size or not text[stop].is_letter())
    }
}

pub spec fn is_stars(text: [u8], start: Int, end: Int) -> Bool {
  0 <= start and start + 3 <= end <= text.size and every at in start..end { text[at] == '*' }
}

spec fn are_spaces(text: [u8], start: Int, end: Int) -> Bool {
  0 <= start < end <= text.size and every at in start..end { text[at].is_space() }
}

// As in "ocean: *** WARNING ***", where the stars begin at `open` and at `close`.
pub spec fn is_banner_between(text: [u8], open: Int, close: Int) -> Bool {
  (any colon in 0..open {
    has_at(text, colon, ":") and are_spaces(text, colon + 1, open)
  })
    and has_exactly(text, open, "***")
    and has_exactly(text, close, "***")
    and not has_at(text, close + 3, "*")
    and (every at in open + 3..close { text[at] != '*' })
    and (any first in open + 3..close - 1 {
      are_spaces(text, open + 3, first)
        and text[first] is 'A'..='Z'
        and text[first + 1] is 'A'..='Z'
    })
    and any last in open + 3..close {
      not text[last].is_space()
        and not has_at(text, last, ":=")
        and are_spaces(text, last + 1, close)
    }
}

pub spec fn is_banner_side(text: [u8], at: Int) -> Bool {
  any other in 0..text.size {
    is_banner_between(text, at, other) or is_banner_between(text, other, at)
  }
}

pub spec fn may_begin_field(text: [u8], at: Int) -> Bool {
  at == 0 or has_at(text, at - 1, " \t=") or is_signed_decimal_at(text, at)
}

spec fn is_break(text: [u8], at: Int) -> Bool {
  at == text.size or has_at(text, at, " \t,)]") or is_signed_decimal_at(text, at)
}

// A point may come first, as in "91234. K".
pub spec fn may_end_field(text: [u8], at: Int) -> Bool {
  is_break(text, at) or (has_at(text, at, ".") and is_break(text, at + 1))
}

// A number in a usual format, which nothing touches but a decimal's sign, or a NaN's unit.
pub spec fn is_field(text: [u8], start: Int, end: Int) -> Bool {
  0 <= start < end <= text.size
    and may_begin_field(text, start)
    and (may_end_field(text, end)
      or (is_invalid_word(text, start, end) and is_between_equals_and_unit(text, start, end)))
    and ((is_whole(text, start, end) and not is_long_id(text, start, end))
      or is_decimal(text, start, end)
      or is_invalid_word(text, start, end)
      or is_hash_form(text, start, end)
      or (is_stars(text, start, end) and not is_banner_side(text, start)))
}

// The line has only fields, the points that end them and spaces, and not stars alone.
pub spec fn is_row_of_fields(text: [u8]) -> Bool {
  opaque
  (any byte in text { byte is not '*' | '.' and not byte.is_space() })
    and every at in 0..text.size {
      text[at].is_space() or any start in 0..at + 1 {
        (text[at] == '.' and is_field(text, start, at))
          or any end in at + 1..text.size + 1 { is_field(text, start, end) }
      }
    }
}

pub spec fn may_be_banner(text: [u8]) -> Bool {
  has_at(text, 0, "*") and not is_row_of_fields(text)
}

// No field can begin inside these bytes, so a scanner may pass over them.
pub spec fn is_unbroken(text: [u8], start: Int, end: Int) -> Bool {
  0 <= start < end <= text.size
    and every at in start..end { not text[at].is_space() and text[at] != '=' }
    and every at in start + 1..end { not is_signed_decimal_at(text, at) }
}

pub spec fn is_unspaced(number: [u8]) -> Bool {
  number.size > 0 and every byte in number { not byte.is_space() }
}

pub spec fn has_word_at(text: [u8], at: Int, word: [u8]) -> Bool {
  0 <= at and at + word.size <= text.size and text[at..at + word.size].equals_no_case_ascii(word)
}

// The word begins at `start`, and only spaces lie between it and `at`.
spec fn leads_to(text: [u8], start: Int, word: [u8], at: Int) -> Bool {
  has_word_at(text, start, word)
    and (start == 0 or not text[start - 1].is_letter())
    and start + word.size < at <= text.size
    and every between in start + word.size..at { text[between].is_space() }
}

spec fn follows_per(text: [u8], at: Int) -> Bool {
  any start in 0..at { leads_to(text, start, "per", at) }
}

spec fn follows_per_model(text: [u8], at: Int) -> Bool {
  any start in 0..at {
    leads_to(text, start, "model", at) and follows_per(text, start)
  }
}

pub spec fn follows_rate_sign(text: [u8], at: Int) -> Bool {
  has_at(text, at - 1, "/") or follows_per(text, at) or follows_per_model(text, at)
}

// The word at `at` is a rate's unit, as "step" is in "ms/step", "PER STEP" and "per model step". In
// each of those, "time" may come before it.
pub spec fn is_unit_at(text: [u8], at: Int) -> Bool {
  follows_rate_sign(text, at) or any start in 0..at {
    leads_to(text, start, "time", at) and follows_rate_sign(text, start)
  }
}

pub spec fn may_have_thousands_at(text: [u8], at: Int) -> Bool {
  has_at(text, at, ",") and are_digits(text, at + 1, at + 4)
}

// A whole number that ends its field, and isn't just the start of one such as 1,000.
pub spec fn is_whole_count(text: [u8], start: Int, end: Int) -> Bool {
  is_whole(text, start, end) and may_end_field(text, end) and not may_have_thousands_at(text, end)
}

spec fn has_only(text: [u8], start: Int, end: Int, bytes: [u8]) -> Bool {
  start <= end and every at in start..end { has_at(text, at, bytes) }
}

// As in " number" or " No.".
pub spec fn is_number_word(text: [u8], start: Int, end: Int) -> Bool {
  any first in start + 1..end {
    has_only(text, start, first, " \t")
      and ((end == first + 6 and has_word_at(text, first, "number"))
        or (end == first + 3 and has_word_at(text, first, "no."))
        or (end == first + 2 and has_word_at(text, first, "no")))
  }
}

// From `from` on, the text gives the whole number in `start..end`, as in " = 12" or " [ 12 ]".
// A sign that comes at once is a hyphen, as in "no-3".
pub spec fn gives_count(text: [u8], from: Int, start: Int, end: Int) -> Bool {
  (has_only(text, from, start, " \t=:#")
      and (from < start or are_digits(text, start, end))
      and is_whole_count(text, start, end))
    or (is_whole(text, start, end) and any open in from..start {
      has_only(text, from, open, " \t=:#")
        and has_only(text, open + 1, start, " \t=:#")
        and any close in end..text.size {
          has_only(text, end, close, " \t")
            and ((has_at(text, open, "(") and has_at(text, close, ")"))
              or (has_at(text, open, "[") and has_at(text, close, "]")))
        }
    })
}

// The word at `at` stands alone, and leads to the whole number in `start..end`, as in "Step = 12"
// or "step no. (12)".
pub spec fn names_step(text: [u8], at: Int, word: [u8], start: Int, end: Int) -> Bool {
  has_word_at(text, at, word)
    and (at == 0 or text[at - 1] == ' ')
    and not is_unit_at(text, at)
    and leads_to_count(text, at + word.size, start, end)
}

pub spec fn leads_to_count(text: [u8], word_end: Int, start: Int, end: Int) -> Bool {
  word_end < start and any from in word_end..start + 1 {
    (from == word_end or is_number_word(text, word_end, from))
      and gives_count(text, from, start, end)
  }
}
