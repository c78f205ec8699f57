// Tells a banner's stars from those that Fortran prints for a number. There are two kinds of
// banner:
//
// - A line that begins with a star, as "*** NOTE ***" or "*****" does, unless it's a row of
//   numbers.
// - Stars after a colon, as in "ocean: *** WARNING *** restart is old". This form is strict, so
//   that the overflowed fields of "task: *** of ***" or "ITER: *** RANK: ***" are still marked.
import ./formats
import ./nonfinite
import ./tokens

const stars = "***"

// Tests whether a banner's stars begin at `at`. `in_row` is what `is_starred_row` says of the line,
// which takes too long to work out for each star.
pub fn has_star_at(text: [u8], at: Int, in_row: Bool) -> Bool {
  require 0 <= at < text.size

  claim result
    == (formats.is_banner_side(text, at) or (text[at] == '*' and text[0] == '*' and not in_row))

  text[at] == '*' and ((text[0] == '*' and not in_row) or is_side(text, at))
}

// The line begins with a star, and has only numbers but not stars alone, as in "***** 2.0".
pub fn is_starred_row(text: [u8]) -> Bool {
  claim if text.starts_with("*") and not result { formats.may_be_banner(text) }

  if not text.starts_with("*") or text.all(c => c is '*' | '.' or c.is_space()) { return false }

  var at = 0
  while at < text.size {
    invariant every start in 0..at {
      every end: Size {
        if formats.is_field(text, start, end) { end < at or (end == at and text.get(at) != '.') }
      }
    }

    if text[at].is_space() {
      at += 1
    } else {
      follows_number = at > 0 and not text[at - 1].is_space()
      end = tokens.number_end(text, at)
        else nonfinite.word_end(text, at, follows_number)
        else return false
      at = tokens.past_point(text, end)
    }
  }

  true
}

// Tests whether the stars that open or close a banner after a colon begin at `at`.
fn is_side(text: [u8], at: Int) -> Bool {
  require 0 <= at < text.size

  claim result == formats.is_banner_side(text, at)

  if not text[at..].starts_with(stars) { return false }
  after = at + stars.size
  (text[after..].find('*') is some(gap) and is_between(text, at, after + gap))
    or (text[..at].find_last('*') is some(last) and is_between(text, last + 1 - stars.size, at))
}

// No star lies between those that begin at `open` and at `close`.
fn is_between(text: [u8], open: Int, close: Int) -> Bool {
  proved require open + stars.size <= close < text.size
  proved require every at in max(open + stars.size, 0)..close { text[at] != '*' }

  claim result == formats.is_banner_between(text, open, close)

  if open < 0 or not text[open..].starts_with(stars) { return false }
  if text.skip(close, "*") != close + stars.size { return false }

  label = text[..open].trim_end()
  label.size < open and label.ends_with(":") and is_heading(text[open + stars.size..close])
}

fn is_heading(padded: [u8]) -> Bool {
  words = padded.trim()
  words is ['A'..='Z', 'A'..='Z', ..]
    and words.last() is not some(':' | '=')
    and padded[0].is_space()
    and padded[padded.size - 1].is_space()
}
