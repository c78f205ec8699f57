// Finds the banners that follow a colon, as in "ocean: *** WARNING *** restart is old". The form is
// strict, so that the overflowed fields of "task: *** of ***" or "ITER: *** RANK: ***" are still
// marked.
import ./formats

const stars = "***"

// Tests whether the stars that open or close such a banner begin at `at`.
pub fn is_side(text: [u8], at: Int) -> Bool {
  require 0 <= at < text.size

  claim result == formats.is_banner_side(text, at)

  if not text[at..].starts_with(stars) { return false }
  after = at + stars.size
  (text[after..].find('*') is some(gap) and is_between(text, at, after + gap))
    or (text[..at].find_last('*') is some(last) and is_between(text, last + 1 - stars.size, at))
}

// No star lies between those that begin at `open` and at `close`.
fn is_between(text: [u8], open: Int, close: Int) -> Bool {
  proved require open + stars.size <= close < text.size
  proved require every at in max(open + stars.size, 0)..close { text[at] != '*' }

  claim result == formats.is_banner_between(text, open, close)

  if open < 0 or not text[open..].starts_with(stars) { return false }
  if text.skip(close, "*") != close + stars.size { return false }

  label = text[..open].trim_end()
  label.size < open and label.ends_with(":") and is_heading(text[open + stars.size..close])
}

fn is_heading(padded: [u8]) -> Bool {
  words = padded.trim()
  words is ['A'..='Z', 'A'..='Z', ..]
    and words.last() is not some(':' | '=')
    and padded[0].is_space()
    and padded[padded.size - 1].is_space()
}
