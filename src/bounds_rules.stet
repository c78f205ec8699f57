// Which terms count for a number, where several braces have some.
part of bounds

spec fn terms_in(braces: [Terms?], offset: Int) -> Terms? {
  if 0 <= offset < braces.size { braces[offset] } else { none }
}

// The terms for the number `at`, from the leftmost fit that has some and starts before `limit`.
spec fn leftmost_terms(pattern: Pattern, pieces: [[u8]], limit: Int, at: Int) -> Terms? {
  if limit <= 0 { return none }
  start = limit - 1
  own = if start < pieces.size and pattern.fits(pieces, start) {
    terms_in(pattern.braces, at - start)
  } else {
    none
  }

  leftmost_terms(pattern, pieces, start, at) else own
}

spec fn earliest_terms(entries: [Entry], pieces: [[u8]], at: Int) -> Terms? {
  last = try entries.last()
  earliest_terms(entries[..entries.size - 1], pieces, at)
    else leftmost_terms(last.pattern, pieces, pieces.size - 1, at)
}
