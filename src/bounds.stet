// Knows what's physical for the numbers in each wording, from the user's bounds file.
part bounds_rules

import ./patterns { BadPattern, Pattern }
import ./terms { Terms }
import ./wording

const byte_order_mark = "\u{feff}"

data Entry { line_number: Int, pattern: Pattern }

pub type Bounds { entries: List<Entry> = [] }

// What the bounds say of one wording: terms for some of its numbers, and which lines fit it.
pub data Fit { terms: Map<Int, Terms> = Map(), line_numbers: List<Int> = [] }

pub data BadLine { number: Int, problem: BadPattern }

pub fn Bounds.new() -> Bounds { Bounds {} }

pub fn Bounds.parse(text: [u8], step_words: [Text]) -> Bounds {
  var entries = List<Entry>()
  for index, line in (text.strip_prefix(byte_order_mark) else text).split('\n').list() {
    if line.trim().first() is none | some('#') { continue }

    line_number = index + 1
    pattern = Pattern.parse(line, step_words) catch problem {
      fail BadLine { number: line_number, problem }
    }

    entries.push(Entry { line_number, pattern })
  }

  Bounds { entries }
}

pub fn Bounds.fit(self, words: [u8]) -> Fit {
  // A number gets its terms from the leftmost fit of the earliest line that has some for it.
  claim if wording.pieces_of(words) returns cut {
    every at: Int {
      identical(result.terms.get(at), earliest_terms(@entries, cut, at))
    }
  }

  if @entries.is_empty() { return Fit {} }

  var fit = Fit {}
  pieces = wording.pieces_of(words)
  for done, entry in @entries {
    invariant every at: Int {
      identical(fit.terms.get(at), earliest_terms(@entries[..done], pieces, at))
    }

    for start in 0..pieces.size - 1 {
      invariant every at: Int {
        identical(
          fit.terms.get(at),
          earliest_terms(@entries[..done], pieces, at)
            else leftmost_terms(entry.pattern, pieces, start, at),
        )
      }

      if entry.pattern.fits(pieces, start) { fit.add(entry, start) }
    }
  }

  fit
}

fn Fit.add(edit self, entry: Entry, start: Size) {
  claim every at: Int {
    identical(@terms.get(at), (old @terms).get(at) else terms_in(entry.pattern.braces, at - start))
  }

  @line_numbers.push_unique(entry.line_number)
  for offset, braces in entry.pattern.braces {
    invariant every at: Int {
      identical(
        @terms.get(at),
        (old @terms).get(at) else terms_in(entry.pattern.braces[..offset], at - start),
      )
    }

    if braces is some(terms) and not @terms.has(start + offset) { @terms[start + offset] = terms }
  }
}

pub fn Bounds.line_numbers(self) -> List<Int> { @entries.map(entry => entry.line_number) }

// With no terms, only the rule for outliers judges a valid number.
pub fn Fit.terms_at(self, at: Int) -> Terms { @terms.get(at) else Terms {} }
