// Knows what's physical for the numbers in each wording, from the user's bounds file.
import ./patterns { BadPattern, Pattern }
import ./terms { Terms }
import ./wording

const byte_order_mark = "\u{feff}"

data Entry { line_number: Int, pattern: Pattern }

pub type Bounds { entries: List<Entry> = [] }

// What the bounds say of one wording: terms for some of its numbers, and which lines fit it.
pub data Fit { terms: Map<Int, Terms> = Map(), line_numbers: List<Int> = [] }

pub data BadLine { number: Int, problem: BadPattern }

pub fn Bounds.new() -> Bounds { Bounds {} }

pub fn Bounds.parse(text: [u8], step_words: [Text]) -> Bounds {
  var entries = List<Entry>()
  for index, line in (text.strip_prefix(byte_order_mark) else text).split('\n').list() {
    if line.trim().first() is none | some('#') { continue }

    line_number = index + 1
    pattern = Pattern.parse(line, step_words) catch problem {
      fail BadLine { number: line_number, problem }
    }

    entries.push(Entry { line_number, pattern })
  }

  Bounds { entries }
}

// A number gets its terms from the leftmost fit of the earliest line that has some for it.
pub fn Bounds.fit(self, words: [u8]) -> Fit {
  if @entries.is_empty() { return Fit {} }

  var fit = Fit {}
  pieces = wording.pieces_of(words)
  for entry in @entries {
    for start in 0..pieces.size - 1 {
      if not entry.pattern.fits(pieces, start) { continue }

      fit.line_numbers.push_unique(entry.line_number)
      for offset, braces in entry.pattern.braces {
        if braces is some(terms) and not fit.terms.has(start + offset) {
          fit.terms[start + offset] = terms
        }
      }
    }
  }

  fit
}

pub fn Bounds.line_numbers(self) -> List<Int> { @entries.map(entry => entry.line_number) }

// With no terms, every valid number is ordinary.
pub fn Fit.terms_at(self, at: Int) -> Terms { @terms.get(at) else Terms {} }
