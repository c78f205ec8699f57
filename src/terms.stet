// What one pair of braces in a bounds file says of a number, as in {0..500 fill -999 patchy}.
import ./kinds { Kind }
import ./nonfinite
import ./numbers

// An end that was left out is infinite.
pub data Terms {
  low: F64 = -F64.infinity(),
  high: F64 = F64.infinity(),
  fills: List<F64> = [],
  is_patchy: Bool = false,
} where low <= high

pub type BadTerms = malformed(Text) | invalid_number(Text) | low_above_high

pub BadTerms is Shown {
  fn text(self) -> LogLine {
    match self {
      :malformed(term) =>
        "has the malformed term {term}, where \{LOW..HIGH fill VALUES patchy} is expected"
      :invalid_number(number) => "has the invalid number {number}"
      :low_above_high => "has LOW above HIGH"
    }
  }
}

// The terms alone never make an outlier. That takes the other processes' numbers.
pub fn Terms.kind_of(self, value: F64) -> Kind {
  claim (result == :fill) == any fill in @fills { fill == value }
  claim if result != :fill {
    (result == :low) == (value < @low) and (result == :high) == (@high < value)
  }

  // So nothing else escapes the rule for outliers, unless the user has said that it's patchy.
  claim result != :outlier

  if @fills.has(value) { return :fill }
  if value < @low { return :low }
  if value > @high { :high } else { :usual }
}

// Reads what's between the braces.
pub fn Terms.parse(text: [u8]) -> Terms {
  words = text.words().list()
  var terms = Terms {}, rest = words[..]
  if rest.first() is some(first) and first.contains("..") {
    terms = parse_range(first)
    rest = rest[1..]
  }

  if rest.last() == "patchy" {
    terms.is_patchy = true
    rest = rest[..rest.size - 1]
  }

  if rest.first() is some(word) {
    if word != "fill" or rest.size == 1 { fail BadTerms.malformed(word.utf8_lossy()) }
    terms.fills = rest[1..].map(value => parse_number(value, term: value))
  }

  terms
}

fn parse_range(term: [u8]) -> Terms {
  (first, some(last)) = term.cut_bytes("..") else panic("a range has two points")
  if term == ".." { fail BadTerms.malformed("..") }

  low = if first.is_empty() { -F64.infinity() } else { parse_number(first, term) }
  high = if last.is_empty() { F64.infinity() } else { parse_number(last, term) }
  if low > high { fail BadTerms.low_above_high }
  Terms { low, high }
}

fn parse_number(text: [u8], term: [u8]) -> F64 {
  end = numbers.decimal_end(text, 0) else nonfinite.run_end(text, 0) else numbers.stars_end(text, 0)
  if end != text.size { fail BadTerms.malformed(term.utf8_lossy()) }
  numbers.value_of(text) else fail BadTerms.invalid_number(text.utf8_lossy())
}
