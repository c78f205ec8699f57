// A line of a bounds file: a piece of a wording, with braces for each number.
import unicode
import ./terms { BadTerms, Terms }
import ./wording

// Each pair of braces is between two pieces. Empty braces have no terms.
pub data Pattern { pieces: List<List<u8>>, braces: List<Terms?> }
  where not braces.is_empty() and pieces.size == braces.size + 1

pub type BadPattern = no_braces | unpaired_braces | number_outside | bad_terms(BadTerms)

pub BadPattern is Shown {
  fn text(self) -> LogLine {
    match self {
      :no_braces => "has no braces"
      :unpaired_braces => "has unpaired braces"
      :number_outside => "has a number outside braces"
      :bad_terms(problem) => problem.text()
    }
  }
}

pub fn Pattern.parse(line: [u8], step_words: [Text]) -> Pattern {
  (outside, inside) = cut_at_braces(line) else fail BadPattern.unpaired_braces
  if inside.is_empty() { fail BadPattern.no_braces }

  // With a number for each pair of braces, it can be read just as a line of the log is.
  var sample = copy outside[0]
  for at in 1..outside.size {
    sample.extend(" 0 ")
    sample.extend(wording.without_point(outside[at], if at < inside.size { "0" } else { none }))
  }

  parts = wording.split(sample.trim(), step_words)
  if parts.numbers.size != inside.size { fail BadPattern.number_outside }

  Pattern {
    pieces: wording.pieces_of(parts.wording()).map(piece => copy piece),
    braces: inside.map(text => parse_braces(text)),
  }
}

// Returns the texts outside the braces, and those inside them, if the braces are paired.
fn cut_at_braces(line: [u8]) -> (List<[u8]>, List<[u8]>)? {
  sections = line.split('{').list()
  var outside: List<[u8]> = [sections[0]], inside = List<[u8]>()
  for section in sections[1..] {
    (within, after) = section.cut('}')
    inside.push(within)
    outside.push(try after)
  }

  if outside.any(text => text.has('}')) { none } else { (outside, inside) }
}

fn parse_braces(inside: [u8]) -> Terms? {
  if inside.trim().is_empty() { return none }
  Terms.parse(inside) catch problem { fail BadPattern.bad_terms(problem) }
}

// Tests whether it fits a wording's pieces, with its first braces at the number `start`.
pub fn Pattern.fits(self, pieces: [[u8]], start: Size) -> Bool {
  count = @braces.size
  if start + count >= pieces.size { return false }
  before = pieces[start].strip_suffix(@pieces[0]) else return false
  after = pieces[start + count].strip_prefix(@pieces[count]) else return false
  for at in 1..count {
    if pieces[start + at] != @pieces[at] { return false }
  }

  not cuts_word(before, @pieces[0]) and not cuts_word(@pieces[count], after)
}

fn cuts_word(before: [u8], after: [u8]) -> Bool {
  // In UTF-8, any other byte begins a character.
  last_char = before.find_last_where(byte => byte is not 0x80..=0xbf) else return false
  word_char_end(before, last_char) == before.size and word_char_end(after, 0) is not none
}

// Returns where the character at `start` ends, if it's a letter, a digit or _.
fn word_char_end(text: [u8], start: Int) -> Int? {
  (c, size) = try text.decode_char(start)
  if c == '_' or c.is_digit() or unicode.is_letter(c) { start + size } else { none }
}
