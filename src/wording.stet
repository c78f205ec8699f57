// Takes a line's text apart into its wording, its numbers and the model step that it names.
part wording_rules

import ./banners
import ./formats { is_field, is_signed_decimal_at, is_unbroken, is_unspaced }
import ./nonfinite
import ./numbers
import ./steps { Step, are_plain, follows_step_word, usual_step_words }
import ./tokens { alphanumerics }

const number_mark = '\n'  // No line has one, so no text can be taken for a number.

// There's one more piece than there are numbers, and each number goes between two pieces.
pub data Parts {
  pieces: List<[u8]>,
  numbers: List<[u8]>,
  step: Step?,
  spans: ProofOnly<List<Span>> = proof_only([]),  // Where each number is in the text.
}

pub data Span { start: Int, end: Int }

pub fn split(text: [u8], step_words: [Text]) -> Parts {
  claim result.pieces.size == result.numbers.size + 1
  claim every number in result.numbers { is_unspaced(number) }

  // No byte is lost, added or moved.
  claim are_cut_from(result, text)
  claim result.pieces.last() == text[end_before(result.spans, result.spans.size)..]

  // However tightly its decimals are packed, each field is read whole, with its sign.
  claim if are_plain(step_words) { has_every_field(result.spans, text, text.size) }

  // The stars of a banner after a colon are no number.
  claim every span in result.spans { not formats.is_banner_side(text, span.start) }

  // The step has the value that was printed, so two different numbers never name the same one.
  claim if step_words == usual_step_words { follows_first_step_word(result.step, text, text.size) }

  // Only a step word names a step, and never as a rate's unit.
  claim result.step is none or may_name_step(text, step_words)

  in_row = banners.is_starred_row(text)
  var parts = Parts { pieces: [], numbers: [], step: none }, piece_start = 0, at = 0
  while at < text.size {
    invariant 0 <= piece_start <= at <= text.size and parts.is_cut_up_to(text, piece_start)
    invariant every span in parts.spans { not formats.is_banner_side(text, span.start) }
    invariant if are_plain(step_words) { has_every_field(parts.spans, text, at) }
    invariant if step_words == usual_step_words { follows_first_step_word(parts.step, text, at) }
    invariant if step_words == usual_step_words and parts.step is not none {
      has_step_word_before(text, at)
    }

    spec before = at
    if banners.has_star_at(text, at, in_row) {
      at += 1
    } else if tokens.number_end(text, at) is some(end) {
      parts.add_number(text, piece_start, at, end)
      piece_start = end
      at = end
    } else if nonfinite.word_end(text, at, follows_number: at > 0 and at == piece_start)
        is some(end) {
      parts.add_nonfinite(text, piece_start, at, end)
      piece_start = end
      at = end
    } else if not alphanumerics.has(text[at]) {
      at += 1
    } else if parts.step is none and steps.named_step(text, at, step_words) is some((step, start)) {
      parts.step = step
      at = start
    } else {
      at = tokens.word_end(text, at)
    }

    prove if step_words == usual_step_words {
      follows_first_step_word(parts.step, text, before + 1)
    }
  }

  parts.pieces.push(text[piece_start..])
  parts
}

// Adds the number in `start..end`, and the piece before it.
fn Parts.add_number(edit self, text: [u8], piece_start: Int, start: Int, end: Int) {
  from text

  @pieces.push(text[piece_start..start])
  @numbers.push(text[start..end])
  @spans = proof_only(@spans + [Span { start, end }])
}

// A word such as NaN-InfInf is one number for each of its names.
fn Parts.add_nonfinite(edit self, text: [u8], piece_start: Int, start: Int, end: Int) {
  from text
  proved require is_unbroken(text, start, end), 0 <= piece_start <= start
  proved require @is_cut_up_to(text, piece_start)

  claim @is_cut_up_to(text, end), @step == old @step
  claim every span in old @spans { @spans.has(span) }
  claim every span in @spans { (old @spans).has(span) or text[span.start] != '*' }
  claim if formats.is_invalid_word(text, start, end) { @spans.has(Span { start, end }) }

  var at = start
  while at < end {
    invariant start <= at <= end and @is_cut_up_to(text, if at == start { piece_start } else { at })
    invariant if formats.is_invalid_word(text, start, end) {
      at == start or (at == end and @spans.has(Span { start, end }))
    }

    next = nonfinite.name_end(text[..end], at) else panic("the word is made of names")
    @add_number(text, if at == start { piece_start } else { at }, at, next)
    at = next
  }
}

// Two lines have the same wording if they differ only in their numbers and their padding. Fortran
// pads a number to its field, so the space before one depends on its value.
pub fn Parts.wording(self) -> List<u8> {
  var wording = List<u8>()
  for at, piece in @pieces {
    if at > 0 { wording.push(number_mark) }
    words = if at > 0 { without_point(piece, @numbers.get(at)) } else { piece }
    add_squeezed(edit wording, words.trim())
  }

  wording
}

// Takes the text that follows a number, up to any next one, and leaves out a point that's padding.
pub fn without_point(piece: [u8], next_number: [u8]?) -> [u8] {
  if piece == "." and next_number is some(next) and not numbers.is_decimal_sign_at(next, 0) {
    return piece
  }

  piece[tokens.past_point(piece, 0)..]
}

// Returns the text before, between and after a wording's numbers.
pub fn pieces_of(wording: [u8]) -> List<[u8]> { wording.split(number_mark).list() }

// Adds the text with one space for each run of whitespace.
pub fn add_squeezed(edit out: List<u8>, text: [u8]) {
  for byte in text {
    if not byte.is_space() { out.push(byte) } else if out.last() != ' ' { out.push(' ') }
  }
}
