// What the claims on `split` ask of its parts.
part of wording

spec fn end_before(spans: [Span], index: Int) -> Int {
  if 0 < index <= spans.size { spans[index - 1].end } else { 0 }
}

// Each number and the piece before it are the next bytes of the text.
spec fn are_cut_from(parts: Parts, text: [u8]) -> Bool {
  parts.numbers.size == parts.spans.size <= parts.pieces.size and every index, span in parts.spans {
    0 <= end_before(parts.spans, index) <= span.start < span.end <= text.size
      and parts.pieces[index] == text[end_before(parts.spans, index)..span.start]
      and parts.numbers[index] == text[span.start..span.end]
  }
}

// The last number so far ends at `limit`, and the piece after it is still to come.
spec fn Parts.is_cut_up_to(self, text: [u8], limit: Int) -> Bool {
  are_cut_from(self, text)
    and @pieces.size == @numbers.size
    and end_before(@spans, @spans.size) == limit
    and every number in @numbers { is_unspaced(number) }
}

// Up to `limit`, each field but a banner's stars is a number, and each decimal's sign begins one.
spec fn has_every_field(spans: [Span], text: [u8], limit: Int) -> Bool {
  every start in 0..limit {
    (not is_signed_decimal_at(text, start) or any span in spans { span.start == start })
      and every end in 0..=text.size {
        if is_field(text, start, end) and not (text[start] == '*' and formats.may_be_banner(text)) {
          any span in spans { span.start == start and span.end == end }
        }
      }
  }
}

// If the first step word comes before `limit` and leads to a whole number, that's the step.
spec fn follows_first_step_word(step: Step?, text: [u8], limit: Int) -> Bool {
  every at in 0..limit {
    if not has_step_word_before(text, at) { follows_step_word(step, text, at) }
  }
}

spec fn may_name_step(text: [u8], step_words: [Text]) -> Bool {
  any at in 0..text.size {
    not formats.is_unit_at(text, at)
      and any word in step_words { formats.has_word_at(text, at, word) }
  }
}

spec fn has_step_word_before(text: [u8], limit: Int) -> Bool {
  any at in 0..limit {
    any word in usual_step_words { formats.has_word_at(text, at, word) }
  }
}
