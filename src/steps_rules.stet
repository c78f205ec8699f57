// What the claims on `named_step` ask of the step that it reads.
part of steps

// They're made of letters, which - or _ may join. Any other step word could swallow a number.
pub spec fn are_plain(step_words: [Text]) -> Bool {
  every word in step_words {
    every at in 0..word.size {
      word[at].is_letter()
        or (word[at] is '-' | '_' and at + 1 < word.size and word[at + 1].is_letter())
    }
  }
}

pub proof fn usual_step_words_are_plain() { claim are_plain(usual_step_words) }

spec fn begins_no_field(text: [u8], from: Int, to: Int) -> Bool {
  every at in from..to {
    not is_signed_decimal_at(text, at) and every end: Size { not is_field(text, at, end) }
  }
}

spec fn is_step_of(step: Step?, number: [u8]) -> Bool {
  step is some(name) and parsed_int(name) == parsed_int(number)
}

pub spec fn follows_step_word(step: Step?, text: [u8], at: Int) -> Bool {
  every word in usual_step_words { follows_word(step, text, at, word) }
}

spec fn follows_word(step: Step?, text: [u8], at: Int, word: [u8]) -> Bool {
  every start in 0..text.size {
    every end in start..=text.size {
      if formats.names_step(text, at, word, start, end) { is_step_of(step, text[start..end]) }
    }
  }
}

proof fn leading_zeros_add_nothing(number: [u8], zeros: Int) {
  require 0 <= zeros <= number.size, every at in 0..zeros { number[at] == '0' }
  claim value_of_digits(number, 10) == value_of_digits(number[zeros..], 10)

  if number.size > 0 {
    leading_zeros_add_nothing(number[..number.size - 1], min(zeros, number.size - 1))
  }
}
