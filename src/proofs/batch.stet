// Shows that packed numbers can be cut apart again.
part of batch

proof fn one_more_word(text: [u8], word: [u8]) {
  require text.is_empty() or text[text.size - 1] == ' ', is_unspaced(word)
  decreases text.size
  claim (text + word + [' ']).word_list() == text.word_list() + [word]

  start = text.word_start(0)
  if start < text.size {
    end = text.word_end(start + 1)
    one_more_word(text[end..], word)
  }
}

proof fn slice_is_line(lines: [PrintedLine], width: Int, at: Int) {
  require 0 <= at < lines.size, every line in lines { line.printed.size == width }
  claim lines.flat_map(line => line.printed).size == lines.size * width
  claim 0 <= at * width and at * width + width <= lines.size * width
  claim lines.flat_map(line => line.printed)[at * width..][..width] == lines[at].printed

  if lines.size > 1 {
    slice_is_line(lines[..lines.size - 1], width, min(at, lines.size - 2))
  }
}
