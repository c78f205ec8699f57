// Holds the lines that will be written as one message: the wording once, and each line's numbers.
part proofs/batch

import ./formats { is_unspaced }
import ./numbers
import ./processes { Process, ProcessSet }
import ./summary { Saying }
import ./wording { Parts }

// One line, as its process printed it. Only proofs keep these.
pub spec data PrintedLine { process: Process, printed: List<List<u8>> }

pub spec fn is_saying_of(saying: Saying, line: PrintedLine) -> Bool {
  saying.process == line.process
    and saying.numbers.size == line.printed.size
    and every at, number in saying.numbers { numbers.is_read_from(number, line.printed[at]) }
}

// `numbers` has the speakers' numbers in order, with a space after each. Millions of lines may be
// waiting, and this takes a fraction of the memory that a list for each would.
pub type Batch {
  pieces: List<List<u8>>,
  sign_touches: List<Bool>,  // For each number, whether only its sign parted it from what's before.
  pub readonly speakers: Set<Process>,
  numbers: List<u8>,
  pub readonly lines: ProofOnly<List<PrintedLine>> = proof_only([]),
}
  claim @lines.map(line => line.process) == @speakers.keys()
  claim every line in @lines { line.printed.size == @pieces.size - 1 }
  claim @numbers.is_empty() or @numbers[@numbers.size - 1] == ' '
  claim @numbers.word_list() == @lines.flat_map(line => line.printed)

// How many numbers each line has.
pub spec fn Batch.width(self) -> Int { @pieces.size - 1 }

// Makes an empty batch, which has a space wherever this line has padding.
pub fn Batch.new(parts: Parts) -> Batch {
  claim result.speakers.is_empty(), result.lines == [], result.width() == parts.pieces.size - 1

  var pieces = List.filled(parts.pieces.size, List<u8>())
  for at, piece in parts.pieces { wording.add_squeezed(edit pieces[at], piece) }

  // A number that filled its field touches what's before it. The others mustn't, or 1 and 2 would
  // read as 12. If it has a sign, that can stand in for the space, so `text_with` decides.
  var sign_touches = List.filled(parts.numbers.size, false)
  for at, number in parts.numbers {
    last = pieces[at].last()
    touches = if last is some(c) { c.is_letter() or c.is_digit() } else { at > 0 }
    if numbers.has_sign(number) {
      sign_touches[at] = touches or last == '.'  // A point may end a word or a number, as in 12.
    } else if touches {
      pieces[at].push(' ')
    }
  }

  Batch { pieces, sign_touches, speakers: Set(), numbers: [] }
}

pub fn Batch.add(edit self, process: Process, printed: [[u8]]) {
  require not @speakers.has(process), printed.size == @pieces.size - 1
  proved require every number in printed { is_unspaced(number) }

  claim @lines == old @lines + [PrintedLine { process, printed }]
  claim @width() == (old self).width()
  claim @speakers.size == old @speakers.size + 1
  claim every other: Process {
    @speakers.has(other) == (other == process or (old @speakers).has(other))
  }

  @speakers.add(process)
  @lines = proof_only(@lines + [PrintedLine { process, printed }])
  for at, number in printed {
    invariant @numbers.word_list() == (old @numbers).word_list() + printed[..at]

    proof one_more_word(@numbers, number)
    @numbers.extend(number)
    @numbers.push(' ')
  }
}

pub fn Batch.processes(self) -> ProcessSet {
  claim every process: Process { result.lists(process) == @speakers.has(process) }
  claim result.member_count() == @speakers.size

  ProcessSet.of(@speakers.keys())
}

pub fn Batch.sayings(self) -> List<Saying> {
  claim result.map(saying => saying.process) == @speakers.keys()

  // Each process gets back the numbers that it printed, in their order.
  claim result.size == @lines.size and every at, line in @lines { is_saying_of(result[at], line) }

  printed = @numbers.words().list()
  width = @pieces.size - 1
  speakers = @speakers.keys()
  prove every at, line in @lines {
    0 <= at * width
      and at * width + width <= printed.size
      and printed[at * width..][..width] == line.printed
  } by {
    slice_is_line(@lines, width, at)
  }

  List.filled_by(speakers.size, at => Saying {
    process: speakers[at],
    numbers: printed[at * width..][..width].map(text => numbers.read(text)),
  })
}

// Puts the fields where the lines had their numbers.
pub fn Batch.text_with(self, fields: [List<u8>]) -> List<u8> {
  require fields.size == @pieces.size - 1

  claim every field in fields { result.contains(field) }

  var text = copy @pieces[0]
  for at, field in fields {
    if @sign_touches[at] and not numbers.has_sign(field) { text.push(' ') }
    text.extend(field)
    text.extend(@pieces[at + 1])
  }

  text
}
