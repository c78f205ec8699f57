// Holds the lines that will be written as one message: the wording once, and each line's numbers.
import ./numbers
import ./processes { Process, ProcessSet }
import ./summary { Field, Saying }
import ./wording { Parts }

// `numbers` has the speakers' numbers in order, with a space after each. Millions of lines may be
// waiting, and this takes a fraction of the memory that a list for each would.
pub type Batch {
  pieces: List<List<u8>>,
  sign_touches: List<Bool>,  // For each number, whether only its sign parted it from what's before.
  pub readonly speakers: Set<Process>,
  numbers: List<u8>,
}

// Makes an empty batch, which has a space wherever this line has padding.
pub fn Batch.new(parts: Parts) -> Batch {
  claim result.speakers.is_empty()

  var pieces = List.filled(parts.pieces.size, List<u8>())
  for at, piece in parts.pieces { wording.add_squeezed(edit pieces[at], piece) }

  // A number that filled its field touches what's before it. The others mustn't, or 1 and 2 would
  // read as 12. If it has a sign, that can stand in for the space, so `text_with` decides.
  var sign_touches = List.filled(parts.numbers.size, false)
  for at, number in parts.numbers {
    last = pieces[at].last()
    touches = if last is some(c) { c.is_letter() or c.is_digit() } else { at > 0 }
    if numbers.has_sign(number) {
      sign_touches[at] = touches or last == '.'  // A point may end a word or a number, as in 12.
    } else if touches {
      pieces[at].push(' ')
    }
  }

  Batch { pieces, sign_touches, speakers: Set(), numbers: [] }
}

pub fn Batch.add(edit self, process: Process, printed: [[u8]]) {
  require not @speakers.has(process), printed.size == @pieces.size - 1

  claim @speakers.size == old @speakers.size + 1
  claim every other: Process {
    @speakers.has(other) == (other == process or (old @speakers).has(other))
  }

  @speakers.add(process)
  for number in printed {
    @numbers.extend(number)
    @numbers.push(' ')
  }
}

pub fn Batch.processes(self) -> ProcessSet { ProcessSet.of(@speakers.keys()) }

pub fn Batch.sayings(self) -> List<Saying> {
  claim result.map(saying => saying.process) == @speakers.keys()

  printed = @numbers.words().list()
  width = @pieces.size - 1
  speakers = @speakers.keys()
  List.filled_by(speakers.size, at => Saying {
    process: speakers[at],
    numbers: printed[at * width..][..width].map(text => numbers.read(text)),
  })
}

// Puts the fields where the lines had their numbers.
pub fn Batch.text_with(self, fields: [Field]) -> List<u8> {
  require fields.size == @pieces.size - 1

  var text = copy @pieces[0]
  for at, field in fields {
    shown = field.text()
    if @sign_touches[at] and not numbers.has_sign(shown) { text.push(' ') }
    text.append(shown)
    text.extend(@pieces[at + 1])
  }

  text
}
