// Compares how stragglers' values are judged with a plain model, which keeps every line.
import random
import ./merger { Merger, Settings }

type Values = List<Int?>  // One line's numbers, where none is NaN.

data Usual { low: Int, core_low: Int, core_high: Int, high: Int }

fn Usual.is_far(self, value: Int) -> Bool {
  (gap, passed) = if value < @low {
    (@low - value, @core_high - @low)
  } else {
    (value - @high, @high - @core_low)
  }

  gap > 3 * max(@core_high - @core_low, 1) and 2 * gap > passed
}

fn usual_of(values: [Int]) -> Usual {
  sorted = values.sorted()
  size = (2 * sorted.size).ceil_div(3)
  cores = List.filled_by(sorted.size - size + 1, at => (sorted[at], sorted[at + size - 1]))
  (low, high) = cores.min_by(core => core.1 - core.0) else panic("there's a core")
  var usual = Usual { low, core_low: low, core_high: high, high }
  for value in sorted + sorted.reversed() {
    if not usual.is_far(value) {
      usual = Usual { ..usual, low: min(usual.low, value), high: max(usual.high, value) }
    }
  }

  usual
}

// Lines share an output line if these are the same. No batch here has a crowd of outliers.
fn verdicts(line: Values, own: [Values], largest: [Values]) -> List<Text> {
  List.filled_by(line.size, at => {
    value = line[at] else return "INVALID"
    earlier = largest.filter_map(other => other[at])
    is_outranked = largest.size > own.size and earlier.size >= 3
    usual = usual_of(if is_outranked { earlier } else { own.filter_map(other => other[at]) })
    if usual.is_far(value) { "OUTLIER {value}" } else { "usual" }
  })
}

fn draw(edit rng: random.Rng) -> Int? {
  match rng.below(10) {
    0 | 1 => none
    2 => rng.between(-9999, 9999)
    3..=5 => rng.between(255, 310)
    else => rng.between(280, 284)
  }
}

test "each value is judged by the largest earlier batch, or else by its own" (seed: u16) {
  var rng = random.new(seed), largest = List<Values>(), first = 0
  var holder = Merger.new(Settings { step_words: [], process_count: none, wait: 0s })
  for _ in 0..8 {
    own = List.filled_by(rng.between(1, 8), _ => List.filled_by(2, _ => draw(edit rng)))
    var groups = Map<List<Text>, List<Process>>()
    for at, line in own {
      printed = line.map(value => value.map(known => "{known}") else "NaN")
      holder.add("{first + at}: T {printed.join(" ")}", 0s)
      groups.get_or_insert(verdicts(line, own, largest), []).push(first + at)
    }

    some(:message(message)) = holder.take_oldest() else panic("the message is held")
    written = lines_of(message).map(line => ("{line.who}", line.kind.contains("OUTLIER")))
    expected = groups.map((key, who) => ("{ProcessSet.of(who)}", key.join("").contains("OUTLIER")))
    expect written.sorted() == expected.sorted()

    first += own.size
    if own.size > largest.size { largest = own }
  }
}
