// Compares how values are judged, late or not, with a plain model, which keeps every line.
import random
import ./merger { Merger, Settings }
import ./bounds { Bounds }

type Values = List<Int?>  // One line's numbers, where none is NaN.

data Usual { low: Int, core_low: Int, core_high: Int, high: Int }

fn Usual.is_far(self, value: Int) -> Bool {
  (gap, passed) = if value < @low {
    (@low - value, @core_high - @low)
  } else {
    (value - @high, @high - @core_low)
  }

  gap > 3 * max(@core_high - @core_low, 1) and 2 * gap > passed
}

fn usual_of(values: [Int]) -> Usual {
  sorted = values.sorted()
  size = (2 * sorted.size).ceil_div(3)
  cores = List.filled_by(sorted.size - size + 1, at => (sorted[at], sorted[at + size - 1]))
  (low, high) = cores.min_by(core => core.1 - core.0) else panic("there's a core")
  var usual = Usual { low, core_low: low, core_high: high, high }
  for value in sorted + sorted.reversed() {
    if not usual.is_far(value) {
      usual = Usual { ..usual, low: min(usual.low, value), high: max(usual.high, value) }
    }
  }

  usual
}

data Physical {
  low: Int? = none,
  high: Int? = none,
  fills: List<Int> = [],
  is_patchy: Bool = false,
}

fn Physical.braces(self) -> Text {
  range = [@low, @high].map(end => end.map(known => "{known}") else "").join("..")
  var terms = if range == ".." { Text() } else { range }
  for at, fill in @fills {
    terms.add(if at == 0 { " fill {fill}" } else { " {fill}" })
  }

  if @is_patchy { terms.add(" patchy") }
  "\{{terms}}"
}

fn Physical.mark(self, value: Int) -> Text? {
  if @fills.has(value) { return "fill" }
  if @low is some(low) and value < low { return "LOW" }
  if @high is some(high) and value > high { "HIGH" } else { none }
}

fn Physical.unmarked(self, lines: [Values], at: Int) -> List<Int> {
  lines.filter_map(line => line[at]).filter(value => @mark(value) is none)
}

// Lines share an output line if these are the same. No batch here has a crowd of outliers.
fn verdicts(line: Values, own: [Values], largest: [Values], places: [Physical]) -> List<Text> {
  List.filled_by(line.size, at => {
    value = line[at] else return "INVALID"
    if places[at].mark(value) is some(mark) { return "{mark} {value}" }
    if places[at].is_patchy { return "usual" }

    earlier = places[at].unmarked(largest, at)
    is_outranked = largest.size > own.size and earlier.size >= 3
    usual = usual_of(if is_outranked { earlier } else { places[at].unmarked(own, at) })
    if usual.is_far(value) { "OUTLIER {value}" } else { "usual" }
  })
}

fn kind_for(found: [Text], is_late: Bool) -> Text {
  all = "{if is_late { "LATE" } else { "" }} {found.join(" ")}"
  kinds = "LATE,INVALID,LOW,HIGH,OUTLIER,fill".split(',').filter(kind => all.contains(kind))
  if kinds.is_empty() { "said" } else { kinds.join(",") }
}

fn draw(edit rng: random.Rng) -> Int? {
  match rng.below(10) {
    0 | 1 => none
    2 => rng.between(-9999, 9999)
    3..=5 => rng.between(255, 310)
    else => rng.between(280, 284)
  }
}

// Prints a whole number so that all of its digits can be rounded.
fn in_e_field(value: Int) -> Text {
  "{if value < 0 { "-" } else { "" }}0.{value.abs().zero_pad(4)}E+04"
}

// Adds a digit at a time, until the end stops short of all the values of other kinds.
fn shown_end(end: Int, outward: rounding.Direction, precision: Precision, others: [Int]) -> Text {
  unit = 10.pow(max("{end.abs()}".size - precision, 0))
  moved = unit * if outward is :up { end.ceil_div(unit) } else { end.floor_div(unit) }
  if others.any(other => min(end, moved) <= other <= max(end, moved)) {
    return shown_end(end, outward, precision + 1, others)
  }

  rounding.round(in_e_field(end), precision, outward).utf8_lossy()
}

// `judged` has each of the batch's lines with its verdicts. This is the text for those with
// `found`.
fn shown_text(found: [Text], judged: [(Values, List<Text>)], precision: Precision) -> Text {
  fields = List.filled_by(found.size, at => {
    kind = found[at].cut(' ').0
    others = judged.filter(line => line.1[at].cut(' ').0 != kind).filter_map(line => line.0[at])
    values = judged.filter(line => line.1 == found).filter_map(line => line.0[at])
    (some(low), some(high)) = (values.min(), values.max()) else return "NaN"
    if low == high { return in_e_field(low) }
    "[{shown_end(low, :down, precision, others)}..{shown_end(high, :up, precision, others)}]"
  })

  "T {fields.join(" ")}"
}

fn expect_as_in_model(edit rng: random.Rng, places: [Physical; 2], precision: Precision? = none) {
  bounds = Bounds.parse("T {places[0].braces()} {places[1].braces()}", [])
  var largest = List<Values>(), first = 0
  var holder = Merger.new(Settings { step_words: [], process_count: none, wait: 0s, bounds })
  for _ in 0..8 {
    own = List.filled_by(rng.between(1, 8), _ => List.filled_by(2, _ => draw(edit rng)))
    var groups = Map<List<Text>, List<Process>>()
    for at, line in own {
      printed = line.map(
        value => value.map(known => if precision is none { "{known}" } else { in_e_field(known) })
          else "NaN"
      )
      holder.add("{first + at}: T {printed.join(" ")}", 0s)
      groups.get_or_insert(verdicts(line, own, largest, places), []).push(first + at)
    }

    some(:message(message)) = holder.take_oldest() else panic("the message is held")
    written = lines_of(message, precision)
    in_order = groups.entry_list().sorted_by(group => group.key != ["usual", "usual"])
    expect written.map(line => "{line.kind} {line.who}")
      == in_order.map(group => "{kind_for(group.key, first > 0)} {ProcessSet.of(group.value)}")
    for line in written {
      expect line.is_bad == ["INVALID", "LOW", "HIGH"].any(kind => line.kind.contains(kind))
    }

    if precision is some(digits) {
      judged = own.map(line => (line, verdicts(line, own, largest, places)))
      expect written.map(line => line.text.utf8_lossy())
        == in_order.map(group => shown_text(group.key, judged, digits))
    }

    first += own.size
    if own.size > largest.size { largest = own }
  }
}

test "each value is judged by the largest earlier batch, or else by its own" (seed: u16) {
  var rng = random.new(seed)
  expect_as_in_model(edit rng, [Physical {}, Physical {}])
}

fn draw_physical(edit rng: random.Rng) -> Physical {
  Physical {
    low: if rng.below(3) == 0 { none } else { rng.between(250, 282) },
    high: if rng.below(3) == 0 { none } else { rng.between(282, 315) },
    fills: List.filled_by(rng.below(4), _ => draw(edit rng)).filter_map(value => value),
    is_patchy: rng.below(4) == 0,
  }
}

test "bounds and fill values come first, and what they mark judges nothing" (seed: u16) {
  var rng = random.new(seed)
  places = [draw_physical(edit rng), draw_physical(edit rng)]
  expect_as_in_model(edit rng, places)
}

test "late or not, an end has the fewest digits that stop short of the other kinds" (seed: u16) {
  var rng = random.new(seed)
  places = [draw_physical(edit rng), Physical {}]
  expect_as_in_model(edit rng, places, each(1, 2, 3))
}
