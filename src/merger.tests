// Compares the whole output with that of a plain model, which is written from README.md.
import ./report { Findings }

const process_total = 4
const wait_seconds = 3

type Who = Int where 0 <= it < process_total
type StepNumber = Int where 1 <= it <= 3
type Word = rain | wind
type Value = Int where 1 <= it <= 4  // 4 stands for NaN. The rest are too close to be outliers.

type Event =
  | begin(Who, StepNumber)
  | say(Who, Word, Value)
  | all_say(Word, Value)
  | unlabeled
  | second_passes
  | wait_passes

// Step 0 is the time before any step. `repeat` counts the process's earlier lines like this one.
data Key { step: Int, word: Text, repeat: Int }
data Line { who: Int, key: Key, value: Int, is_nan: Bool }
data Pending { key: Key?, due: Int, lines: List<Line> }

type Model {
  known_count: Bool,
  now: Int = 0,
  lines: List<Line> = [],
  pending: List<Pending> = [],
  turnouts: List<(Text, Int)> = [],  // Each written message's word, and how many had said it.
  last_named: (Int, List<Int>) = (0, []),
  out: Text = "",
}

fn Model.add(edit self, who: Int, word: Str, value: Int, is_nan: Bool) {
  own = @lines.filter(line => line.who == who)
  step = if word == "step" { value } else { own.last()?.key.step else 0 }
  key = Key {
    step,
    word,
    repeat: own.count(line => line.key.step == step and line.key.word == word),
  }

  line = Line { who, key, value, is_nan }
  @lines.push(line)
  match @pending.find_where(pending => pending.key == key) {
    some(at) => @pending[at].lines.push(line)
    none => @pending.push(Pending { key, due: @now + wait_seconds, lines: [line] })
  }
}

fn Model.speakers(self, key: Key?) -> List<Int> {
  @lines.filter(line => line.key == key).map(line => line.who)
}

fn Model.write_ready(edit self, is_end: Bool) {
  while @pending.size > 0 {
    is_complete = @known_count and @speakers(@pending[0].key).size == process_total
    if not (is_end or is_complete or @pending[0].due <= @now) { return }
    pending = @pending.remove(0)
    match pending.key {
      some(key) => @write_message(key, pending.lines)
      none => @out.add("step - other 1 -: noise\n")
    }
  }
}

fn Model.write_message(edit self, key: Key, lines: [Line]) {
  step = if key.step == 0 { "step -" } else { "step {key.step}" }
  speakers = @speakers(key)
  is_late = speakers.size > lines.size

  valid = lines.filter(line => not line.is_nan)
  values = valid.map(line => line.value)
  if (values.min(), values.max()) is (some(low), some(high)) {
    shown = if low == high { "{low}" } else { "[{low}..{high}]" }
    kind = if is_late { "LATE" } else { "said" }
    @out.add(
      "{step} {kind} {valid.size} {listed(valid.map(line => line.who))}: {key.word} {shown}\n"
    )
  }

  invalid = lines.filter(line => line.is_nan).map(line => line.who)
  if invalid.size > 0 {
    kind = if is_late { "LATE,INVALID" } else { "INVALID" }
    @out.add("{step} {kind} {invalid.size} {listed(invalid)}: {key.word} NaN\n")
  }

  count = if @known_count { process_total } else { (@lines.map(line => line.who).max() else 0) + 1 }
  @turnouts.push((key.word, speakers.size))
  is_routine = @turnouts.any(((word, size)) => word == key.word and 2 * size >= count)
  silent = List.filled_by(count, who => Int(who)).filter(who => {
    has_reached = @lines.any(line => line.who == who and line.key.step >= key.step)
    own = @lines.filter(line => line.who == who).map(line => line.key)
    is_done = own.any(said => said.step == key.step and said.word == key.word)
      and own.any(said => said.step > key.step)
    not speakers.has(who) and not is_done and (is_routine or not has_reached)
  })

  named = "{step} SILENT 0 {listed(silent)}: {silent.size} process{if silent.size == 1 { "" } else { "es" }}\n"
  if @last_named.0 == key.step and lines.any(line => @last_named.1.has(line.who)) {
    @last_named = (0, [])
  }

  if silent.size > 0 and (key.step, silent) != @last_named {
    @out.add(named)
    @last_named = (key.step, silent)
  }
}

fn listed(who: [Int]) -> Text {
  var text = ""
  for process in who.sorted() {
    if not who.has(process - 1) {
      text.add(",{process}")
    } else if not who.has(process + 1) {
      text.add("-{process}")
    }
  }

  text.trim_prefix(",")
}

type Both { merger: Merger, model: Model, out: List<u8> = [], findings: Findings = Findings {} }

fn Both.say(edit self, who: Int, word: Str, value: Int) {
  is_nan = value == 4
  @merger.add("{who}: {word} {if is_nan { "NaN" } else { "{value}" }}", 1s * @model.now)
  @model.add(who, word, value, is_nan)
}

fn Both.play(edit self, event: Event) {
  match event {
    :begin(who, step) => @say(who, "step", step)
    :say(who, word, value) => @say(who, word.name, value)
    :all_say(word, value) => for who in 0..process_total { @say(who, word.name, value) }
    :unlabeled => {
      @merger.add("noise", 1s * @model.now)
      @model.pending.push(Pending { key: none, due: @model.now, lines: [] })
    }
    :second_passes => @model.now += 1
    :wait_passes => @model.now += wait_seconds
  }
}

fn Both.compare(edit self, is_end: Bool) {
  while (if is_end { @merger.take_oldest() } else { @merger.take_ready(1s * @model.now) })
      is some(output) {
    report.write(edit @out, edit @findings, output, none, none)
  }

  @model.write_ready(is_end)
  var unpadded = ""
  for line in @out.utf8_lossy().lines() { unpadded.add("{line.words().list().join(" ")}\n") }
  expect unpadded == @model.out
}

fn expect_as_in_model(events: [Event], known_count: Bool) {
  process_count: ProcessCount? = if known_count { process_total } else { none }
  settings = Settings { step_words: ["step"], process_count, wait: 1s * wait_seconds }
  var both = Both { merger: Merger.new(settings), model: Model { known_count } }
  for event in events {
    both.play(event)
    both.compare(is_end: false)
  }

  both.compare(is_end: true)
}

test "the same lines come out at the same times as in the model" (
  events: List<Event>,
  known_count: Bool,
) {
  expect_as_in_model(events, known_count)
}

test "the output is as in the model if a job of unknown size begins with one process alone" (
  first: Who,
  words: List<Word>,
  events: List<Event>,
) {
  alone = words.map(word => Event.say(first, word, 1))
  expect_as_in_model(alone + [:wait_passes] + events, known_count: false)
}

type Repeats = Int where 0 <= it <= 3

data Solver { repeats: Repeats, goes_on: Bool, is_slow: Bool }

test "the output is as in the model if solvers take different times, and some hang" (
  solvers: [Solver; process_total],
  events: List<Event>,
  known_count: Bool,
) {
  var solving = List<Event>()
  for who, solver in solvers {
    if solver.is_slow { solving.extend([:second_passes, :second_passes]) }
    solving.push(:begin(who, 1))
    for _ in 0..solver.repeats { solving.push(:say(who, :rain, 1)) }
    if solver.goes_on { solving.push(:begin(who, 2)) }
  }

  expect_as_in_model(solving + events, known_count)
}

test "a topic is forgotten once everyone has said it" {
  var merger = Merger.new(Settings { step_words: ["step"], process_count: 2, wait: 1s })
  merger.add("0: step 1", 0s)
  expect merger.take_ready(1s) is not none
  expect merger.topics.size == 1
  merger.add("1: step 1", 2s)
  expect merger.take_ready(2s) is not none
  expect merger.topics.is_empty()
}

test "a topic is kept while an earlier round still holds a late line" {
  var merger = Merger.new(Settings { step_words: ["step"], process_count: 2, wait: 1s })
  merger.add("0: again", 0s)
  expect merger.take_ready(1s) is not none
  for line in ["0: again", "1: again", "1: again"] { merger.add(line, 2s) }
  expect merger.take_ready(2s) is some(:message(Message { is_late: false, .. }))
  expect merger.take_ready(2s) is some(:message(Message { is_late: true, .. }))
}
