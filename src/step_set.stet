// A set of model steps that stays small over a long run: a step that's a number takes one bit.
import ./steps { Step }

const block_size = 64

pub type StepSet { blocks: Map<Int, u64> = Map(), others: Set<Step?> = Set() }

pub fn StepSet.new() -> StepSet {
  claim every step: Step? { not result.has(step) }

  StepSet {}
}

pub fn StepSet.has(self, step: Step?) -> Bool {
  number = number_of(step) else return @others.has(step)
  ((@blocks.get(number / block_size) else 0) & bit_of(number)) != 0
}

pub fn StepSet.add(edit self, step: Step?) {
  claim every other: Step? { @has(other) == (other == step or (old self).has(other)) }

  if number_of(step) is some(number) {
    @blocks.get_or_insert(number / block_size, 0) |= bit_of(number)
  } else {
    @others.add(step)
  }
}

fn number_of(step: Step?) -> Size? {
  number = try Size.of(try step?.to_int())
  if step == "{number}" { number } else { none }
}

fn bit_of(number: Size) -> u64 { u64(1) << (number % block_size) }

test "a set has just the steps that were added" (numbers: List<i8>) {
  form = each("", "0", "2027-01-", "99999999999999999999")
  var set = StepSet.new()
  for number in numbers { set.add("{form}{number}") }
  for number in -128..128 { expect set.has("{form}{number}") == numbers.has(i8(number)) }
  expect not set.has(none)
}

test "a long run of steps takes little room" {
  var set = StepSet.new()
  for number in 0..6400 { set.add("{number}") }
  expect set.blocks.size == 100 and set.others.is_empty()
}
