// Decides which of many processes' values are far from the rest.
//
// A mean and a deviation won't do, since one fill value of 1e36 would hide every other outlier. A
// fence won't either, since it would cut off the tail of a skewed quantity such as rainfall. So a
// value is an outlier only if a wide gap lies between it and the bulk.
part outliers_rules, proofs/outliers

import sorted/numbers { sort_floats }

const gap_in_widths = 3.0
const max_listed_singly = 8

// Cuts the number line into the usual band, and a band for each outlier or cluster of outliers.
pub type Bands { starts: List<F64>, usual: Int }
  claim 0 <= @usual < @starts.size and is_rising(@starts)

// All that it takes to judge a late value by earlier ones: their usual range, and its core.
pub data Norm { low: F64, core_low: F64, core_high: F64, high: F64, resolution: F64 }
  where low.is_finite() and high.is_finite() and low <= core_low <= core_high <= high

// Positions in sorted values: the usual ones are `from..to`, and their core lies inside that.
data Bulk { from: Int, core_from: Int, core_to: Int, to: Int }

spec fn is_rising(values: [F64]) -> Bool {
  every j in 0..values.size {
    values[j].is_finite() and every i in 0..j { values[i] <= values[j] }
  }
}

pub spec fn Bands.is_usual(self, value: F64) -> Bool {
  @starts[@usual] <= value and (@usual + 1 == @starts.size or value < @starts[@usual + 1])
}

// The values are finite. `resolution` is what their finest printed digit is worth.
pub fn Bands.of(take values: List<F64>, resolution: F64) -> Bands {
  require not values.is_empty()
  proved require every value in values { value.is_finite() }

  claim every value in old values {
    is_fair(old values, resolution, value, not result.is_usual(value))
  }

  sort_floats(edit values)
  prove is_permutation(values, old values)
  var starts = List<F64>()
  usual = cut_around_bulk(values, resolution, edit starts)
  bands = Bands { starts, usual }

  prove every value in values {
    is_fair(old values, resolution, value, not bands.is_usual(value))
  } by {
    order_is_ignored(values, old values, resolution, value, not bands.is_usual(value))
  }

  bands
}

// Judges each value by its own gap from the norm, so all of them may be outliers.
pub fn Bands.against(norm: Norm, take values: List<F64>, resolution: F64) -> Bands {
  proved require every value in values { value.is_finite() }

  claim every value in old values { result.is_usual(value) != is_distant(norm, value) }

  values.push(norm.low)  // So the usual band has a start, even if no late value is in it.
  spec unsorted = values
  sort_floats(edit values)
  prove is_permutation(values, unsorted)
  prove every at in 0..unsorted.size - 1 {
    any value in values { identical(value, unsorted[at]) }
  }

  (from, to) = norm.usual_span(values)
  var starts = List<F64>()
  usual = cut_around(values, from, to, resolution, edit starts)
  Bands { starts, usual }
}

// Groups values that are all unusual, as outliers are grouped. Distances count from the lowest
// band.
pub fn Bands.of_strays(take values: List<F64>, resolution: F64) -> Bands {
  require not values.is_empty()
  proved require every value in values { value.is_finite() }

  sort_floats(edit values)
  var starts = List<F64>()
  cut_outliers(values, resolution, edit starts)
  Bands { starts, usual: 0 }
}

pub fn Norm.of(take values: List<F64>, resolution: F64) -> Norm {
  require not values.is_empty()
  proved require every value in values { value.is_finite() }

  claim is_norm_of(result, old values, resolution)

  sort_floats(edit values)
  usual = bulk(values, resolution)
  norm = Norm {
    low: values[usual.from],
    core_low: values[usual.core_from],
    core_high: values[usual.core_to - 1],
    high: values[usual.to - 1],
    resolution,
  }

  proof bulk_is_norm(values, old values, usual, norm)
  norm
}

// Returns where the values that aren't distant begin and end.
fn Norm.usual_span(self, sorted: [F64]) -> (Int, Int) {
  proved require is_rising(sorted), any value in sorted { identical(value, @low) }

  claim 0 <= result.0 < result.1 <= sorted.size
  claim every value in sorted {
    is_distant(self, value)
      != (sorted[result.0] <= value and (result.1 == sorted.size or value < sorted[result.1]))
  }

  prove every j in 0..sorted.size {
    every i in 0..sorted.size { keeps_order(self, sorted[i], sorted[j]) }
  } by {
    further_is_distant_too(self, sorted[i], sorted[j])
  }

  prove every value in sorted {
    is_distant(self, value) == (@is_too_low(value) or @is_too_high(value))
  }

  (
    sorted.partition_point(value => @is_too_low(value)),
    sorted.partition_point(value => not @is_too_high(value)),
  )
}

fn Norm.is_too_low(self, value: F64) -> Bool {
  value < @low and is_wide(@low - value, @scale(), @core_high - @low)
}

fn Norm.is_too_high(self, value: F64) -> Bool {
  @high < value and is_wide(value - @high, @scale(), @high - @core_low)
}

fn Norm.scale(self) -> F64 { max(@core_high - @core_low, @resolution) }

// Returns 0 for a usual value, and for an outlier, how many bands it is above or below those.
pub fn Bands.distance(self, value: F64) -> Int {
  claim if value.is_finite() { (result == 0) == @is_usual(value) }

  @starts.partition_point(start => start <= value) - 1 - @usual
}

// Adds the start of each band, in order, and returns the position of the bulk's.
fn cut_around_bulk(sorted: [F64], resolution: F64, edit starts: List<F64>) -> Int {
  proved require sorted.size > 0, is_rising(sorted)

  claim adds_starts(old starts, starts, sorted)
  claim old starts.size <= result < starts.size
  claim every value in sorted {
    is_fair(
      sorted,
      resolution,
      value,
      not (starts[result] <= value and (result + 1 == starts.size or value < starts[result + 1])),
    )
  }

  usual = bulk(sorted, resolution)
  cut_around(sorted, usual.from, usual.to, resolution, edit starts)
}

// Does the same, given that the usual values are `from..to`.
fn cut_around(sorted: [F64], from: Int, to: Int, resolution: F64, edit starts: List<F64>) -> Int {
  proved require 0 <= from < to <= sorted.size, is_rising(sorted)

  claim adds_starts(old starts, starts, sorted)
  claim old starts.size <= result < starts.size and starts[result] == sorted[from]
  claim if to == sorted.size {
    result + 1 == starts.size
  } else {
    result + 1 < starts.size and starts[result + 1] == sorted[to]
  }

  cut_outliers(sorted[..from], resolution, edit starts)
  position = starts.size
  starts.push(sorted[from])
  cut_outliers(sorted[to..], resolution, edit starts)
  position
}

// A few outliers get a band each. A crowd, such as a slow machine's timings, is cut as the whole
// was. Each level leaves at most a third of its values to the next.
fn cut_outliers(sorted: [F64], resolution: F64, edit starts: List<F64>) {
  proved require is_rising(sorted)

  claim adds_starts(old starts, starts, sorted)

  var distinct = copy sorted
  distinct.dedup()
  if distinct.size <= max_listed_singly {
    starts.extend(distinct)
  } else {
    _ = cut_around_bulk(sorted, resolution, edit starts)
  }
}

// Starts from the closest two thirds of the values, and grows each way until it meets a wide gap.
fn bulk(sorted: [F64], resolution: F64) -> Bulk {
  proved require sorted.size > 0, is_rising(sorted)

  claim 0 <= result.from <= result.core_from < result.core_to <= result.to <= sorted.size
  claim is_core(sorted, sorted[result.core_from], sorted[result.core_to - 1])
  claim result.from == 0 or sorted[result.from - 1] < sorted[result.from]
  claim result.to == sorted.size or sorted[result.to - 1] < sorted[result.to]
  claim every at, value in sorted {
    is_fair(sorted, resolution, value, not result.from <= at < result.to)
  }

  core_size = (2 * sorted.size).ceil_div(3)
  var from = 0
  for start in 1..=sorted.size - core_size {
    invariant every earlier in 0..start {
      span_at(sorted, from, core_size) <= span_at(sorted, earlier, core_size)
    }

    if width(sorted[start..][..core_size]) < width(sorted[from..][..core_size]) { from = start }
  }

  proof narrowest_is_core(sorted, from, core_size)

  // Where most agree exactly, a change of a few units in the last digit still isn't distant.
  core_end = from + core_size
  scale = max(width(sorted[from..core_end]), resolution)

  var low = from, high = core_end
  while low > 0
      and not is_wide(sorted[low] - sorted[low - 1], scale, width(sorted[low..core_end])) {
    low -= 1
  }

  while high < sorted.size
      and not is_wide(sorted[high] - sorted[high - 1], scale, width(sorted[from..high])) {
    high += 1
  }

  proof if low > 0 {
    wide_gap_is_real(sorted[low - 1], sorted[low], sorted[from], sorted[core_end - 1], resolution)
  }

  proof if high < sorted.size {
    wide_gap_is_real(sorted[high - 1], sorted[high], sorted[from], sorted[core_end - 1], resolution)
  }

  prove every at, value in sorted { is_fair(sorted, resolution, value, not low <= at < high) } by {
    bulk_is_fair(sorted, resolution, from, core_end, low, high, at)
  }

  Bulk { from: low, core_from: from, core_to: core_end, to: high }
}

// A long tail thins out as it goes, so a gap is also measured against the range before it.
fn is_wide(gap: F64, scale: F64, passed: F64) -> Bool {
  gap > gap_in_widths * scale and gap > passed / 2.0
}

fn width(sorted: [F64]) -> F64 { sorted[sorted.size - 1] - sorted[0] }
