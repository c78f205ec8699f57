// Decides which of many processes' values are far from the rest.
//
// A mean and a deviation won't do, since one fill value of 1e36 would hide every other outlier. A
// fence won't either, since it would cut off the tail of a skewed quantity such as rainfall. So a
// value is an outlier only if a wide gap lies between it and the bulk.
import sorted/numbers { sort_floats }

const gap_in_widths = 3.0
const max_listed_singly = 8

// Cuts the number line into the usual band, and a band for each outlier or cluster of outliers.
pub type Bands { starts: List<F64>, usual: Int }

// The values are finite. `resolution` is what their finest printed digit is worth.
pub fn Bands.of(take values: List<F64>, resolution: F64) -> Bands {
  require not values.is_empty()

  sort_floats(edit values)
  var starts = List<F64>()
  usual = cut_around_bulk(values, resolution, edit starts)
  Bands { starts, usual }
}

// Returns 0 for a usual value, and for an outlier, how many bands it is above or below those.
pub fn Bands.distance(self, value: F64) -> Int {
  @starts.partition_point(start => start <= value) - 1 - @usual
}

// Adds the start of each band, in order, and returns the position of the bulk's.
fn cut_around_bulk(sorted: [F64], resolution: F64, edit starts: List<F64>) -> Int {
  (from, to) = bulk(sorted, resolution)
  cut_outliers(sorted[..from], resolution, edit starts)
  position = starts.size
  starts.push(sorted[from])
  cut_outliers(sorted[to..], resolution, edit starts)
  position
}

// A few outliers get a band each. A crowd, such as a slow machine's timings, is cut as the whole
// was. Each level leaves at most a third of its values to the next.
fn cut_outliers(sorted: [F64], resolution: F64, edit starts: List<F64>) {
  var distinct = copy sorted
  distinct.dedup()
  if distinct.size <= max_listed_singly {
    starts.extend(distinct)
  } else {
    _ = cut_around_bulk(sorted, resolution, edit starts)
  }
}

// Starts from the closest two thirds of the values, and grows each way until it meets a wide gap.
fn bulk(sorted: [F64], resolution: F64) -> (Int, Int) {
  core_size = (2 * sorted.size).ceil_div(3)
  var from = 0
  for start in 1..=sorted.size - core_size {
    if width(sorted[start..][..core_size]) < width(sorted[from..][..core_size]) { from = start }
  }

  // Where most agree exactly, a change of a few units in the last digit still isn't distant.
  core_end = from + core_size
  scale = max(width(sorted[from..core_end]), resolution)

  var low = from, high = core_end
  while low > 0 and not is_wide(sorted[low] - sorted[low - 1], scale, sorted[low..core_end]) {
    low -= 1
  }

  while high < sorted.size
      and not is_wide(sorted[high] - sorted[high - 1], scale, sorted[from..high]) {
    high += 1
  }

  (low, high)
}

// A long tail thins out as it goes, so a gap is also measured against the values before it.
fn is_wide(gap: F64, scale: F64, passed: [F64]) -> Bool {
  gap > gap_in_widths * scale and gap > width(passed) / 2.0
}

fn width(sorted: [F64]) -> F64 { sorted[sorted.size - 1] - sorted[0] }
