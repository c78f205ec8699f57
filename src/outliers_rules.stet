// README.md's rule for outliers, on values in any order.
part of outliers

spec fn has_two_thirds(values: [F64], low: F64, high: F64) -> Bool {
  3 * values.count(value => low <= value <= high) >= 2 * values.size
}

// No narrower span has two thirds of the values.
spec fn is_core(values: [F64], low: F64, high: F64) -> Bool {
  has_two_thirds(values, low, high) and every from in values {
    every to in values {
      if has_two_thirds(values, from, to) { high - low <= to - from }
    }
  }
}

spec fn is_gap(values: [F64], below: F64, above: F64) -> Bool {
  below < above and every value in values { value <= below or above <= value }
}

// The gap lies between the core and the value. It's over three times the core's spread, and over
// half the range that leads up to it.
spec fn cuts_off(below: F64, above: F64, resolution: F64, low: F64, high: F64, value: F64) -> Bool {
  above - below > 3.0 * max(high - low, resolution)
    and ((high <= below and above <= value and above - below > (below - low) / 2.0)
      or (value <= below and above <= low and above - below > (high - above) / 2.0))
}

spec fn is_cut_off(values: [F64], resolution: F64, low: F64, high: F64, value: F64) -> Bool {
  any below in values {
    any above in values {
      is_gap(values, below, above) and cuts_off(below, above, resolution, low, high, value)
    }
  }
}

// The rule agrees that the value is an outlier, or that it isn't. If cores tie, any may be used.
pub spec fn is_fair(values: [F64], resolution: F64, value: F64, is_outlier: Bool) -> Bool {
  opaque
  any low in values {
    any high in values {
      is_core(values, low, high) and is_cut_off(values, resolution, low, high, value) == is_outlier
    }
  }
}

// The norm runs from the lowest usual value to the highest, and has the closest two thirds.
pub spec fn is_norm_of(norm: Norm, values: [F64], resolution: F64) -> Bool {
  opaque
  identical(norm.resolution, resolution)
    and is_core(values, norm.core_low, norm.core_high)
    and (every end in [norm.low, norm.core_low, norm.core_high, norm.high] {
      norm.low <= end <= norm.high and any value in values { value == end }
    })
    and every value in values {
      is_fair(values, resolution, value, not norm.low <= value <= norm.high)
    }
}

// The value's own gap from the usual range is wide.
pub spec fn is_distant(norm: Norm, value: F64) -> Bool {
  (below, above) = if value < norm.low { (value, norm.low) } else { (norm.high, value) }
  below < above and cuts_off(below, above, norm.resolution, norm.core_low, norm.core_high, value)
}

// However the core is chosen, a lone stray, such as a fill value, can't pass for a usual one.
pub proof fn stray_is_never_usual(values: [F64], resolution: F64, low: F64, high: F64, stray: F64) {
  require values.size >= 3, values.all(value => value.is_finite())
  require values.count_of(low) > 0,
    values.count_of(high) > 0,
    values.count_of(stray) > 0,
    low <= high
  require values.count(value => low <= value <= high) == values.size - 1
  require stray - high > 3.0 * max(high - low, resolution)
    or low - stray > 3.0 * max(high - low, resolution)

  claim not is_fair(values, resolution, stray, false)

  stray_is_cut_off(values, resolution, low, high, stray)
}
